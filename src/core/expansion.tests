import ./designs { Part }
import ./latin

fn borrowing(lender: Name) -> Design { Design { width: :from(lender) } }

fn made_of(names: [Name]) -> Design {
  Design { width: :units(0), parts: names.map(character => Part { character }) }
}

test "the order of the designs doesn't matter" {
  backward = Map.of_pairs(latin.all().into_list().reversed())
  expect expand(backward).shapes == expand(latin.all()).shapes
}

test "a character can't be its own part, or its own lender" {
  design = each(made_of(["A"]), borrowing("A"))
  expect expand(Map.of_pairs([("A", design)])) fails :cycle(["A"])
}

test "a cycle is found several levels down" {
  var all = latin.all()
  all["circumflex"] = each(made_of(["Acircumflexacute"]), borrowing("Acircumflexacute"))
  expect expand(all) fails :cycle(["circumflex", "Acircumflexacute", "Acircumflex"])
}

test "a source has to be in the font" {
  design = each(made_of(["B"]), borrowing("B"))
  expect expand(Map.of_pairs([("A", design)])) fails :unknown_source("A", "B")
}

test "a width is borrowed through a full font, which takes no more characters" {
  var all = Designs()
  for n in reverse 1..10_000 { all["c{n}"] = borrowing("c{n - 1}") }
  all["c0"] = Design { width: :units(77) }
  expect expand(all).shapes["c9999"] is Shape { width: 77, depth: 9999, .. }

  all["more"] = borrowing("c0")
  expect expand(all) fails :too_many_characters
}

test "outlines can double up to 32, and no further" {
  var all = latin.all()
  all["x1"] = made_of(["A"])
  for n in [2, 4, 8, 16, 32] { all["x{n}"] = made_of(["x{n / 2}", "x{n / 2}"]) }
  expect expand(all).shapes["x32"].outlines.size == 32

  all["x33"] = made_of(["x32", "A"])
  expect expand(all) fails :too_many_outlines("x33")
}

test "inherited anchors count toward the limit of 32" {
  var all = latin.all()
  for n in 0..32 { all["space"].anchors["a{n}"] = geometry.origin }
  expect expand(all).shapes["space"].anchors.size == 32

  all["both"] = made_of(["space", "A"])
  expect expand(all) fails :too_many_anchors("both")
}

test "a line's length is the sum of its characters' widths" {
  font = expand(latin.all())
  expect font.length_of("A ÂẤ".char_list()) == 2050
  expect font.length_of([]) == 0
  expect font.length_of("AB".char_list()) is none
}

test "two characters can't be typed the same way" {
  var all = latin.all()
  all["acute"].typed_as = 'A'
  expect expand(all) fails :typed_alike("A", "acute")
}
