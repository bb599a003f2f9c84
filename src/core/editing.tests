import ./latin

fn edited(frozen: [Name], changes: [(Name, Change)]) -> Font {
  edits = changes.map(((character, change)) => Edit { character, change })
  apply(expansion.expand(latin.all()), frozen, edits)
}

test "a new width reaches every character that borrows it" {
  font = edited(["space"], [("A", :set_width(:units(610)))])
  expect font.shapes["Acircumflexacute"].width == 610
}

test "a frozen width can't be changed at any link of the chain that it's borrowed through" {
  link: Name = each("A", "Acircumflex", "Acircumflexacute")
  width = each(WidthSource.units(250), WidthSource.from("space"))
  expect edited(["space", "Acircumflexacute"], [(link, :set_width(width))]) fails :frozen_width(
    "Acircumflexacute",
    600,
    250,
  )
}

test "a lender may change if the frozen character stops borrowing in the same change" {
  font = edited(
    ["Acircumflex"],
    [("A", :set_width(:units(610))), ("Acircumflex", :set_width(:units(600)))],
  )
  expect font.shapes["A"].width == 610 and font.shapes["Acircumflexacute"].width == 600
}

test "a frozen character can't be removed, or swapped for another" {
  expect edited(["space"], [("space", :remove)]) fails :frozen_removed("space")

  wider = Design { typed_as: ' ', width: :units(251) }
  expect edited(["space"], [("space", :remove), ("space", :add(wider))]) fails :frozen_width(
    "space",
    250,
    251,
  )

  untyped = Design { width: :units(250) }
  expect edited(
    ["space"],
    [("space", :remove), ("space", :add(untyped)), ("wide", :add(wider))],
  ) fails :frozen_retyped("space")
}

test "a frozen character's accents may move" {
  top = Map<Name, Point>.of_pairs([("top", Point { x: 90, y: 660 })])
  font = edited(["Acircumflexacute"], [("circumflex", :set_anchors(top))])
  expect font.shapes["Acircumflexacute"].part_offsets[1] == Point { x: 235, y: 360 }
}

test "an outline, an anchor and parts can be taken away" {
  font = edited(
    [],
    [("A", :set_outline(none)), ("A", :remove_anchor("top")), ("Acircumflex", :set_parts([]))],
  )
  expect font.designs["A"] == Design { typed_as: 'A', width: :units(600) }
  expect font.designs["Acircumflex"].parts.is_empty()
}

test "an edit has to fit the font" {
  expect edited([], [("B", :remove)]) fails :unknown_character("B")
  expect edited([], [("A", :add(Design { width: :units(1) }))]) fails :already_exists("A")
  expect edited([], [("A", :remove_anchor("ogonek"))]) fails :unknown_anchor("A", "ogonek")
  expect edited([], [("A", :remove)]) fails :flawed(:unknown_source("Acircumflex", "A"))
  expect edited([], [("A", :set_width(:from("Acircumflexacute")))]) fails :flawed(:cycle(_))
}
