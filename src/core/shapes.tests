import ./latin

fn latin_shapes() -> Shapes {
  var known = Shapes()
  for name, design in latin.all() { known[name] = build(name, design, known) }
  known
}

fn on_top(character: Name, to_part: Size?) -> Part {
  Part { character, place: :attach(Attachment { anchor: "_top", to_part, to_anchor: "top" }) }
}

fn assemble(parts: designs.Parts, anchors: Map<Name, Point> = Map()) -> Shape {
  build("new", Design { width: :units(0), anchors, parts }, latin_shapes())
}

test "accents stack, and a width is borrowed, through two levels" {
  known = latin_shapes()
  shape = known["Acircumflexacute"]
  expect shape.width == 600 and shape.depth == 2
  expect shape.box == Bounds { left: 10, bottom: 0, right: 590, top: 1030 }
  expect shape.outlines.map(ink => "{ink.character} {ink.offset.x} {ink.offset.y}")
    == ["A 0 0", "circumflex 200 200", "acute 245 350"]
  expect known["space"].box is none
}

test "a stack of accents hangs by the first one's anchor, and offers the last one's" {
  shape = assemble([Part { character: "circumflex" }, on_top("circumflex", 0)])
  expect shape.anchors["_top"] == Point { x: 100, y: 500 }
  expect shape.anchors["top"] == Point { x: 100, y: 800 }
}

test "a part can attach to the design's own anchor, which no part's replaces" {
  top = Point { x: -7, y: 1 }
  shape = assemble([on_top("circumflex", none)], Map.of_pairs([("top", top)]))
  expect shape.part_offsets[0] == Point { x: -107, y: -499 }
  expect shape.anchors["top"] == top
}

test "a part with nothing to attach to is left out, and so is what's attached to it" {
  shape = assemble([Part { character: "space" }, on_top("circumflex", 0), on_top("acute", 1)])
  expect shape.part_offsets == [some(geometry.origin), none, none]
  expect shape.box is none and shape.anchors.is_empty()
}

test "a part can't be moved out of range" {
  far = Point { x: 1_000_000_000, y: 0 }
  expect assemble([Part { character: "A", place: :at(far) }]) fails geometry.OutOfRange {}
}
