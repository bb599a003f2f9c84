import ./designs { Attachment, Design, Part }
import ./geometry { Point }
import ./latin

// The acute's own outline runs from (20, 530) to (160, 680).
fn with_acute_at(base: Name, offset: Point) -> List<Collision> {
  var all = latin.all()
  all["new"] = Design {
    width: :units(0),
    parts: [Part { character: base }, Part { character: "acute", place: :at(offset) }],
  }

  collisions(expansion.expand(all).shapes["new"].outlines)
}

test "outlines that touch don't collide, but one unit of overlap does" {
  expect with_acute_at("A", Point { x: 0, y: 170 }).is_empty()
  expect with_acute_at("A", Point { x: 570, y: 0 }).is_empty()

  overlap = Bounds { left: 20, bottom: 699, right: 160, top: 700 }
  expect with_acute_at("A", Point { x: 0, y: 169 })
    == [Collision { first: "A", second: "acute", overlap }]
}

test "an accent collides with a part's outlines, and not with the empty corners of its box" {
  expect with_acute_at("Acircumflex", Point { x: 0, y: 200 }).is_empty()
  expect with_acute_at("Acircumflex", Point { x: 41, y: 200 })
    is [Collision { first: "circumflex", second: "acute", .. }]
}

test "an anchor can be missing from either side of an attachment" {
  var all = latin.all()
  expect missing_anchors(expansion.expand(all), "Acircumflex").is_empty()

  all["A"].anchors.clear()
  all["circumflex"].anchors.clear()
  font = expansion.expand(all)
  expect missing_anchors(font, "Acircumflex") == [
    MissingAnchor { part: 1, character: "circumflex", anchor: "_top" },
    MissingAnchor { part: 1, character: "A", anchor: "top" },
  ]
  expect missing_anchors(font, "Acircumflexacute")
    == [MissingAnchor { part: 1, character: "Acircumflex", anchor: "top" }]
}

test "an attachment that names no part needs the design's own anchor" {
  var all = latin.all()
  all["Acircumflex"].parts = [
    Part { character: "A" },
    Part { character: "acute", place: :attach(Attachment { anchor: "_top", to_anchor: "top" }) },
  ]
  expect missing_anchors(expansion.expand(all), "Acircumflex")
    == [MissingAnchor { part: 1, character: "Acircumflex", anchor: "top" }]
}
