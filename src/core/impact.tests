import ./designs { Part }
import ./expansion { Designs }
import ./latin

fn before_and_after(change: fn(edit Designs)) -> (Font, Font) {
  var all = latin.all()
  change(edit all)
  (expansion.expand(latin.all()), expansion.expand(all))
}

fn with_top_at(y: geometry.Units) -> Font {
  before_and_after(all => all["A"].anchors["top"] = Point { x: 300, y }).1
}

test "moving an anchor moves the accents at every level above it" {
  (before, after) = (with_top_at(700), with_top_at(705))
  expect changed_characters(before, before).is_empty()
  expect changed_characters(before, after) == ["A", "Acircumflex", "Acircumflexacute"]
  expect change_to("A", before, after).moves.is_empty()
  expect change_to("Acircumflexacute", before, after).moves == [
    Move {
      character: "circumflex",
      before: [Point { x: 200, y: 200 }],
      after: [Point { x: 200, y: 205 }],
      boxes_before: [Bounds { left: 200, bottom: 730, right: 400, top: 850 }],
      boxes_after: [Bounds { left: 200, bottom: 735, right: 400, top: 855 }],
    },
    Move {
      character: "acute",
      before: [Point { x: 245, y: 350 }],
      after: [Point { x: 245, y: 355 }],
      boxes_before: [Bounds { left: 265, bottom: 880, right: 405, top: 1030 }],
      boxes_after: [Bounds { left: 265, bottom: 885, right: 405, top: 1035 }],
    },
  ]
}

test "a collision is new when it appears or its area changes" {
  (clear, low, lower) = (with_top_at(700), with_top_at(660), with_top_at(650))
  expect new_collisions("Acircumflex", clear, low).size == 1
  expect new_collisions("Acircumflex", low, lower).size == 1
  expect new_collisions("Acircumflex", low, low).is_empty()
  expect new_collisions("Acircumflex", low, clear).is_empty()
}

test "a collision isn't new just because its parts are listed in another order" {
  var all = latin.all()
  all["space"].parts = [Part { character: "A" }, Part { character: "acute" }]
  before = expansion.expand(all)
  all["space"].parts = [Part { character: "acute" }, Part { character: "A" }]
  after = expansion.expand(all)
  expect findings.collisions(after.shapes["space"].outlines).size == 1
  expect new_collisions("space", before, after).is_empty()
}

test "two copies of an accent don't move just because they're listed in another order" {
  left = Part { character: "acute" }
  right = Part { character: "acute", place: :at(Point { x: 200, y: 0 }) }
  var all = latin.all()
  all["space"].parts = [left, right]
  before = expansion.expand(all)
  all["space"].parts = [right, left]
  expect moves("space", before, expansion.expand(all)).is_empty()
}

test "a second copy in one box is a move, which lists each copy's offset and box in one order" {
  (near, far) = (geometry.origin, Point { x: 200, y: 0 })
  near_box = Bounds { left: 20, bottom: 530, right: 160, top: 680 }
  far_box = Bounds { left: 220, bottom: 530, right: 360, top: 680 }
  var all = latin.all()
  all["space"].parts = [far, near].map(offset => Part { character: "acute", place: :at(offset) })
  before = expansion.expand(all)
  all["space"].parts =
    [near, far, far].map(offset => Part { character: "acute", place: :at(offset) })
  expect moves("space", before, expansion.expand(all)) == [
    Move {
      character: "acute",
      before: [far, near],
      after: [near, far, far],
      boxes_before: [far_box, near_box],
      boxes_after: [near_box, far_box, far_box],
    },
  ]
}

test "an added character has no moves, but keeps its other findings" {
  (before, after) = before_and_after(all => {
    all["A"].anchors.clear()
    parts = all["Acircumflex"].parts + [Part { character: "acute" }]
    all["new"] = Design { width: :units(0), parts }
  })

  expect change_to("new", before, after)
    is CharacterChange { moves: [], new_collisions: [_], missing_anchors: [_], .. }
}

test "added and removed characters are changes" {
  (before, after) = before_and_after(all => {
    all.swap_remove("space")
    all["thin"] = Design { width: :units(100) }
  })

  expect changed_characters(before, after) == ["space", "thin"]
  expect change_to("space", before, after) is CharacterChange { before: some(_), after: none, .. }
  expect change_to("thin", before, after) is CharacterChange { before: none, after: some(_), .. }
  expect changed_samples([Sample { id: 1, text: "A A" }], before, after)
    == [SampleChange { id: 1, text: "A A", before: 1450, after: none }]
}

test "a new lender is a change, even if the shape stays the same" {
  (before, after) = before_and_after(all => all["Acircumflexacute"].width = :from("A"))
  expect before.shapes == after.shapes
  expect changed_characters(before, after) == ["Acircumflexacute"]
}

test "a sample is listed only if its whole length changes" {
  (before, after) = before_and_after(all => {
    all["A"].width = :units(610)
    all["space"].width = :units(240)
  })

  samples = [Sample { id: 1, text: "Ấ " }, Sample { id: 2, text: "ẤÂ" }]
  expect changed_samples(samples, before, after)
    == [SampleChange { id: 2, text: "ẤÂ", before: 1200, after: 1220 }]
}
