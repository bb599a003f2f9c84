fn is_design(text: Str) -> Bool { json.try_decode<Design>(text) is not none }

test "a design's sources are its parts and the lender of its width" {
  design = json.decode<Design>(`{"width":{"from":"E"},"parts":[{"character":"A"}]}`)
  expect design.sources() == ["A", "E"]
}

test "measurements are whole numbers, widths aren't negative and boxes aren't inside out" {
  expect is_design(`{"width":{"units":0},"outline":{"left":-1,"bottom":0,"right":0,"top":0}}`)
  expect not is_design(`{"width":{"units":0},"outline":{"left":1,"bottom":0,"right":0,"top":0}}`)
  expect not is_design(`{"width":{"units":0},"anchors":{"top":{"x":0.5,"y":0}}}`)
  expect not is_design(`{"width":{"units":-1}}`)
}

test "a part can only attach to an earlier part" {
  base = each(0..4)
  place = Placement.attach(Attachment { anchor: "_top", to_part: base, to_anchor: "top" })
  parts = [Part { character: "A" }, Part { character: "acute", place }, Part { character: "E" }]
  expect attach_to_earlier(parts) == (base == 0)
}

expect [".notdef", "A", "uni00C1.sc", "a-cy", "_top"].all(name => is_name(name))
expect not ["", ".", "..", "a/b", "a b", "é"].any(name => is_name(name))
expect is_name("a".repeat(63)) and not is_name("a".repeat(64))
