// What it means for a shape to be right. Only proofs use these, and they call none of the code
// that they judge. They do call `Bounds.overlap` and `Font.length_of`, whose own claims are exact.
import ./designs { Attachment, Design, Name }
import ./expansion { Font }
import ./findings { Collision, MissingAnchor }
import ./geometry { Bounds, Point }
import ./shapes { Outline, Shape, Shapes }

pub spec fn all_follow(known: Shapes, all: Map<Name, Design>) -> Bool {
  every name, shape in known {
    all.get(name) is some(design) and follows(shape, name, design, known)
  }
}

pub spec fn follows(shape: Shape, name: Name, design: Design, known: Shapes) -> Bool {
  is_above_sources(shape.depth, design, known)
    and is_its_width(shape.width, design, known)
    and are_in_place(shape.part_offsets, design, known)
    and are_its_anchors(shape.anchors, design.parts.size, shape.part_offsets, design, known)
    and are_its_outlines(shape.outlines, name, shape.part_offsets, design, known)
    and is_tight_around(shape.box, shape.outlines)
}

// Working out one more character leaves the earlier ones right.
pub proof fn still_follows(shape: Shape, name: Name, design: Design, known: Shapes, more: Shapes) {
  require follows(shape, name, design, known)
  require every source, _ in known { identical(more.get(source), known.get(source)) }

  claim follows(shape, name, design, more)

  prove every index: Int {
    every anchor: Name {
      offered(index, anchor, shape.part_offsets, design, more)
        == offered(index, anchor, shape.part_offsets, design, known)
    }
  }
}

pub spec fn is_tight_around(box: Bounds?, outlines: [Outline]) -> Bool {
  Bounds { left, bottom, right, top } = box else return outlines.is_empty()
  outlines.all(ink => left <= ink.box.left and ink.box.right <= right)
    and outlines.all(ink => bottom <= ink.box.bottom and ink.box.top <= top)
    and outlines.any(ink => ink.box.left == left)
    and outlines.any(ink => ink.box.bottom == bottom)
    and outlines.any(ink => ink.box.right == right)
    and outlines.any(ink => ink.box.top == top)
}

// Depth falls at each step from a character to a source, so no steps lead back to where they began.
pub spec fn is_above_sources(depth: Int, design: Design, known: Shapes) -> Bool {
  (every part in design.parts { is_below(part.character, depth, known) })
    and not (design.width is :from(lender) and not is_below(lender, depth, known))
}

spec fn is_below(name: Name, depth: Int, known: Shapes) -> Bool {
  known.get(name) is some(shape) and shape.depth < depth
}

spec fn is_its_width(width: Int, design: Design, known: Shapes) -> Bool {
  match design.width {
    :units(units) => width == units
    :from(lender) => known.get(lender) is some(shape) and width == shape.width
  }
}

pub spec fn are_in_place(offsets: [Point?], design: Design, known: Shapes) -> Bool {
  offsets.size == design.parts.size
    and every index in 0..offsets.size { is_in_place(index, offsets, design, known) }
}

// An attached part has a position exactly when both anchors are there, and they then coincide.
pub spec fn is_in_place(index: Int, offsets: [Point?], design: Design, known: Shapes) -> Bool {
  part = design.parts.get(index) else return false
  offset = offsets.get(index) else return false
  match part.place {
    :at(point) => offset == point
    :attach(attachment) => {
      anchor = anchor_of(part.character, attachment.anchor, known) else return offset is none
      (x, y) = target_of(attachment, offsets, design, known) else return offset is none
      offset is some(by) and anchor.x + by.x == x and anchor.y + by.y == y
    }
  }
}

spec fn target_of(
  attachment: Attachment,
  offsets: [Point?],
  design: Design,
  known: Shapes,
) -> (Int, Int)? {
  if attachment.to_part is some(base) {
    anchor = try anchor_of((try design.parts.get(base)).character, attachment.to_anchor, known)
    offset = try (try offsets.get(base))
    return (anchor.x + offset.x, anchor.y + offset.y)
  }

  own = try design.anchors.get(attachment.to_anchor)
  (own.x, own.y)
}

spec fn anchor_of(character: Name, anchor: Name, known: Shapes) -> Point? {
  (try known.get(character)).anchors.get(anchor)
}

// Whether these are the design's own anchors, and those of its first `count` parts.
pub spec fn are_its_anchors(
  anchors: Map<Name, Point>,
  count: Int,
  offsets: [Point?],
  design: Design,
  known: Shapes,
) -> Bool {
  every anchor: Name {
    is_its_anchor(anchors.get(anchor), anchor, count, offsets, design, known)
  }
}

// The design's own anchor wins, and otherwise that of the last part to offer one.
pub spec fn is_its_anchor(
  found: Point?,
  anchor: Name,
  count: Int,
  offsets: [Point?],
  design: Design,
  known: Shapes,
) -> Bool {
  if design.anchors.get(anchor) is some(own) { return found == own }

  point = found
    else return every index in 0..count { offered(index, anchor, offsets, design, known) is none }

  any index in 0..count {
    offered(index, anchor, offsets, design, known) is some((x, y))
      and point.x == x
      and point.y == y
      and every later in index + 1..count { offered(later, anchor, offsets, design, known) is none }
  }
}

// Where a placed part's anchor lands. It doesn't offer the one that it's attached by.
pub spec fn offered(
  index: Int,
  anchor: Name,
  offsets: [Point?],
  design: Design,
  known: Shapes,
) -> (Int, Int)? {
  part = try design.parts.get(index)
  if part.place is :attach(attachment) and attachment.anchor == anchor { return none }

  point = try anchor_of(part.character, anchor, known)
  by = try (try offsets.get(index))
  (point.x + by.x, point.y + by.y)
}

pub spec fn are_its_outlines(
  outlines: [Outline],
  name: Name,
  offsets: [Point?],
  design: Design,
  known: Shapes,
) -> Bool {
  every ink: Outline {
    outlines.has(ink) == is_drawn(ink, name, offsets, design, known)
  }
}

// A character draws its own outline as designed, and each placed part's at that part's offset.
pub spec fn is_drawn(
  ink: Outline,
  name: Name,
  offsets: [Point?],
  design: Design,
  known: Shapes,
) -> Bool {
  index = ink.part
    else return ink.character == name
      and design.outline == ink.box
      and ink.offset == Point { x: 0, y: 0 }

  design.parts.get(index) is some(part)
    and offsets.get(index) is some(some(by))
    and known.get(part.character) is some(source)
    and any inner in source.outlines { is_shifted(ink, inner, by) }
}

pub spec fn is_shifted(ink: Outline, inner: Outline, by: Point) -> Bool {
  ink.character == inner.character
    and ink.offset.x == inner.offset.x + by.x
    and ink.offset.y == inner.offset.y + by.y
    and is_shifted_box(ink.box, inner.box, by)
}

spec fn is_shifted_box(box: Bounds, inner: Bounds, by: Point) -> Bool {
  box.left == inner.left + by.x
    and box.right == inner.right + by.x
    and box.bottom == inner.bottom + by.y
    and box.top == inner.top + by.y
}

pub spec fn is_built_from(font: Font, name: Name, source: Name) -> Bool {
  design = font.designs.get(name) else return false
  design.width == :from(source) or design.parts.any(part => part.character == source)
}

// A chain of characters, each built from the next, never comes back to its first.
pub proof fn none_is_built_from_itself(font: Font, chain: [Name]) {
  require chain.size >= 2
  require every step in 1..chain.size { is_built_from(font, chain[step - 1], chain[step]) }

  claim chain[chain.size - 1] != chain[0]

  depth_falls(font, chain, chain.size - 1)
}

proof fn depth_falls(font: Font, chain: [Name], end: Int) {
  require 1 <= end < chain.size
  require every step in 1..chain.size { is_built_from(font, chain[step - 1], chain[step]) }

  claim font.shapes.get(chain[0]) is some(first) and is_below(chain[end], first.depth, font.shapes)

  if end > 1 { depth_falls(font, chain, end - 1) }
}

// However many levels an outline comes through, its box is the one that was designed, at the
// position that's shown for it.
pub proof fn outline_is_as_designed(font: Font, name: Name, ink: Outline) {
  require outlines_in(font, name).has(ink)
  decreases font.shapes[name].depth

  claim font.designs.get(ink.character)?.outline is some(designed)
    and is_shifted_box(ink.box, designed, ink.offset)

  index = ink.part else return
  source = font.designs[name].parts[index].character
  by = font.shapes[name].part_offsets[index] else return
  inner = outlines_in(font, source).first_where(each => is_shifted(ink, each, by)) else return
  outline_is_as_designed(font, source, inner)
}

pub spec fn outlines_in(font: Font, name: Name) -> [Outline] {
  shape = font.shapes.get(name) else return []
  shape.outlines
}

pub spec fn is_collision_in(outlines: [Outline], hit: Collision) -> Bool {
  any later in 0..outlines.size {
    any earlier in 0..later { is_collision_of(outlines[earlier], outlines[later], hit) }
  }
}

pub spec fn is_collision_of(first: Outline, second: Outline, hit: Collision) -> Bool {
  hit.first == first.character
    and hit.second == second.character
    and first.box.overlap(second.box) == hit.overlap
}

pub spec fn is_new_collision(hit: Collision, name: Name, before: Font, after: Font) -> Bool {
  reordered = Collision { first: hit.second, second: hit.first, overlap: hit.overlap }
  is_collision_in(outlines_in(after, name), hit)
    and not is_collision_in(outlines_in(before, name), hit)
    and not is_collision_in(outlines_in(before, name), reordered)
}

pub spec fn has_new_collision(name: Name, before: Font, after: Font) -> Bool {
  claim if result { is_changed(name, before, after) }

  any hit: Collision { is_new_collision(hit, name, before, after) }
}

pub spec fn positions_of(character: Name, outlines: [Outline]) -> [Point] {
  claim result.is_empty() == not outlines.any(ink => ink.character == character)

  outlines.filter(ink => ink.character == character).map(ink => ink.offset)
}

pub spec fn boxes_of(character: Name, outlines: [Outline]) -> [Bounds] {
  claim result.is_empty() == not outlines.any(ink => ink.character == character)

  outlines.filter(ink => ink.character == character).map(ink => ink.box)
}

pub spec fn is_kept(name: Name, before: Font, after: Font) -> Bool {
  before.designs.has(name) and after.designs.has(name)
}

// Some box gains or loses a copy of the outline. The order of drawing doesn't show on a page.
pub spec fn is_moved(inner: Name, name: Name, before: Font, after: Font) -> Bool {
  was = boxes_of(inner, outlines_in(before, name))
  now = boxes_of(inner, outlines_in(after, name))
  is_kept(name, before, after)
    and any box: Bounds { was.count(at => at == box) != now.count(at => at == box) }
}

pub spec fn has_move(name: Name, before: Font, after: Font) -> Bool {
  claim if result { is_changed(name, before, after) }

  any inner: Name { is_moved(inner, name, before, after) }
}

// What a reader sees of a character: which outline is in which box, however it came to be there.
spec fn picture_of(font: Font, name: Name) -> [(Name, Bounds)] {
  outlines_in(font, name).map(ink => (ink.character, ink.box))
}

// A maintainer who skips a character with no move misses no ink that comes or goes.
pub proof fn no_move_is_missed(name: Name, before: Font, after: Font, inner: Name, box: Bounds) {
  require is_kept(name, before, after) and not has_move(name, before, after)

  claim picture_of(before, name).has((inner, box)) == picture_of(after, name).has((inner, box))

  prove not is_moved(inner, name, before, after)

  picture_has_the_boxes(before, name, inner, box)
  picture_has_the_boxes(after, name, inner, box)
}

// A maintainer is never sent to a character that looks just as it did.
pub proof fn no_move_is_invented(name: Name, before: Font, after: Font) {
  require picture_of(before, name) == picture_of(after, name)

  claim not has_move(name, before, after)

  prove every inner: Name {
    every box: Bounds {
      boxes_of(inner, outlines_in(before, name)).count(at => at == box)
        == boxes_of(inner, outlines_in(after, name)).count(at => at == box)
    }
  } by {
    picture_has_the_boxes(before, name, inner, box)
    picture_has_the_boxes(after, name, inner, box)
  }
}

proof fn picture_has_the_boxes(font: Font, name: Name, inner: Name, box: Bounds) {
  claim picture_of(font, name).count(seen => seen == (inner, box))
    == boxes_of(inner, outlines_in(font, name)).count(at => at == box)
}

// Whether one of the character's attachments names this anchor, and it isn't there.
pub spec fn is_missing(missing: MissingAnchor, name: Name, font: Font) -> Bool {
  design = font.designs.get(name) else return false
  part = design.parts.get(missing.part) else return false
  :attach(attachment) = part.place else return false
  is_absent = anchor_of(missing.character, missing.anchor, font.shapes) is none
  is_absent_target = if attachment.to_part is some(base) {
    design.parts.get(base)?.character == missing.character and is_absent
  } else {
    missing.character == name and not design.anchors.has(missing.anchor)
  }

  (missing.anchor == attachment.anchor and missing.character == part.character and is_absent)
    or (missing.anchor == attachment.to_anchor and is_absent_target)
}

pub spec fn has_missing_anchor(name: Name, font: Font) -> Bool {
  any missing: MissingAnchor { is_missing(missing, name, font) }
}

pub spec fn is_changed(name: Name, before: Font, after: Font) -> Bool {
  before.designs.get(name) != after.designs.get(name)
    or before.shapes.get(name) != after.shapes.get(name)
}

pub spec fn keeps_width(name: Name, before: Font, after: Font) -> Bool {
  before.shapes.get(name) is some(was)
    and after.shapes.get(name) is some(now)
    and now.width == was.width
}

pub spec fn keeps_typing(name: Name, before: Font, after: Font) -> Bool {
  letter = before.designs.get(name)?.typed_as else return true
  after.designs.get(name)?.typed_as == letter
}

pub spec fn keeps_frozen(frozen: [Name], before: Font, after: Font) -> Bool {
  every name in frozen {
    keeps_width(name, before, after) and keeps_typing(name, before, after)
  }
}

pub spec fn is_whole(name: Name, font: Font) -> Bool {
  font.shapes.get(name) is some(shape) and every offset in shape.part_offsets { offset is not none }
}

pub spec fn are_all_whole(font: Font) -> Bool {
  every name, _ in font.designs { is_whole(name, font) }
}

pub spec fn is_typed_as(font: Font, name: Name, letter: Char) -> Bool {
  font.designs.get(name)?.typed_as == letter
}

// This is the promise to old documents: a line of frozen characters keeps its length.
pub proof fn frozen_lines_keep_their_length(
  frozen: [Name],
  before: Font,
  after: Font,
  line: [Char],
) {
  require keeps_frozen(frozen, before, after)
  require every letter in line {
    any name in frozen { is_typed_as(before, name, letter) }
  }

  claim before.length_of(line) is some(length) and after.length_of(line) == length
}
