// A character's shape is what follows from its design, and from the shapes that it's built from.
import json { Json }
import ./designs { Attachment, Design, Name, Part }
import ./geometry { Bounds, Point, Width }
import ./rules

// Without a limit, a few characters that each use the last one twice would fill any memory.
pub const max_outlines = 32

pub type TooComplex = outlines | anchors

// One piece of ink, which may come from several levels down.
pub data Outline {
  character: Name,  // The character whose own outline this is.
  part: Size?,      // The part that brought it here, or none if it's this character's own.
  offset: Point,
  box: Bounds,  // The offset is already added.
}

pub Outline is Json { writes_null = true }

pub data Shape {
  width: Width,
  box: Bounds?,                // A space has none.
  depth: Size,                 // How many levels of characters are below this one.
  part_offsets: List<Point?>,  // A part has none if a missing anchor keeps it from being placed.
  anchors: Map<Name, Point>,
  outlines: List<Outline>,
}

pub Shape is Json { writes_null = true }

pub type Shapes = Map<Name, Shape>

// Works out a character's shape. `known` has to have the shapes of all its sources.
pub fn build(name: Name, design: Design, known: Shapes) -> Shape {
  claim if succeeds { rules.follows(result, name, design, known) }

  part_offsets = place_parts(design, known)
  outlines = gather_outlines(name, design, part_offsets, known)
  anchors = gather_anchors(design, part_offsets, known)
  if outlines.size > max_outlines { fail TooComplex.outlines }
  if anchors.size > designs.max_anchors { fail TooComplex.anchors }

  width = match design.width {
    :units(units) => units
    :from(lender) => known[lender].width
  }

  Shape {
    width,
    box: box_around(outlines),
    depth: depth_of(design, known),
    part_offsets,
    anchors,
    outlines,
  }
}

fn depth_of(design: Design, known: Shapes) -> Size {
  claim rules.is_above_sources(result, design, known)

  var depth: Size = 0
  for source in design.sources() { depth = max(depth, known[source].depth + 1) }
  depth
}

fn place_parts(design: Design, known: Shapes) -> List<Point?> {
  claim if succeeds { rules.are_in_place(result, design, known) }

  var offsets = List<Point?>()
  for index, part in design.parts {
    invariant offsets.size == index
    invariant every done in 0..index { rules.is_in_place(done, offsets, design, known) }

    offsets.push(place_part(design, part, offsets, known))
  }

  offsets
}

fn place_part(design: Design, part: Part, earlier: [Point?], known: Shapes) -> Point? {
  match part.place {
    :at(offset) => offset
    :attach(attachment) => {
      anchor = try known[part.character].anchors.get(attachment.anchor)
      anchor.offset_to(try find_target(design, attachment, earlier, known))
    }
  }
}

fn find_target(design: Design, attachment: Attachment, earlier: [Point?], known: Shapes) -> Point? {
  base = attachment.to_part else return design.anchors.get(attachment.to_anchor)
  anchor = try known[design.parts[base].character].anchors.get(attachment.to_anchor)
  anchor.moved(try earlier[base])
}

fn gather_outlines(name: Name, design: Design, offsets: [Point?], known: Shapes) -> List<Outline> {
  claim if succeeds { rules.are_its_outlines(result, name, offsets, design, known) }

  var outlines = List<Outline>()
  if design.outline is some(box) {
    outlines.push(Outline { character: name, part: none, offset: geometry.origin, box })
  }

  for index, part in design.parts {
    // So far it has the character's own outline, and those of the earlier parts.
    invariant every ink: Outline {
      outlines.has(ink)
        == ((ink.part else -1) < index and rules.is_drawn(ink, name, offsets, design, known))
    }

    offset = offsets[index] else continue
    brought = known[part.character].outlines
    spec so_far = outlines
    for at, inner in brought {
      invariant every ink: Outline {
        outlines.has(ink)
          == (so_far.has(ink)
            or (ink.part == index
              and any done in 0..at { rules.is_shifted(ink, brought[done], offset) }))
      }

      outlines.push(Outline {
        character: inner.character,
        part: index,
        offset: inner.offset.moved(offset),
        box: inner.box.moved(offset),
      })
    }
  }

  outlines
}

// A later part's anchor replaces an earlier one's, so the next accent goes on top of the last. The
// anchor that a part is attached by is used up, so a stack of accents hangs by its first one's.
fn gather_anchors(design: Design, offsets: [Point?], known: Shapes) -> Map<Name, Point> {
  claim if succeeds {
    rules.are_its_anchors(result, design.parts.size, offsets, design, known)
  }

  var anchors = copy design.anchors
  for index, part in design.parts {
    invariant rules.are_its_anchors(anchors, index, offsets, design, known)

    offset = offsets[index] else continue
    spec so_far = anchors
    brought = known[part.character].anchors
    for name, point in brought {
      invariant every anchor: Name {
        if not _rest.has(anchor)
            and not design.anchors.has(anchor)
            and rules.offered(index, anchor, offsets, design, known) is some((x, y)) {
          anchors.get(anchor) is some(found) and found.x == x and found.y == y
        } else {
          anchors.get(anchor) == so_far.get(anchor)
        }
      }

      is_used_up = part.place is :attach(attachment) and attachment.anchor == name
      if not is_used_up and not design.anchors.has(name) { anchors[name] = point.moved(offset) }
    }
  }

  anchors
}

fn box_around(outlines: [Outline]) -> Bounds? {
  claim rules.is_tight_around(result, outlines)

  var box = (try outlines.first()).box
  for outline in outlines { box = box.union(outline.box) }
  box
}
