// What differs between a font and the font that some edits would leave.
import json { Json }
import ./designs { Design, Name }
import ./expansion { Font }
import ./findings { Collision, MissingAnchor }
import ./geometry { Bounds, Point }
import ./rules
import ./shapes { Outline, Shape }

// Returns the characters that are added or removed, or get another design or shape, in order of
// name. A shape doesn't show how a character is typed, or whose width it borrows.
pub fn changed_characters(before: Font, after: Font) -> List<Name> {
  claim every name: Name { result.has(name) == rules.is_changed(name, before, after) }
  claim result.is_sorted()

  removed = before.designs.keys().filter(name => not after.designs.has(name))
  altered = after.designs.keys().filter(name => {
    before.shapes.get(name) != after.shapes.get(name)
      or before.designs.get(name) != after.designs.get(name)
  })

  prove every name: Name {
    removed.has(name) == (before.designs.has(name) and not after.designs.has(name))
  }

  prove every name: Name {
    altered.has(name) == (after.designs.has(name) and rules.is_changed(name, before, after))
  }

  prove every name: Name {
    (removed + altered).has(name) == rules.is_changed(name, before, after)
  }

  (removed + altered).sorted()
}

// Where one character's outline is drawn inside another. It may be drawn several times, or never.
pub data Move is Json {
  character: Name,
  before: List<Point>,
  after: List<Point>,
  boxes_before: List<Bounds>,  // These are the same copies, in the same order.
  boxes_after: List<Bounds>,
}

pub data CharacterChange {
  name: Name,
  moves: List<Move>,
  new_collisions: List<Collision>,
  missing_anchors: List<MissingAnchor>,
  before: Shape?,
  after: Shape?,
  design_before: Design?,
  design_after: Design?,
}

pub CharacterChange is Json { writes_null = true }

pub fn change_to(name: Name, before: Font, after: Font) -> CharacterChange {
  claim result.before == before.shapes.get(name) and result.after == after.shapes.get(name)
  claim result.design_before == before.designs.get(name)
    and result.design_after == after.designs.get(name)
  claim result.moves == moves(name, before, after)
    and result.new_collisions == new_collisions(name, before, after)
    and result.missing_anchors == missing_anchors(name, after)

  CharacterChange {
    name,
    moves: moves(name, before, after),
    new_collisions: new_collisions(name, before, after),
    missing_anchors: missing_anchors(name, after),
    before: before.shapes.get(name),
    after: after.shapes.get(name),
    design_before: before.designs.get(name),
    design_after: after.designs.get(name),
  }
}

pub fn missing_anchors(name: Name, after: Font) -> List<MissingAnchor> {
  claim result.is_empty() == not rules.has_missing_anchor(name, after)
  claim every missing: MissingAnchor {
    result.has(missing) == rules.is_missing(missing, name, after)
  }

  if not after.designs.has(name) { return [] }

  found = findings.missing_anchors(after, name)

  // The first one shows that there is one.
  prove if found.first() is some(first) { rules.is_missing(first, name, after) }
  found
}

// A collision is new unless the same outlines already overlapped in just the same area, whichever
// of them came first.
pub fn new_collisions(name: Name, before: Font, after: Font) -> List<Collision> {
  claim result.is_empty() == not rules.has_new_collision(name, before, after)
  claim every hit: Collision {
    result.has(hit) == rules.is_new_collision(hit, name, before, after)
  }

  known = Set.of(findings.collisions(outlines_of(before, name)))
  findings.collisions(outlines_of(after, name)).filter(hit => {
    not known.has(hit)
      and not known.has(Collision { first: hit.second, second: hit.first, overlap: hit.overlap })
  })
}

fn outlines_of(font: Font, name: Name) -> [Outline] {
  shape = font.shapes.get(name) else return []
  shape.outlines
}

pub fn moves(name: Name, before: Font, after: Font) -> List<Move> {
  claim result.is_empty() == not rules.has_move(name, before, after)
  claim every inner: Name {
    result.any(move => move.character == inner) == rules.is_moved(inner, name, before, after)
  }

  claim every move in result {
    move.before == rules.positions_of(move.character, rules.outlines_in(before, name))
      and move.after == rules.positions_of(move.character, rules.outlines_in(after, name))
      and move.boxes_before == rules.boxes_of(move.character, rules.outlines_in(before, name))
      and move.boxes_after == rules.boxes_of(move.character, rules.outlines_in(after, name))
  }

  (was, now) = (outlines_of(before, name), outlines_of(after, name))
  moved_outlines(name, before, after).map(character => Move {
    character,
    before: offsets_of(character, was),
    after: offsets_of(character, now),
    boxes_before: boxes_of(character, was),
    boxes_after: boxes_of(character, now),
  })
}

// Names the characters whose outlines move inside this one. This is much cheaper than `moves`.
pub fn moved_outlines(name: Name, before: Font, after: Font) -> List<Name> {
  claim result.is_empty() == not rules.has_move(name, before, after)
  claim every inner: Name {
    result.has(inner) == rules.is_moved(inner, name, before, after)
  }

  if not before.designs.has(name) or not after.designs.has(name) { return [] }

  (was, now) = (outlines_of(before, name), outlines_of(after, name))
  var drawn = Set<Name>()
  for outline in was { drawn.add(outline.character) }
  for outline in now { drawn.add(outline.character) }
  prove every outline in was { drawn.has(outline.character) }
  prove every outline in now { drawn.has(outline.character) }
  prove every inner: Name {
    if rules.is_moved(inner, name, before, after) { drawn.has(inner) }
  }

  moved =
    drawn.keys().filter(inner => not are_same_boxes(boxes_of(inner, was), boxes_of(inner, now)))
  prove every inner: Name {
    moved.has(inner) == rules.is_moved(inner, name, before, after)
  }

  prove if moved.first() is some(first) { rules.is_moved(first, name, before, after) }
  moved
}

// Whether the lists have each box equally often, in any order.
fn are_same_boxes(was: [Bounds], now: [Bounds]) -> Bool {
  claim result == every box: Bounds { was.count(at => at == box) == now.count(at => at == box) }

  was == now or (was + now).all(box => was.count(at => at == box) == now.count(at => at == box))
}

fn boxes_of(character: Name, outlines: [Outline]) -> List<Bounds> {
  claim result == rules.boxes_of(character, outlines)

  outlines.filter(outline => outline.character == character).map(outline => outline.box)
}

fn offsets_of(character: Name, outlines: [Outline]) -> List<Point> {
  claim result == rules.positions_of(character, outlines)

  outlines.filter(outline => outline.character == character).map(outline => outline.offset)
}

pub data Sample { id: Int, text: Text }

// A length is none if that font lacks one of the sample's characters.
pub data SampleChange { id: Int, text: Text, before: Int?, after: Int? }
pub SampleChange is Json { writes_null = true }

pub fn changed_samples(samples: [Sample], before: Font, after: Font) -> List<SampleChange> {
  claim every sample in samples {
    if before.length_of(sample.text.char_list()) != after.length_of(sample.text.char_list()) {
      result.any(listed => listed.id == sample.id)
    }
  }

  claim every listed in result { listed.before != listed.after }
  claim every listed in result {
    samples.has(Sample { id: listed.id, text: listed.text })
      and listed.before == before.length_of(listed.text.char_list())
      and listed.after == after.length_of(listed.text.char_list())
  }

  samples
    .map(sample => measure(sample, before, after))
    .filter(change => change.before != change.after)
}

fn measure(sample: Sample, before: Font, after: Font) -> SampleChange {
  SampleChange {
    id: sample.id,
    text: sample.text,
    before: length(sample, before),
    after: length(sample, after),
  }
}

fn length(sample: Sample, font: Font) -> Int? { font.length_of(sample.text.char_list()) }
