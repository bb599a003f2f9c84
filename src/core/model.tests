// Compares small random fonts with a slow, plain model, which answers each question by recursion
// and calls none of the real code.
import random { Rng }
import ./designs { Attachment, Design, Name, Part, Placement, WidthSource }
import ./expansion { Designs }
import ./geometry { Bounds, Point }
import ./impact

const names: List<Name> = ["a", "b", "c", "d"]
const anchor_names: List<Name> = ["top", "_top", "bottom"]

fn random_point(edit rng: Rng) -> Point { Point { x: rng.below(7) - 3, y: rng.below(7) - 3 } }

// A source is usually an earlier character, so that most fonts have no cycle.
fn random_source(edit rng: Rng, index: Int) -> Name {
  names[rng.below(if index == 0 or rng.below(30) == 0 { names.size } else { index })]
}

fn random_design(edit rng: Rng, index: Int) -> Design {
  var design = Design { width: :units(rng.below(3)) }
  if index > 0 and rng.below(3) > 0 { design.width = :from(random_source(edit rng, index)) }
  if rng.below(3) > 0 {
    Point { x, y } = random_point(edit rng)
    design.outline = Bounds { left: x, bottom: y, right: x + rng.below(5), top: y + rng.below(5) }
  }

  for anchor in anchor_names {
    if rng.below(3) > 0 { design.anchors[anchor] = random_point(edit rng) }
  }

  var parts = List<Part>()
  count = if index == 0 { 0 } else { rng.below(4) }
  for earlier in 0..count {
    to_part: Size? = if earlier > 0 and rng.below(4) > 0 { rng.below(earlier) } else { none }
    attachment = Attachment {
      anchor: anchor_names[rng.below(3)],
      to_part,
      to_anchor: anchor_names[rng.below(3)],
    }

    place: Placement = if rng.below(3) == 0 {
      :at(random_point(edit rng))
    } else {
      :attach(attachment)
    }

    parts.push(Part { character: random_source(edit rng, index), place })
  }

  Design { ..design, parts }
}

type Spot = (Int, Int)

fn is_deeper_than(all: Designs, name: Name, levels: Int) -> Bool {
  levels < 0
    or all[name].parts.any(part => is_deeper_than(all, part.character, levels - 1))
    or (all[name].width is :from(lender) and is_deeper_than(all, lender, levels - 1))
}

fn width(all: Designs, name: Name) -> Int {
  match all[name].width {
    :units(units) => units
    :from(lender) => width(all, lender)
  }
}

fn anchor_at(all: Designs, name: Name, anchor: Name) -> Spot? {
  if all[name].anchors.get(anchor) is some(point) { return (point.x, point.y) }
  for index, part in reverse all[name].parts {
    if part.place is :attach(attachment) and attachment.anchor == anchor { continue }
    (x, y) = anchor_at(all, part.character, anchor) else continue
    (dx, dy) = part_at(all, name, index) else continue
    return (x + dx, y + dy)
  }

  none
}

fn part_at(all: Designs, name: Name, index: Int) -> Spot? {
  parts = all[name].parts
  match parts[index].place {
    :at(point) => (point.x, point.y)
    :attach(attachment) => {
      (x, y) = try anchor_at(all, parts[index].character, attachment.anchor)
      base = attachment.to_part else {
        own = try all[name].anchors.get(attachment.to_anchor)
        return (own.x - x, own.y - y)
      }

      (base_x, base_y) = try part_at(all, name, base)
      (to_x, to_y) = try anchor_at(all, parts[base].character, attachment.to_anchor)
      (base_x + to_x - x, base_y + to_y - y)
    }
  }
}

// Lists each outline's character, and where that's drawn.
fn draw(all: Designs, name: Name, x: Int = 0, y: Int = 0) -> List<(Name, Spot)> {
  var drawn = List<(Name, Spot)>()
  if all[name].outline is not none { drawn.push((name, (x, y))) }
  for index, part in all[name].parts {
    (dx, dy) = part_at(all, name, index) else continue
    drawn.append(draw(all, part.character, x + dx, y + dy))
  }

  drawn
}

// Lists the corners of each copy of one outline, in an order that doesn't depend on the parts'.
fn corners(all: Designs, name: Name, inner: Name) -> List<(Spot, Spot)> {
  box = all[inner].outline else return []
  draw(all, name)
    .filter(ink => ink.0 == inner)
    .map(((_, (x, y))) => ((x + box.left, y + box.bottom), (x + box.right, y + box.top)))
    .sorted()
}

fn extent(all: Designs, name: Name) -> List<Int?> {
  var xs = List<Int>(), ys = List<Int>()
  for (character, (x, y)) in draw(all, name) {
    box = all[character].outline else panic("it was drawn")
    xs.extend([x + box.left, x + box.right])
    ys.extend([y + box.bottom, y + box.top])
  }

  [xs.min(), ys.min(), xs.max(), ys.max()]
}

// Paints each outline's unit squares, and lists those that are painted over.
fn overprints(all: Designs, name: Name) -> List<(Name, Name, List<Spot>)> {
  var painted = List<(Name, List<Spot>)>(), found = List<(Name, Name, List<Spot>)>()
  for (character, offset) in draw(all, name) {
    mine = squares(all[character].outline else panic("it was drawn"), offset)
    for (other, theirs) in painted {
      both = mine.filter(square => theirs.has(square))
      if not both.is_empty() { found.push((other, character, both)) }
    }

    painted.push((character, mine))
  }

  found
}

fn squares(box: Bounds, offset: Spot = (0, 0)) -> List<Spot> {
  var found = List<Spot>()
  for x in box.left..box.right {
    for y in box.bottom..box.top { found.push((x + offset.0, y + offset.1)) }
  }

  found
}

fn expand_and_compare(all: Designs) -> expansion.Font? {
  if names.any(name => is_deeper_than(all, name, names.size)) {
    expect expansion.expand(all) fails :cycle(_)
    return none
  }

  if names.any(name => draw(all, name).size > 32) {
    expect expansion.expand(all) fails :too_many_outlines(_)
    return none
  }

  font = expansion.expand(all)
  for name in names {
    shape = font.shapes[name]
    expect shape.width == width(all, name)
    sides: List<Int?> = [shape.box?.left, shape.box?.bottom, shape.box?.right, shape.box?.top]
    expect sides == extent(all, name)
    expect shape.outlines.map(ink => (copy ink.character, to_spot(ink.offset))) == draw(all, name)
    for anchor in anchor_names {
      expect shape.anchors.get(anchor).map(point => to_spot(point)) == anchor_at(all, name, anchor)
    }

    placed = List.filled_by(all[name].parts.size, index => part_at(all, name, index))
    expect shape.part_offsets.map(offset => offset.map(point => to_spot(point))) == placed
    expect impact.missing_anchors(name, font).is_empty() == placed.all(spot => spot is not none)
  }

  font
}

fn to_spot(point: Point) -> Spot { (point.x, point.y) }

fn try_a_random_change(edit rng: Rng) {
  var was = Designs()
  for index, name in reverse names { was[name] = random_design(edit rng, index) }

  var now = copy was
  redrawn = rng.below(names.size)
  now[names[redrawn]] = random_design(edit rng, redrawn)
  compare_findings(was, now)
}

fn compare_findings(was: Designs, now: Designs) {
  before = expand_and_compare(was) else return
  after = expand_and_compare(now) else return
  for name in names {
    change = impact.change_to(name, before, after)
    expect change.moves.map(move => copy move.character).sorted()
      == names.filter(inner => corners(was, name, inner) != corners(now, name, inner))

    earlier = overprints(was, name)
    known = earlier + earlier.map(((first, second, area)) => (copy second, copy first, copy area))
    expect change.new_collisions.map(hit => (copy hit.first, copy hit.second, squares(hit.overlap)))
      == overprints(now, name).filter(overprint => not known.has(overprint))
  }
}

test "shapes, moves and collisions agree with the model" (seed: u64) {
  var rng = random.new(seed)
  for _ in 0..20 { try_a_random_change(edit rng) }
}

// A new random design almost never leaves the ink where it was, as shifting both can.
test "moves agree with the model when an outline, its anchors or both are shifted" (seed: u64) {
  var rng = random.new(seed)
  var was = Designs()
  for index, name in names { was[name] = random_design(edit rng, index) }

  shift = random_point(edit rng)
  (outline_by, anchors_by) =
    each((shift, geometry.origin), (geometry.origin, shift), (shift, shift))
  for name in names {
    var now = copy was
    now[name].outline = was[name].outline.map(box => box.moved(outline_by))
    for anchor, point in was[name].anchors { now[name].anchors[anchor] = point.moved(anchors_by) }
    compare_findings(was, now)
  }
}

test "the order of a character's parts makes no move or new collision" (seed: u64) {
  var rng = random.new(seed)
  var all = Designs()
  for index, name in names { all[name] = random_design(edit rng, index) }

  var parts = List.filled_by(3, _ => Part {
    character: names[rng.below(3)],
    place: :at(random_point(edit rng)),
  })

  all["d"] = Design { ..all["d"], parts }
  before = expand_and_compare(all) else return

  rng.shuffle(edit parts)
  all["d"] = Design { ..all["d"], parts }
  change = impact.change_to("d", before, expansion.expand(all))
  expect change.moves.is_empty() and change.new_collisions.is_empty()
}
