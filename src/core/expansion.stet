// A Font keeps each character's design beside its shape. The only way to get one is to work out
// all of the shapes, so none can be out of date.
import graph
import ./designs { Design, Name }
import ./geometry { Width }
import ./rules
import ./shapes { Shape, Shapes }

pub const max_characters = 10_000

pub type Designs = Map<Name, Design>

// Why some designs don't make a font.
pub type Flaw =
  | cycle(List<Name>)  // Each is built from the next, and the last from the first.
  | unknown_source(character: Name, source: Name)
  | typed_alike(Name, Name)
  | out_of_range(Name)
  | too_many_outlines(Name)
  | too_many_anchors(Name)
  | too_many_characters

pub type Font { pub readonly designs: Designs, pub readonly shapes: Shapes, typed: Map<Char, Name> }
  claim every name, _ in @designs { @shapes.has(name) }
  claim rules.all_follow(@shapes, @designs)
  claim is_index_of(@typed, @designs)

spec fn is_index_of(typed: Map<Char, Name>, all: Designs) -> Bool {
  (every letter, name in typed { all.get(name)?.typed_as == letter })
    and every name, design in all {
      if design.typed_as is some(letter) { typed.get(letter) == name }
    }
}

pub fn expand(take all: Designs) -> Font {
  claim if succeeds { identical(result.designs, old all) }

  if all.size > max_characters { fail Flaw.too_many_characters }

  var known = Shapes()
  for name in sources_first(all) {
    invariant rules.all_follow(known, all)

    if known.has(name) { panic("the order has each character once") }
    spec earlier = known
    known[name] = build_shape(name, all[name], known)
    prove every each, shape in known { rules.follows(shape, each, all[each], known) } by {
      rules.still_follows(shape, each, all[each], earlier, known)
    }
  }

  if not all.all((name, _) => known.has(name)) { panic("the order has every character") }
  typed = index_by_typing(all)
  Font { designs: all, shapes: known, typed }
}

// Returns the width of the character that's typed this way, if there is one.
pub fn Font.width_of(self, letter: Char) -> Width? {
  claim every name, design in @designs {
    if design.typed_as == letter { result == @shapes[name].width }
  }

  claim if result is not none {
    any _, design in @designs { design.typed_as == letter }
  }

  @shapes[try @typed.get(letter)].width
}

// Returns a line's length in font units, or none if the font lacks one of its characters.
pub fn Font.length_of(self, line: [Char]) -> Int? {
  claim (result is none) == line.any(letter => @width_of(letter) is none)
  claim if result is some(total) { total == line.sum(letter => @width_of(letter) else 0) }

  var length = 0
  for letter in line { length += try @width_of(letter) }
  length
}

fn index_by_typing(all: Designs) -> Map<Char, Name> {
  claim if succeeds { is_index_of(result, all) }

  var typed = Map<Char, Name>()
  for name, design in all {
    letter = design.typed_as else continue
    if typed.get(letter) is some(other) { fail Flaw.typed_alike(other, name) }
    typed[letter] = name
  }

  typed
}

fn build_shape(name: Name, design: Design, known: Shapes) -> Shape {
  shapes.build(name, design, known) catch e {
    fail match e {
      geometry.OutOfRange(_) => Flaw.out_of_range(name)
      shapes.TooComplex(:outlines) => Flaw.too_many_outlines(name)
      shapes.TooComplex(:anchors) => Flaw.too_many_anchors(name)
    }
  }
}

// Orders the characters so that each comes after all that it's built from.
fn sources_first(all: Designs) -> List<Name> {
  var edges = List<(Name, Name)>()
  for name, design in all {
    for source in design.sources() {
      if not all.has(source) { fail Flaw.unknown_source(name, source) }
      edges.push((name, source))
    }
  }

  match graph.dependency_order(all.keys(), edges) {
    :sorted(names) => names
    :cycle(names) => fail Flaw.cycle(names)
  }
}
