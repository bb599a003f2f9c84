// A Font keeps each character's design beside its shape. The only way to get one is to work out
// all of the shapes, so none can be out of date.
import graph
import ./designs { Design, Name }
import ./geometry { Width }
import ./rules
import ./shapes { Shape, Shapes }

pub const max_characters = 10_000

pub type Designs = Map<Name, Design>

// Why some designs don't make a font.
pub type Flaw =
  | cycle(List<Name>)  // Each is built from the next, and the last from the first.
  | unknown_source(character: Name, source: Name)
  | typed_alike(Name, Name)
  | out_of_range(Name)
  | too_many_outlines(Name)
  | too_many_anchors(Name)
  | too_many_characters

pub type Font { pub readonly designs: Designs, pub readonly shapes: Shapes, typed: Map<Char, Name> }
  claim every name, _ in @designs { @shapes.has(name) }
  claim rules.all_follow(@shapes, @designs)

pub fn expand(take all: Designs) -> Font {
  claim if succeeds { identical(result.designs, old all) }

  if all.size > max_characters { fail Flaw.too_many_characters }

  var known = Shapes()
  for name in sources_first(all) {
    invariant rules.all_follow(known, all)

    if known.has(name) { panic("the order has each character once") }
    known[name] = build_shape(name, all[name], known)
  }

  if not all.all((name, _) => known.has(name)) { panic("the order has every character") }
  typed = index_by_typing(all)
  Font { designs: all, shapes: known, typed }
}

// Returns the width of the character that's typed this way, if there is one.
pub fn Font.width_of(self, letter: Char) -> Width? { @shapes[try @typed.get(letter)].width }

// Returns a line's length in font units, or none if the font lacks one of its characters.
pub fn Font.length_of(self, line: [Char]) -> Int? {
  var length = 0
  for letter in line { length += try @width_of(letter) }
  length
}

fn index_by_typing(all: Designs) -> Map<Char, Name> {
  var typed = Map<Char, Name>()
  for name, design in all {
    letter = design.typed_as else continue
    if typed.get(letter) is some(other) { fail Flaw.typed_alike(other, name) }
    typed[letter] = name
  }

  typed
}

fn build_shape(name: Name, design: Design, known: Shapes) -> Shape {
  shapes.build(name, design, known) catch e {
    fail match e {
      geometry.OutOfRange(_) => Flaw.out_of_range(name)
      shapes.TooComplex(:outlines) => Flaw.too_many_outlines(name)
      shapes.TooComplex(:anchors) => Flaw.too_many_anchors(name)
    }
  }
}

// Orders the characters so that each comes after all that it's built from.
fn sources_first(all: Designs) -> List<Name> {
  var edges = List<(Name, Name)>()
  for name, design in all {
    for source in design.sources() {
      if not all.has(source) { fail Flaw.unknown_source(name, source) }
      edges.push((name, source))
    }
  }

  match graph.dependency_order(all.keys(), edges) {
    :sorted(names) => names
    :cycle(names) => fail Flaw.cycle(names)
  }
}
