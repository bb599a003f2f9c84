// A character's design is what people write: its own measurements, and what it's built from.
import json { Json }
import ./geometry { Bounds, Point, Width }

const max_parts = 16
pub const max_anchors = 32

// A character's or an anchor's name. It can't be all dots, since it has to work in a URL's path.
pub type Name = Text
  where is_name(it),
    "must be 1 to 63 letters, digits, dots, dashes or underscores, and not all dots"

fn is_name(text: Str) -> Bool {
  text.size <= 63
    and text.bytes.any(byte => byte != '.')
    and text.bytes.all(byte => byte is 'a'..='z' | 'A'..='Z' | '0'..='9' | '.' | '-' | '_')
}

pub type WidthSource = units(Width) | from(Name)
pub WidthSource is Json

// Puts a part's `anchor` on an anchor of an earlier part, counting from 0. With no `to_part`, it
// goes on one of the design's own anchors.
pub data Attachment is Json { anchor: Name, to_part: Size? = none, to_anchor: Name }

pub type Placement = at(Point) | attach(Attachment)
pub Placement is Json

pub data Part is Json { character: Name, place: Placement = :at(geometry.origin) }

pub type Parts = List<Part>
  where it.size <= max_parts and attach_to_earlier(it),
    "must be at most 16 parts, which attach only to earlier ones"

fn attach_to_earlier(parts: [Part]) -> Bool {
  every index, part in parts {
    not (part.place is :attach(attachment) and attachment.to_part is some(base) and base >= index)
  }
}

pub data Design {
  typed_as: Char? = none,  // What stands for this character in a document.
  width: WidthSource,
  outline: Bounds? = none,  // The box around its own ink, apart from its parts'.
  anchors: Map<Name, Point> = Map(),
  parts: Parts = [],
}

pub Design is Json { is_saved = true }

// Returns the characters that this one is directly built from.
pub fn Design.sources(self) -> List<Name> {
  var names = @parts.map(part => copy part.character)
  if @width is :from(lender) { names.push(lender) }
  names
}
