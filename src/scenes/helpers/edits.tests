// Short ways to write a proposal's edits.
import ../../core/designs { Attachment, Design, Name, Part, WidthSource }
import ../../core/editing { Change, Edit }
import ../../core/geometry { Bounds }
import ../../core/latin

pub fn add(character: Name, design: Design) -> Edit { Edit { character, change: :add(design) } }

pub fn add_letter(character: Name, typed_as: Char, width: WidthSource) -> Edit {
  add(character, Design { typed_as, width })
}

pub fn add_all(designs: Map<Name, Design>) -> List<Edit> {
  designs.map((character, design) => add(character, design))
}

pub fn remove(character: Name) -> Edit { Edit { character, change: :remove } }

pub fn set_width(character: Name, width: WidthSource) -> Edit {
  Edit { character, change: :set_width(width) }
}

pub fn every_kind_of_edit(character: Name) -> List<Edit> {
  outline = Bounds { left: 0, bottom: 0, right: 9, top: 9 }
  design = Design { width: :units(500), outline }
  on_top = Attachment { anchor: "_top", to_part: 0, to_anchor: "top" }
  changes: List<Change> = [
    :add(design),
    :remove,
    :add(design),
    :set_width(:from("space")),
    :set_outline(none),
    :set_anchors(Map.of_pairs([("top", geometry.origin), ("bottom", geometry.origin)])),
    :remove_anchor("top"),
    :set_parts([Part { character: "A" }, Part { character: "acute", place: :attach(on_top) }]),
  ]
  changes.map(change => Edit { character, change })
}

pub const latin_edits: List<Edit> = add_all(latin.all())

pub const wider_a: List<Edit> = [set_width("a", :units(101))]
pub const wider_i: List<Edit> = [set_width("i", :units(41))]
