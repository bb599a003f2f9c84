// What a maintainer should know about a character: its collisions and its missing anchors.
import json { Json }
import ./designs { Name }
import ./expansion { Font }
import ./geometry { Bounds }
import ./rules
import ./shapes { Outline }

pub data Collision is Json { first: Name, second: Name, overlap: Bounds }

// This compares single outlines, and not whole parts, since an accent can fit in an empty corner
// of a part's box.
pub fn collisions(outlines: [Outline]) -> List<Collision> {
  claim every hit: Collision { result.has(hit) == rules.is_collision_in(outlines, hit) }

  var found = List<Collision>()
  for index, second in outlines {
    // Every pair of the earlier outlines has been compared.
    invariant every hit: Collision {
      found.has(hit) == rules.is_collision_in(outlines[..index], hit)
    }

    spec so_far = found
    for at, first in outlines[..index] {
      invariant every hit: Collision {
        found.has(hit)
          == (so_far.has(hit)
            or any done in 0..at { rules.is_collision_of(outlines[done], second, hit) })
      }

      overlap = first.box.overlap(second.box) else continue
      found.push(Collision { first: first.character, second: second.character, overlap })
    }
  }

  found
}

// To be attached, this part needs an anchor that `character` doesn't have.
pub data MissingAnchor is Json { part: Size, character: Name, anchor: Name }

pub fn missing_anchors(font: Font, name: Name) -> List<MissingAnchor> {
  claim result.is_empty() == rules.is_whole(name, font)
  claim every missing: MissingAnchor {
    result.has(missing) == rules.is_missing(missing, name, font)
  }

  design = font.designs[name]
  spec offsets = font.shapes[name].part_offsets
  var found = List<MissingAnchor>()
  for index, part in design.parts {
    invariant found.is_empty() == every done in 0..index { offsets[done] is not none }
    invariant every missing: MissingAnchor {
      found.has(missing) == (missing.part < index and rules.is_missing(missing, name, font))
    }

    prove rules.is_in_place(index, offsets, design, font.shapes)

    :attach(attachment) = part.place else continue
    if not font.shapes[part.character].anchors.has(attachment.anchor) {
      found.push(MissingAnchor {
        part: index,
        character: part.character,
        anchor: attachment.anchor,
      })
    }

    anchor = attachment.to_anchor
    if attachment.to_part is some(base) {
      character = design.parts[base].character
      if not font.shapes[character].anchors.has(anchor) {
        found.push(MissingAnchor { part: index, character, anchor })
      }
    } else if not design.anchors.has(anchor) {
      found.push(MissingAnchor { part: index, character: name, anchor })
    }
  }

  found
}
