// Edits to a font. They're judged together, by the font that they leave, so one may refer to a
// character that a later one adds.
import json { Json }
import ./designs { Design, Name, Parts, WidthSource }
import ./expansion { Designs, Flaw, Font }
import ./findings { MissingAnchor }
import ./geometry { Bounds, Point, Width }
import ./rules

pub type Change =
  | add(Design)
  | remove
  | set_width(WidthSource)
  | set_outline(Bounds?)
  | set_anchors(Map<Name, Point>)  // Anchors that aren't named stay as they are.
  | remove_anchor(Name)
  | set_parts(Parts)

pub data Edit { character: Name, change: Change }
pub Edit is Json { is_saved = true }

pub type Refusal =
  | already_exists(Name)
  | unknown_character(Name)
  | unknown_anchor(character: Name, anchor: Name)
  | flawed(Flaw)
  | frozen_width(character: Name, was: Width, now: Width)
  | frozen_removed(Name)
  | frozen_retyped(Name)
  | missing_anchor(character: Name, missing: MissingAnchor)

// Returns the font as the edits would leave it. `frozen` names characters of `font`.
pub fn apply(font: Font, frozen: [Name], edits: [Edit]) -> Font {
  claim if succeeds { rules.keeps_frozen(frozen, font, result) }
  claim every name: Name {
    if succeeds and not edits.any(next => next.character == name) {
      identical(result.designs.get(name), font.designs.get(name))
    }
  }

  var all = copy font.designs
  for index, next in edits {
    invariant every name: Name {
      edits[..index].any(done => done.character == name)
        or identical(all.get(name), font.designs.get(name))
    }

    change_design(edit all, next.character, next.change)
  }

  edited = expansion.expand(all) catch flaw { fail Refusal.flawed(flaw) }
  for name in frozen { check_frozen(name, font, edited) }
  edited
}

// Like `apply`, for edits that are to be kept. A missing anchor can be reviewed, but not kept.
pub fn accept(font: Font, frozen: [Name], edits: [Edit]) -> Font {
  claim if succeeds {
    rules.keeps_frozen(frozen, font, result) and rules.are_all_whole(result)
  }

  // It gives the font that a review shows, and refuses that only for a missing anchor.
  claim if succeeds { identical(result, apply(font, frozen, edits)) }
  claim if apply(font, frozen, edits) returns shown { succeeds == rules.are_all_whole(shown) }

  edited = apply(font, frozen, edits)
  for name, _ in edited.designs {
    if findings.missing_anchors(edited, name).first() is some(missing) {
      fail Refusal.missing_anchor(name, missing)
    }
  }

  edited
}

// This compares the widths as they're worked out, so it doesn't matter where they come from.
fn check_frozen(name: Name, before: Font, after: Font) {
  claim succeeds
    == (rules.keeps_width(name, before, after) and rules.keeps_typing(name, before, after))

  was = before.shapes[name].width
  now = after.shapes.get(name)?.width else fail Refusal.frozen_removed(name)
  if now != was { fail Refusal.frozen_width(name, was, now) }

  // Otherwise old documents could be handed another character, with another width.
  typed_as = before.designs[name].typed_as
  if typed_as is not none and after.designs[name].typed_as != typed_as {
    fail Refusal.frozen_retyped(name)
  }
}

fn change_design(edit all: Designs, name: Name, change: Change) {
  claim every other: Name {
    other == name or identical(all.get(other), (old all).get(other))
  }

  if not all.has(name) {
    :add(design) = change else fail Refusal.unknown_character(name)
    all[name] = design
    return
  }

  match change {
    :add(_) => fail Refusal.already_exists(name)
    :remove => all.swap_remove(name)
    :set_width(width) => all[name].width = width
    :set_outline(outline) => all[name].outline = outline
    :set_anchors(anchors) => for anchor, point in anchors { all[name].anchors[anchor] = point }
    :remove_anchor(anchor) => if all[name].anchors.swap_remove(anchor) is none {
      fail Refusal.unknown_anchor(name, anchor)
    }
    :set_parts(parts) => all[name].parts = parts
  }
}
