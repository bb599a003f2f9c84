// Loads and saves fonts. Only designs are stored, and shapes are worked out on each load.
import error
import json
import server/db { Tx }
import ./access { CharacterRow, FontRow, LockedFont }
import ./core/designs { Name }
import ./core/editing { Edit }
import ./core/expansion { Font }
import ./core/line_rules
import ./core/reflow
import ./core/rules
import ./core/typesetting { Document }
import ./refusals
import ./revisions

// Only `load` makes one, so no other module can leave a character out of `frozen`.
pub type StoredFont {
  pub readonly id: Int,
  pub readonly revision: Int,
  pub readonly font: Font,
  pub readonly frozen: List<Name>,
}

pub fn find(edit tx: Tx, font_id: Int) -> FontRow {
  error.found(tx.find<FontRow>(access.fonts(), font_id))
}

spec fn has_just(loaded: StoredFont, rows: [CharacterRow]) -> Bool {
  (every name: Name {
    loaded.frozen.has(name) == rows.any(row => row.name == name and row.is_frozen)
  })
    and (every row in rows { loaded.font.designs.has(row.name) })
    and every name, design in loaded.font.designs {
      rows.any(row => row.name == name and identical(row.design.value, design))
    }
}

pub fn load(edit tx: Tx, font_id: Int) -> StoredFont {
  claim if succeeds {
    result.id == font_id and last db.Tx.all<CharacterRow> returned rows and has_just(result, rows)
  }

  claim if succeeds {
    last find(font_id: font_id) returned row and result.revision == row.revision
  }

  revision = find(edit tx, font_id).revision
  rows = tx.all<CharacterRow>("select * from {access.characters(font_id)} order by name")
  font = expand(rows, font_id)
  frozen = rows.filter_map(row => if row.is_frozen { some(copy row.name) } else { none })
  StoredFont { id: font_id, revision, font, frozen }
}

// Returns the font without its outlines, anchors or parts. That's enough to measure text, and quick
// enough for a change's own transaction.
pub fn load_widths(edit tx: Tx, locked: LockedFont) -> Font {
  rows = tx.all<CharacterRow>("""
    select font_id, name, design - 'outline' - 'anchors' - 'parts' as design, is_frozen
    from {access.characters(locked.id)}
    """)
  expand(rows, locked.id)
}

fn expand(rows: [CharacterRow], font_id: Int) -> Font {
  expansion.expand(Map.of(rows, row => (copy row.name, copy row.design.value))) catch _ {
    fail error.other("the stored designs of font {font_id} don't make a font")
  }
}

// Returns the font as the edits would leave it, or fails with 409 if they're refused.
pub fn StoredFont.preview(self, edits: [Edit]) -> Font {
  editing.apply(@font, @frozen, edits) catch refusal { fail refusals.to_error(refusal) }
}

// What some edits would write to a font, as it was loaded. Only `plan_on_snapshot` makes one.
pub type Plan { pub readonly font_id: Int, removed: List<Name>, rows: List<CharacterRow> }

// Works out what accepting the edits would save, or fails with 409 if they're refused.
pub fn plan_on_snapshot(edit tx: Tx, current: StoredFont, edits: [Edit]) -> Plan {
  claim before plan_rows(base, saved) {
    identical(base, current) and identical(saved, current.preview(edits))
  }

  claim before plan_rows(_, saved) {
    last db.Tx.all<Document> returned sealed
      and every document in sealed { line_rules.keeps_breaks(document, current.font, saved) }
  }

  claim if succeeds { last plan_rows returned made and identical(result, made) }
  claim if succeeds { result.font_id == current.id }

  edited = editing.accept(current.font, current.frozen, edits) catch refusal {
    fail refusals.to_error(refusal)
  }

  sealed =
    tx.all<Document>("select * from {access.documents(current.id)} where is_sealed order by id")
  reflowed = reflow.changed_documents(sealed, current.font, edited)
  if not reflowed.is_empty() {
    fail refusals.would_reflow(reflowed.map(document => document.id))
  }

  plan_rows(current, edited)
}

// Picks out the designs that differ, since only those have to be written.
fn plan_rows(current: StoredFont, edited: Font) -> Plan {
  proved require rules.keeps_frozen(current.frozen, current.font, edited)
  proved require rules.are_all_whole(edited)

  removed = current.font.designs.keys().filter(name => not edited.designs.has(name))
  rows = edited.designs
    .filter((name, design) => current.font.designs.get(name) != design)
    .map((name, design) => CharacterRow { font_id: current.id, name, design: json.AsText(design) })
  Plan { font_id: current.id, removed, rows }
}

// This is the only way that designs change. It returns the font's new revision.
pub fn save_under_lock(edit tx: Tx, locked: LockedFont, plan: Plan) -> Int {
  proved require locked.id == plan.font_id

  claim if succeeds {
    last revisions.raise(_, raised) returned _ and raised.id == plan.font_id
  }

  Plan { removed, rows, .. } = plan
  characters = access.characters_to_change(locked)
  tx.execute("delete from {characters} where name = any({removed})")
  _ = tx.insert_all(characters, rows, "(font_id, name) do update set design = excluded.design")
  revisions.raise(edit tx, locked)
}
