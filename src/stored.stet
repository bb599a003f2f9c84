// Loads and saves fonts. Only designs are stored, and shapes are worked out on each load.
import error
import json { Json }
import server/db { Tx }
import server/http
import ./access { CharacterRow, FontRow, Maintainer }
import ./core/designs { Name }
import ./core/editing { Edit }
import ./core/expansion { Font }
import ./core/line_rules
import ./core/reflow
import ./core/rules
import ./core/typesetting { Document }
import ./refusals

// For the routes that load a font, which may be as large as the limits allow.
pub const route_options = http.Options { cpu: 20s, memory: 1 << 30 }

// Only `load` makes one, so no other module can leave a character out of `frozen`.
pub type StoredFont {
  pub readonly id: Int,
  pub readonly revision: Int,
  pub readonly font: Font,
  pub readonly frozen: List<Name>,
}

pub fn find(edit tx: Tx, font_id: Int) -> FontRow {
  error.found(tx.find<FontRow>(access.fonts(), font_id))
}

spec fn has_just(loaded: StoredFont, rows: [CharacterRow]) -> Bool {
  (every name: Name {
    loaded.frozen.has(name) == rows.any(row => row.name == name and row.is_frozen)
  })
    and (every row in rows { loaded.font.designs.has(row.name) })
    and every name, design in loaded.font.designs {
      rows.any(row => row.name == name and identical(row.design.value, design))
    }
}

pub fn load(edit tx: Tx, font_id: Int) -> StoredFont {
  claim if succeeds {
    result.id == font_id and last db.Tx.all<CharacterRow> returned rows and has_just(result, rows)
  }

  claim if succeeds {
    last find(font_id: font_id) returned row and result.revision == row.revision
  }

  revision = find(edit tx, font_id).revision
  rows = tx.all<CharacterRow>("select * from {access.characters(font_id)} order by name")
  font = expansion.expand(Map.of(rows, row => (copy row.name, copy row.design.value))) catch _ {
    fail error.other("the stored designs of font {font_id} don't make a font")
  }

  frozen = rows.filter_map(row => if row.is_frozen { some(copy row.name) } else { none })
  StoredFont { id: font_id, revision, font, frozen }
}

// Returns the font as the edits would leave it, or fails with 409 if they're refused.
pub fn StoredFont.preview(self, edits: [Edit]) -> Font {
  editing.apply(@font, @frozen, edits) catch refusal { fail refusals.to_error(refusal) }
}

pub data Revision is Json { revision: Int }

// A maintainer names the revision that they looked at, since the same request could do something
// else to a later one.
pub fn check_revision(current: Int, seen: Int) {
  if current != seen {
    fail error.conflict("The font is at revision {current}, so look again.", code: "stale_revision")
  }
}

// This is the only way that designs change. It returns the font's new revision.
pub fn change(edit tx: Tx, maintainer: Maintainer, current: StoredFont, edits: [Edit]) -> Int {
  claim before save_designs(_, _, base, saved) {
    identical(base, current) and identical(saved, current.preview(edits))
  }

  claim before save_designs(_, _, _, saved) {
    last db.Tx.all<Document> returned sealed
      and every document in sealed { line_rules.keeps_breaks(document, current.font, saved) }
  }

  claim if succeeds {
    save_designs returned _ and next_revision(font_id: current.id) returned _
  }

  edited = editing.accept(current.font, current.frozen, edits) catch refusal {
    fail refusals.to_error(refusal)
  }

  sealed =
    tx.all<Document>("select * from {access.documents(current.id)} where is_sealed order by id")
  reflowed = reflow.changed_documents(sealed, current.font, edited)
  if not reflowed.is_empty() {
    fail refusals.would_reflow(reflowed.map(document => document.id))
  }

  save_designs(edit tx, maintainer, current, edited)
  next_revision(edit tx, maintainer, current.id)
}

fn save_designs(edit tx: Tx, maintainer: Maintainer, current: StoredFont, edited: Font) {
  proved require rules.keeps_frozen(current.frozen, current.font, edited)
  proved require rules.are_all_whole(edited)

  characters = access.characters_to_change(maintainer)
  removed = current.font.designs.keys().filter(name => not edited.designs.has(name))
  tx.execute("delete from {characters} where font_id = {current.id} and name = any({removed})")

  rows = edited.designs
    .filter((name, design) => current.font.designs.get(name) != design)
    .map((name, design) => CharacterRow { font_id: current.id, name, design: json.AsText(design) })
  _ = tx.insert_all(characters, rows, "(font_id, name) do update set design = excluded.design")
}

// Call this in each transaction that changes what a review of the font would show.
pub fn next_revision(edit tx: Tx, maintainer: Maintainer, font_id: Int) -> Int {
  error.found(tx.execute_one<Int>("""
    update {access.fonts_to_change(maintainer)} set revision = revision + 1 where id = {font_id}
    returning revision
    """))
}
