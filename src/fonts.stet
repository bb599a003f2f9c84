// The routes for fonts, and for reading and freezing their characters.
import error
import json { Json }
import sql { Row }
import server/db { Page, Tx }
import server/http { Created, SignedIn }
import server/verbs { Verbs }
import ./access { FontRow, Login, Maintainer }
import ./core/designs { Design, Name }
import ./core/findings { Collision }
import ./core/shapes { Shape }
import ./refusals
import ./revisions { Revision }
import ./routes { Paging }
import ./stored
import ./turns

pub fn add_routes(edit router: http.Router<Login>) {
  router.change("POST /fonts", add_font)
  router.read("GET /fonts", list_fonts)
  router.query("GET /fonts/:font_id", show_font)
  router.with(routes.font_options, group => {
    group.read("GET /fonts/:font_id/characters", list_characters)
    group.read("GET /fonts/:font_id/characters/:name", show_character)
  })

  // This is enough to name every character of the largest font.
  router.with(http.Options { max_body: 1 << 20 }, group => {
    group.change("POST /fonts/:font_id/freeze", freeze)
  })
}

type FontName = Text where 1 <= it.char_count() <= 100
data NewFont is Json { name: FontName }

fn add_font(maintainer: Maintainer, edit tx: Tx, new: NewFont) -> Created<FontRow> {
  added = tx.execute_one<FontRow>("""
    insert into {access.fonts_to_change(maintainer)} (name) values ({new.name})
    on conflict (name) do nothing returning *
    """)
  Created(added else fail error.conflict("Another font has that name.", code: "name_taken"))
}

fn list_fonts(_: SignedIn<Login>, paging: Paging) -> Page<FontRow> {
  db.page<FontRow>(access.fonts(), "id", paging.page())
}

fn show_font(_: SignedIn<Login>, edit tx: Tx, font_id: Int) -> FontRow {
  stored.find(edit tx, font_id)
}

data CharacterView is Json {
  name: Name,
  is_frozen: Bool,
  design: Design,
  shape: Shape,
  collisions: List<Collision>,
}

fn view(current: stored.StoredFont, name: Name) -> CharacterView {
  design = error.found(current.font.designs.get(name))
  shape = current.font.shapes[name]
  CharacterView {
    name,
    is_frozen: current.frozen.has(name),
    design,
    shape,
    collisions: findings.collisions(shape.outlines),
  }
}

data Listed is Row { name: Name }

fn list_characters(_: SignedIn<Login>, font_id: Int, paging: Paging) -> Page<CharacterView> {
  turns.read(tx => {
    current = stored.load(edit tx, font_id)
    page = tx.page<Listed>(access.characters(font_id), "name", paging.page())
    Page { items: page.items.map(listed => view(current, listed.name)), next: page.next }
  })
}

fn show_character(_: SignedIn<Login>, font_id: Int, name: Name) -> CharacterView {
  turns.read(tx => view(stored.load(edit tx, font_id), name))
}

data Freeze is Json { revision: Int, characters: List<Name> }

// This can't be undone, so it's refused if the widths may have changed since they were looked at.
fn freeze(maintainer: Maintainer, edit tx: Tx, font_id: Int, wanted: Freeze) -> Revision {
  locked = access.lock_font(edit tx, maintainer, font_id)
  revisions.check_revision(locked.revision, wanted.revision)
  found = Set.of(tx.execute_all<Name>("""
    update {access.characters_to_change(locked)} set is_frozen = true
    where name = any({wanted.characters}) returning name
    """))
  for name in wanted.characters {
    if not found.has(name) { fail refusals.to_error(:unknown_character(name)) }
  }

  Revision { revision: revisions.raise(edit tx, locked) }
}
