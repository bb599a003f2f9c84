// The routes for fonts, and for reading their characters.
import error
import json { Json }
import sql { Row }
import server/db { Page, Tx }
import server/http { Created, SignedIn, Staff }
import server/owned
import server/verbs { Verbs }
import ./access { FontRow }
import ./core/designs { Design, Name }
import ./core/findings { Collision }
import ./core/shapes { Shape }
import ./stored

pub fn add_routes(edit router: http.Router<Text>) {
  router.change("POST /fonts", add_font)
  router.read("GET /fonts", list_fonts)
  router.query("GET /fonts/:font_id", show_font)
  router.with(stored.route_options, group => {
    group.query("GET /fonts/:font_id/characters", list_characters)
    group.query("GET /fonts/:font_id/characters/:name", show_character)
  })
}

type FontName = Text where 1 <= it.char_count() <= 100
data NewFont is Json { name: FontName }

fn add_font(maintainer: Staff<Text>, edit tx: Tx, new: NewFont) -> Created<FontRow> {
  added = tx.execute_one<FontRow>("""
    insert into {access.fonts_to_change(maintainer)} (name) values ({new.name})
    on conflict (name) do nothing returning *
    """)
  Created(added else fail error.conflict("Another font has that name.", code: "name_taken"))
}

type Paging = owned.Wanted<100>

fn list_fonts(_: SignedIn<Text>, paging: Paging) -> Page<FontRow> {
  db.page<FontRow>(access.fonts(), "id", paging.page())
}

fn show_font(_: SignedIn<Text>, edit tx: Tx, font_id: Int) -> FontRow {
  stored.find(edit tx, font_id)
}

data CharacterView is Json { name: Name, design: Design, shape: Shape, collisions: List<Collision> }

fn view(current: stored.StoredFont, name: Name) -> CharacterView {
  design = error.found(current.font.designs.get(name))
  shape = current.font.shapes[name]
  CharacterView { name, design, shape, collisions: findings.collisions(shape.outlines) }
}

data Listed is Row { name: Name }

fn list_characters(
  _: SignedIn<Text>,
  edit tx: Tx,
  font_id: Int,
  paging: Paging,
) -> Page<CharacterView> {
  current = stored.load(edit tx, font_id)
  page = tx.page<Listed>(access.characters(font_id), "name", paging.page())
  Page { items: page.items.map(listed => view(current, listed.name)), next: page.next }
}

fn show_character(_: SignedIn<Text>, edit tx: Tx, font_id: Int, name: Name) -> CharacterView {
  view(stored.load(edit tx, font_id), name)
}
