// The routes for fonts.
import error
import json { Json }
import server/db { Tx }
import server/http { Created, Staff }
import server/verbs { Verbs }
import ./access { FontRow }

pub fn add_routes(edit router: http.Router<Text>) { router.change("POST /fonts", add_font) }

type FontName = Text where 1 <= it.char_count() <= 100
data NewFont is Json { name: FontName }

fn add_font(maintainer: Staff<Text>, edit tx: Tx, new: NewFont) -> Created<FontRow> {
  added = tx.execute_one<FontRow>("""
    insert into {access.fonts_to_change(maintainer)} (name) values ({new.name})
    on conflict (name) do nothing returning *
    """)
  Created(added else fail error.conflict("Another font has that name.", code: "name_taken"))
}
