// Reads a font from the database. Only designs are stored, and shapes are worked out on each load.
import error
import server/db { Tx }
import server/http
import ./access { CharacterRow, FontRow }
import ./core/expansion { Font }

// For the routes that load a font, which may be as large as the limits allow.
pub const route_options = http.Options { cpu: 20s, memory: 1 << 30 }

pub data StoredFont { revision: Int, font: Font }

pub fn find(edit tx: Tx, font_id: Int) -> FontRow {
  error.found(tx.find<FontRow>(access.fonts(), font_id))
}

pub fn load(edit tx: Tx, font_id: Int) -> StoredFont {
  revision = find(edit tx, font_id).revision
  rows = tx.all<CharacterRow>("select * from {access.characters(font_id)} order by name")
  font = expansion.expand(Map.of(rows, row => (copy row.name, copy row.design.value))) catch _ {
    fail error.other("the stored designs of font {font_id} don't make a font")
  }

  StoredFont { revision, font }
}
