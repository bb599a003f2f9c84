// Fonts, and their characters, samples and documents. Anyone who is signed in may read these, and
// only maintainers may change them. A function that takes a LockedFont reaches only that font's
// rows.
part of access

pub type Fonts {}
pub data FontRow is Json, Row { id: Id<Fonts>, name: Text, revision: Int }

Fonts is tables.Unowned {
  name = "font"
  Public = FontRow
}

pub Fonts is row_ids.Table {
  Key = Int
  fn column() -> row_ids.Column { Fonts.whole().ids_in("id") }
}

pub fn fonts() -> sql.Rows<FontRow> { Fonts.readable() }

pub fn fonts_to_change(maintainer: Maintainer) -> sql.Writable<Fonts, sql.Everyone> {
  Fonts.whole().for_staff(maintainer.staff)
}

pub fn font_to_change(font: LockedFont) -> sql.Writable<Fonts, sql.Everyone> {
  Fonts.whole().for_staff(font.staff).where("id = {font.id}")
}

pub type Characters {}

pub data CharacterRow is Row {
  font_id: Int,
  name: Name,
  design: json.AsText<Design>,
  is_frozen: Bool = false,
}

Characters is tables.Unowned {
  name = "font_character"
  Public = CharacterRow
}

pub fn characters(font_id: Int) -> sql.Rows<CharacterRow> {
  Characters.readable().where("font_id = {font_id}")
}

pub fn characters_to_change(font: LockedFont) -> sql.Writable<Characters, sql.Everyone> {
  Characters.whole().for_staff(font.staff).restrict_to("font_id = {font.id}")
}

pub type Samples {}
pub data SampleRow is Row { id: Int, font_id: Int, text: Text }

Samples is tables.Unowned {
  name = "sample"
  Public = SampleRow
}

pub fn samples(font_id: Int) -> sql.Rows<SampleRow> {
  Samples.readable().where("font_id = {font_id}")
}

pub fn samples_to_change(font: LockedFont) -> sql.Writable<Samples, sql.Everyone> {
  Samples.whole().for_staff(font.staff).restrict_to("font_id = {font.id}")
}

pub type Documents {}

Documents is tables.Unowned {
  name = "document"
  Public = Document
}

pub fn documents(font_id: Int) -> sql.Rows<Document> {
  Documents.readable().where("font_id = {font_id}")
}

pub fn documents_to_change(font: LockedFont) -> sql.Writable<Documents, sql.Everyone> {
  Documents.whole().for_staff(font.staff).restrict_to("font_id = {font.id}")
}
