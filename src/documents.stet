// Documents are the old texts whose line breaks matter. A review lists those that would reflow.
import error
import format
import json { Json }
import sql { Row }
import server/db { Page, Tx }
import server/http { Created, SignedIn }
import server/row
import server/verbs { Verbs }
import ./access { Login, Maintainer }
import ./core/expansion { Font }
import ./core/typesetting { Document, Line, Measure }
import ./revisions { Revision }
import ./routes { Added, Paging }
import ./stored
import ./turns

const max_per_font = 100

pub fn add_routes(edit router: http.Router<Login>) {
  // This is enough for the largest document, even if every code point is escaped.
  router.with(http.Options { ..routes.font_options, max_body: 1 << 20 }, group => {
    group.change("POST /fonts/:font_id/documents", add_document)
  })

  router.with(routes.font_options, group => {
    group.read("GET /fonts/:font_id/documents/:document_id", show_document)
    group.change("POST /fonts/:font_id/documents/:document_id/seal", seal)
  })

  router.query("GET /fonts/:font_id/documents", list_documents)
  router.change("DELETE /fonts/:font_id/documents/:document_id", remove_document)
}

// This fails with 404 for another font's document too.
pub fn find(edit tx: Tx, font_id: Int, id: Int) -> Document {
  error.found(tx.find<Document>(access.documents(font_id), id))
}

type Title = Text where 1 <= it.char_count() <= 200

type Paragraph = Text
  where not (it.is_empty() or it.starts_with(" ") or it.ends_with(" ")),
    "can't be empty, or begin or end with a space"

type Paragraphs = List<Paragraph>
  where 1 <= it.size <= 1_000 and it.sum(paragraph => paragraph.char_count()) <= 50_000,
    "must be 1 to 1,000 paragraphs, with at most 50,000 code points in all"

data NewDocument is Json { title: Title, measure: Measure, paragraphs: Paragraphs }

fn add_document(
  maintainer: Maintainer,
  edit tx: Tx,
  font_id: Int,
  new: NewDocument,
) -> Created<Added> {
  locked = access.lock_font(edit tx, maintainer, font_id)
  check_in_font(new.paragraphs, new.measure, stored.load_widths(edit tx, locked))
  count = row.required(tx.one<Int>("select count(*) from {access.documents(font_id)}"))
  if count >= max_per_font {
    fail error.conflict("The font already has {count} documents.", code: "too_many_documents")
  }

  added = row.required(tx.execute_one<Added>("""
    insert into {access.documents_to_change(locked)} (font_id, title, measure, paragraphs)
    values ({font_id}, {new.title}, {new.measure}, {new.paragraphs}::text[]) returning id
    """))
  _ = revisions.raise(edit tx, locked)
  Created(added)
}

fn check_in_font(paragraphs: [Text], measure: Measure, font: Font) {
  for position, paragraph in paragraphs {
    if typesetting.set(paragraph, measure, font) is none {
      fail error.conflict(
        "The font lacks a character of the paragraph at position {position}.",
        code: "not_in_font",
      )
    }
  }
}

data Summary is Json, Row { id: Int, title: Text, measure: Measure, is_sealed: Bool }

fn list_documents(_: SignedIn<Login>, edit tx: Tx, font_id: Int, paging: Paging) -> Page<Summary> {
  _ = stored.find(edit tx, font_id)
  tx.page<Summary>(access.documents(font_id), "id", paging.page())
}

// There are no lines while the font lacks a character of the text.
data ParagraphView { text: Text, lines: List<Line>? }
ParagraphView is Json { writes_null = true }

data DocumentView is Json { summary: format.Flat<Summary>, paragraphs: List<ParagraphView> }

fn show_document(_: SignedIn<Login>, font_id: Int, document_id: Int) -> DocumentView {
  turns.read(tx => {
    Document { id, title, measure, is_sealed, paragraphs, .. } = find(edit tx, font_id, document_id)
    font = stored.load(edit tx, font_id).font
    DocumentView {
      summary: format.Flat(Summary { id, title, measure, is_sealed }),
      paragraphs: paragraphs.map(text => {
        ParagraphView { text, lines: typesetting.set(text, measure, font) }
      }),
    }
  })
}

fn remove_document(maintainer: Maintainer, edit tx: Tx, font_id: Int, document_id: Int) {
  locked = access.lock_font(edit tx, maintainer, font_id)
  document = find(edit tx, font_id, document_id)
  if document.is_sealed {
    fail error.conflict("A sealed document has to stay.", code: "sealed_document")
  }

  tx.must_change("delete from {access.documents_to_change(locked)} where id = {document.id}")
  _ = revisions.raise(edit tx, locked)
}

// This can't be undone, so it's refused if the lines may have changed since they were looked at.
fn seal(
  maintainer: Maintainer,
  edit tx: Tx,
  font_id: Int,
  document_id: Int,
  seen: Revision,
) -> Revision {
  locked = access.lock_font(edit tx, maintainer, font_id)
  document = find(edit tx, font_id, document_id)
  revisions.check_revision(locked.revision, seen.revision)
  check_in_font(document.paragraphs, document.measure, stored.load_widths(edit tx, locked))
  tx.must_change(
    "update {access.documents_to_change(locked)} set is_sealed = true where id = {document.id}"
  )
  Revision { revision: revisions.raise(edit tx, locked) }
}
