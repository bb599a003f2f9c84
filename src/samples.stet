// A sample is a short text that's measured whole, and never broken into lines. A review lists those
// whose lengths would change.
import error
import json { Json }
import server/db { Page, Tx }
import server/http { Created, SignedIn }
import server/row
import server/verbs { Verbs }
import ./access { Login, Maintainer, SampleRow }
import ./revisions
import ./routes { Paging }
import ./stored
import ./turns

const max_per_font = 2_000

pub fn add_routes(edit router: http.Router<Login>) {
  router.with(routes.font_options, group => {
    group.change("POST /fonts/:font_id/samples", add_sample)
    group.read("GET /fonts/:font_id/samples", list_samples)
  })

  router.change("DELETE /fonts/:font_id/samples/:id", remove_sample)
}

type SampleText = Text where 1 <= it.char_count() <= 500
data NewSample is Json { text: SampleText }
data AddedSample is Json { id: Int, length: Int }

fn add_sample(
  maintainer: Maintainer,
  edit tx: Tx,
  font_id: Int,
  new: NewSample,
) -> Created<AddedSample> {
  locked = access.lock_font(edit tx, maintainer, font_id)
  font = stored.load_widths(edit tx, locked)
  letters = new.text.char_list()
  if letters.find_where(letter => font.width_of(letter) is none) is some(index) {
    fail error.conflict("The font lacks character {index + 1} of the line.", code: "not_in_font")
  }

  count = row.required(tx.one<Int>("select count(*) from {access.samples(font_id)}"))
  if count >= max_per_font {
    fail error.conflict("The font already has {count} samples.", code: "too_many_samples")
  }

  id = row.required(tx.execute_one<Int>("""
    insert into {access.samples_to_change(locked)} (font_id, text)
    values ({font_id}, {new.text}) returning id
    """))
  _ = revisions.raise(edit tx, locked)
  Created(AddedSample {
    id,
    length: font.length_of(letters) else panic("the font has every letter"),
  })
}

// The length is none once a character of the sample has been removed from the font.
data SampleView { id: Int, text: Text, length: Int? }
SampleView is Json { writes_null = true }

fn list_samples(_: SignedIn<Login>, font_id: Int, paging: Paging) -> Page<SampleView> {
  turns.read(tx => {
    font = stored.load(edit tx, font_id).font
    page = tx.page<SampleRow>(access.samples(font_id), "id", paging.page())
    items = page.items.map(sample => SampleView {
      id: sample.id,
      text: sample.text,
      length: font.length_of(sample.text.char_list()),
    })

    Page { items, next: page.next }
  })
}

fn remove_sample(maintainer: Maintainer, edit tx: Tx, font_id: Int, id: Int) {
  locked = access.lock_font(edit tx, maintainer, font_id)
  tx.must_change("delete from {access.samples_to_change(locked)} where id = {id}")
  _ = revisions.raise(edit tx, locked)
}
