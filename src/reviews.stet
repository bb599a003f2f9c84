// A review shows what an open proposal would do to its font as that is now.
import json { Json }
import server/db { Tx }
import server/http { MaybeStaff }
import server/verbs { Verbs }
import ./access { Login, SampleRow }
import ./core/designs { Name }
import ./core/expansion { Font }
import ./core/impact { CharacterChange, Sample, SampleChange }
import ./core/reflow { DocumentChange, ParagraphChange }
import ./core/rules
import ./core/typesetting { Document }
import ./documents
import ./proposals { Proposal }
import ./routes
import ./stored
import ./turns

pub fn add_routes(edit router: http.Router<Login>) {
  router.with(routes.font_options, group => {
    group.read("GET /proposals/:id/review", show_review)
    group.read("GET /proposals/:id/review/documents/:document_id", show_document_review)
  })
}

// Only `details` comes in pages, so a problem can't hide on a page that nobody opens.
data Review {
  revision: Int,
  version: Int,
  changed: List<Name>,
  with_moves: List<Name>,
  with_new_collisions: List<Name>,
  with_missing_anchors: List<Name>,
  samples: List<SampleChange>,
  documents: List<DocumentChange>,
  details: List<CharacterChange>,
  next: Name?,
}

Review is Json { writes_null = true }

type PageSize = Int where 1 <= it <= 100
data WantedDetails is http.Query { after: Text = "", limit: PageSize = 100 }

fn show_review(user: MaybeStaff<Login>, id: Int, wanted: WantedDetails) -> Review {
  turns.read(tx => review(user, edit tx, id, wanted))
}

fn review(user: MaybeStaff<Login>, edit tx: Tx, id: Int, wanted: WantedDetails) -> Review {
  // The reply compares the proposal's font with what all of its edits would leave, on every sample
  // and document that the database returned.
  claim if succeeds {
    last proposals.find_open<Proposal>(_, _, asked) returned proposal
      and asked == id
      and last stored.load(_, font_id) returned current
      and font_id == proposal.summary.font_id
      and last db.Tx.all<SampleRow> returned sample_rows
      and last db.Tx.all<Document> returned document_rows
      and current.preview(proposal.edits.value) returns after
      and identical(
        result,
        compare(
          Context {
            revision: current.revision,
            version: proposal.summary.version,
            samples: sample_rows.map(row => Sample { id: row.id, text: row.text }),
            documents: document_rows,
          },
          current.font,
          after,
          wanted,
        ),
      )
  }

  proposal = proposals.find_open<Proposal>(edit tx, access.visible_proposals(user), id)
  current = stored.load(edit tx, proposal.summary.font_id)
  sample_rows = tx.all<SampleRow>("select * from {access.samples(current.id)} order by id")
  context = Context {
    revision: current.revision,
    version: proposal.summary.version,
    samples: sample_rows.map(row => Sample { id: row.id, text: row.text }),
    documents: tx.all<Document>("select * from {access.documents(current.id)} order by id"),
  }

  compare(context, current.font, current.preview(proposal.edits.value), wanted)
}

// What a review reads from its snapshot, besides the characters and the edits.
data Context { revision: Int, version: Int, samples: List<Sample>, documents: List<Document> }

fn compare(context: Context, before: Font, after: Font, wanted: WantedDetails) -> Review {
  claim result.revision == context.revision and result.version == context.version
  claim every name: Name {
    result.changed.has(name) == rules.is_changed(name, before, after)
  }

  claim every name: Name {
    result.with_moves.has(name) == rules.has_move(name, before, after)
  }

  claim every name: Name {
    result.with_new_collisions.has(name) == rules.has_new_collision(name, before, after)
  }

  claim every name: Name {
    result.with_missing_anchors.has(name) == rules.has_missing_anchor(name, after)
  }

  claim result.samples == impact.changed_samples(context.samples, before, after)
  claim result.documents == reflow.changed_documents(context.documents, before, after)
  claim every detail in result.details {
    identical(detail, impact.change_to(detail.name, before, after))
  }

  // Following `next` reaches the details of every changed character.
  claim if result.next is some(last) { last > wanted.after }
  claim every name in result.changed {
    name <= wanted.after
      or result.details.any(detail => detail.name == name)
      or (result.next is some(last) and name > last)
  }

  changed = impact.changed_characters(before, after)
  (page, next) = wanted.cut(changed)
  Review {
    revision: context.revision,
    version: context.version,
    with_moves: changed.filter(name => not impact.moved_outlines(name, before, after).is_empty()),
    with_new_collisions: changed.filter(
      name => not impact.new_collisions(name, before, after).is_empty()
    ),
    with_missing_anchors: after.designs.keys()
      .filter(name => not impact.missing_anchors(name, after).is_empty())
      .sorted(),
    samples: impact.changed_samples(context.samples, before, after),
    documents: reflow.changed_documents(context.documents, before, after),
    details: page.map(name => impact.change_to(name, before, after)),
    next,
    changed,
  }
}

// Returns this page of the names, and the `after` that asks for the next page, if there is one.
fn WantedDetails.cut(self, names: [Name]) -> (List<Name>, Name?) {
  proved require names.is_sorted()

  claim if result.1 is some(last) { last > @after }
  claim every name in names {
    name <= @after or result.0.has(name) or (result.1 is some(last) and name > last)
  }

  remaining = names.filter(name => name > @after)
  prove remaining.is_sorted()
  if remaining.size <= @limit { return (remaining, none) }
  (copy remaining[..@limit], remaining[@limit - 1])
}

data DocumentReview is Json { revision: Int, version: Int, paragraphs: List<ParagraphChange> }

fn show_document_review(user: MaybeStaff<Login>, id: Int, document_id: Int) -> DocumentReview {
  turns.read(tx => review_document(user, edit tx, id, document_id))
}

fn review_document(
  user: MaybeStaff<Login>,
  edit tx: Tx,
  id: Int,
  document_id: Int,
) -> DocumentReview {
  claim if succeeds {
    last proposals.find_open<Proposal>(_, _, asked) returned proposal
      and asked == id
      and last documents.find(_, owner, wanted) returned document
      and owner == proposal.summary.font_id
      and wanted == document_id
      and last stored.load(_, font_id) returned current
      and font_id == proposal.summary.font_id
      and current.preview(proposal.edits.value) returns after
      and result.revision == current.revision
      and result.version == proposal.summary.version
      and result.paragraphs == reflow.changed_paragraphs(document, current.font, after)
  }

  proposal = proposals.find_open<Proposal>(edit tx, access.visible_proposals(user), id)
  document = documents.find(edit tx, proposal.summary.font_id, document_id)
  current = stored.load(edit tx, proposal.summary.font_id)
  after = current.preview(proposal.edits.value)
  DocumentReview {
    revision: current.revision,
    version: proposal.summary.version,
    paragraphs: reflow.changed_paragraphs(document, current.font, after),
  }
}
