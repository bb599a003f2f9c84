// A review shows what an open proposal would do to its font as that is now.
import json { Json }
import server/db { Tx }
import server/http { MaybeStaff }
import server/verbs { Verbs }
import ./access { SampleRow }
import ./core/designs { Name }
import ./core/impact { CharacterChange, Line, LineChange }
import ./proposals
import ./stored

pub fn add_routes(edit router: http.Router<Text>) {
  router.with(stored.route_options, group => group.query("GET /proposals/:id/review", review))
}

// Only `details` comes in pages, so a problem can't hide on a page that nobody opens.
data Review {
  revision: Int,
  changed: List<Name>,
  with_moves: List<Name>,
  with_new_collisions: List<Name>,
  with_missing_anchors: List<Name>,
  samples: List<LineChange>,
  details: List<CharacterChange>,
  next: Name?,
}

Review is Json { writes_null = true }

type PageSize = Int where 1 <= it <= 100
data Paging is http.Query { after: Text = "", limit: PageSize = 100 }

fn review(user: MaybeStaff<Text>, edit tx: Tx, id: Int, paging: Paging) -> Review {
  proposal = proposals.find_open(edit tx, access.visible_proposals(user), id)
  current = stored.load(edit tx, proposal.summary.font_id)
  samples = tx.all<SampleRow>("select * from {access.samples(current.id)} order by id")
  lines = samples.map(sample => Line { id: sample.id, text: sample.text })

  before = current.font
  after = current.preview(proposal.edits.value)
  changed = impact.changed_characters(before, after)
  remaining = changed.filter(name => name > paging.after)
  page = remaining.first_items(paging.limit)
  Review {
    revision: current.revision,
    with_moves: changed.filter(name => not impact.moves(name, before, after).is_empty()),
    with_new_collisions: changed.filter(
      name => not impact.new_collisions(name, before, after).is_empty()
    ),
    with_missing_anchors: changed.filter(
      name => not impact.missing_anchors(name, after).is_empty()
    ),
    samples: impact.changed_lines(lines, before, after),
    details: page.map(name => impact.change_to(name, before, after)),
    next: if page.size < remaining.size { page.last() } else { none },
    changed,
  }
}
