// Maintainers accept or reject proposals.
import error
import json { Json }
import server/db { Tx }
import server/http
import server/verbs { Verbs }
import ./access { Login, Maintainer }
import ./proposals { Proposal, Status }
import ./stored { Revision }

pub fn add_routes(edit router: http.Router<Login>) {
  router.with(stored.route_options, group => group.change("POST /proposals/:id/accept", accept))
  router.change("POST /proposals/:id/reject", reject)
}

// The font's revision and the proposal's version, as a review gave them.
data Reviewed is Json { revision: Int, version: Int = 0 }

fn accept(maintainer: Maintainer, edit tx: Tx, id: Int, reviewed: Reviewed) -> Revision {
  // It applies this proposal's edits once, to its own font, and both are as they were reviewed.
  claim stored.change.calls.size <= 1
  claim if succeeds { stored.change returned _ }
  claim before stored.change(_, _, base, edits) {
    last close(id: id, status: :accepted) returned closed
      and identical(edits, closed.edits.value[..])
      and base.id == closed.summary.font_id
      and base.revision == reviewed.revision
      and closed.summary.version == reviewed.version
  }

  proposal = close(edit tx, maintainer, id, :accepted)
  current = stored.load(edit tx, proposal.summary.font_id)
  stored.check_revision(current.revision, reviewed.revision)
  check_version(proposal.summary.version, reviewed.version)
  Revision { revision: stored.change(edit tx, maintainer, current, proposal.edits.value) }
}

// An amendment leaves the font's revision alone, so that can't tell that a review is out of date.
fn check_version(current: Int, seen: Int) {
  if current != seen {
    fail error.conflict(
      "The proposal is at version {current}, so review it again, and name that version.",
      code: "stale_version",
    )
  }
}

fn reject(maintainer: Maintainer, edit tx: Tx, id: Int) {
  _ = close(edit tx, maintainer, id, :rejected)
}

// If the request fails later, this is rolled back, and the proposal stays open.
fn close(edit tx: Tx, maintainer: Maintainer, id: Int, status: Status) -> Proposal {
  all = access.all_proposals(maintainer)
  proposal = proposals.find_open(edit tx, all.read_only(), id)
  tx.must_change("update {all} set status = {status} where id = {id}")
  proposal
}
