// Maintainers accept or reject proposals.
import json { Json }
import server/db { Tx }
import server/http
import server/verbs { Verbs }
import ./access { Login, Maintainer }
import ./proposals { Status, Summary }
import ./revisions { Revision }
import ./routes
import ./stored { Prepared }
import ./turns

pub fn add_routes(edit router: http.Router<Login>) {
  router.with(routes.font_options, group => {
    group.change_after("POST /proposals/:id/accept", check_acceptance, accept)
  })

  router.change("POST /proposals/:id/reject", reject)
}

// The font's revision and the proposal's version, as a review gave them.
data Reviewed is Json { revision: Int, version: Int = 0 }

fn Reviewed.check_current(self, revision: Int, version: Int) {
  revisions.check_revision(revision, @revision)
  revisions.check_version(version, @version)
}

data Acceptance { id: Int, reviewed: Reviewed, prepared: Prepared }

fn check_acceptance(
  maintainer: Maintainer,
  take _key: http.CallKey,
  id: Int,
  reviewed: Reviewed,
) -> Acceptance {
  turns.read_next(tx => judge_acceptance(maintainer, edit tx, id, reviewed))
}

fn judge_acceptance(
  maintainer: Maintainer,
  edit tx: Tx,
  id: Int,
  reviewed: Reviewed,
) -> Acceptance {
  // It applies this proposal's edits to its own font, and both are as they were reviewed.
  claim before stored.prepare(_, base, edits) {
    last proposals.find_open(id: id) returned proposal
      and identical(edits, proposal.edits.value[..])
      and base.id == proposal.summary.font_id
      and base.revision == reviewed.revision
      and proposal.summary.version == reviewed.version
  }

  claim if succeeds {
    last stored.prepare returned prepared
      and identical(result, Acceptance { id, reviewed, prepared })
  }

  proposal = proposals.find_open(edit tx, access.all_proposals(maintainer).read_only(), id)
  current = stored.load(edit tx, proposal.summary.font_id)
  reviewed.check_current(current.revision, proposal.summary.version)
  Acceptance { id, reviewed, prepared: stored.prepare(edit tx, current, proposal.edits.value) }
}

fn accept(maintainer: Maintainer, edit tx: Tx, judged: Acceptance) -> Revision {
  // It saves that once, and only if neither the font nor the proposal has changed meanwhile.
  claim stored.change.calls.size <= 1
  claim if succeeds { stored.change returned _ }
  claim before stored.change(_, font, saved) {
    identical(saved, judged.prepared)
      and last close(id: judged.id, status: :accepted) returned closed
      and closed.version == judged.reviewed.version
      and font.revision == judged.reviewed.revision
  }

  locked = access.lock_font(edit tx, maintainer, judged.prepared.font_id)
  closed = close(edit tx, maintainer, judged.id, :accepted)
  judged.reviewed.check_current(locked.revision, closed.version)
  Revision { revision: stored.change(edit tx, locked, judged.prepared) }
}

// The revision is ignored. It's allowed so that accepting's body does for rejecting too.
data Rejection { version: Int? = none, revision: json.RawJson? = none }
Rejection is Json { null_is_none = false }

fn reject(
  maintainer: Maintainer,
  edit tx: Tx,
  id: Int,
  sent: http.Body,
  body: http.Later<Rejection>,
) {
  closed = close(edit tx, maintainer, id, :rejected)
  if not sent.bytes.is_empty() and body.read().version is some(seen) {
    revisions.check_version(closed.version, seen)
  }
}

// If the request fails later, this is rolled back, and the proposal stays open.
fn close(edit tx: Tx, maintainer: Maintainer, id: Int, status: Status) -> Summary {
  all = access.all_proposals(maintainer)
  summary = proposals.lock_open(edit tx, all, id)
  tx.must_change("update {all} set status = {status} where id = {id}")
  summary
}
