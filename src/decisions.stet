// Maintainers accept or reject proposals.
//
// Accepting has two steps, since working out a large font takes seconds. The first plans the change
// on a snapshot, and locks nothing. The second locks the font and the proposal, and saves that plan
// if neither has changed.
import json { Json }
import server/db { Tx }
import server/http
import server/verbs { Verbs }
import ./access { Login, Maintainer }
import ./proposals { Proposal, Status, Summary }
import ./revisions { Revision }
import ./routes
import ./stored { Plan }
import ./turns

pub fn add_routes(edit router: http.Router<Login>) {
  router.with(routes.font_options, group => {
    group.change_after(
      "POST /proposals/:id/accept",
      plan_acceptance_out_of_turn,
      accept_under_locks,
    )
  })

  router.change("POST /proposals/:id/reject", reject)
}

// The font's revision and the proposal's version, as a review gave them.
data Reviewed is Json { revision: Int, version: Int = 0 }

fn Reviewed.check_current(self, revision: Int, version: Int) {
  revisions.check_revision(revision, @revision)
  revisions.check_version(version, @version)
}

data Acceptance { id: Int, reviewed: Reviewed, plan: Plan }

fn plan_acceptance_out_of_turn(
  maintainer: Maintainer,
  take _key: http.CallKey,
  id: Int,
  reviewed: Reviewed,
) -> Acceptance {
  turns.read_out_of_turn(tx => plan_acceptance_on_snapshot(maintainer, edit tx, id, reviewed))
}

fn plan_acceptance_on_snapshot(
  maintainer: Maintainer,
  edit tx: Tx,
  id: Int,
  reviewed: Reviewed,
) -> Acceptance {
  // It applies this proposal's edits to its own font, and both are as they were reviewed.
  claim before stored.plan_on_snapshot(_, base, edits) {
    last proposals.find_open<Proposal>(id: id) returned proposal
      and identical(edits, proposal.edits.value[..])
      and base.id == proposal.summary.font_id
      and base.revision == reviewed.revision
      and proposal.summary.version == reviewed.version
  }

  claim if succeeds {
    last stored.plan_on_snapshot returned plan
      and identical(result, Acceptance { id, reviewed, plan })
  }

  proposal =
    proposals.find_open<Proposal>(edit tx, access.all_proposals(maintainer).read_only(), id)
  current = stored.load(edit tx, proposal.summary.font_id)
  reviewed.check_current(current.revision, proposal.summary.version)
  Acceptance { id, reviewed, plan: stored.plan_on_snapshot(edit tx, current, proposal.edits.value) }
}

fn accept_under_locks(maintainer: Maintainer, edit tx: Tx, acceptance: Acceptance) -> Revision {
  // It saves that once, and only if neither the font nor the proposal has changed meanwhile.
  claim stored.save_under_lock.calls.size <= 1
  claim if succeeds { stored.save_under_lock returned _ }
  claim before stored.save_under_lock(_, font, saved) {
    identical(saved, acceptance.plan)
      and last close(id: acceptance.id, status: :accepted) returned closed
      and closed.version == acceptance.reviewed.version
      and font.revision == acceptance.reviewed.revision
  }

  locked = access.lock_font(edit tx, maintainer, acceptance.plan.font_id)
  closed = close(edit tx, maintainer, acceptance.id, :accepted)
  acceptance.reviewed.check_current(locked.revision, closed.version)
  Revision { revision: stored.save_under_lock(edit tx, locked, acceptance.plan) }
}

// The revision is ignored. It's allowed so that accepting's body does for rejecting too.
data Rejection { version: Int? = none, revision: json.RawJson? = none }
Rejection is Json { null_is_none = false }

// This takes the body twice. It may be empty, which isn't JSON, so `raw` says whether there is one.
// `body` is only parsed after `close`, so that 404 and `not_open` come before a 400.
fn reject(
  maintainer: Maintainer,
  edit tx: Tx,
  id: Int,
  raw: http.Body,
  body: http.Later<Rejection>,
) {
  closed = close(edit tx, maintainer, id, :rejected)
  if not raw.bytes.is_empty() and body.read().version is some(seen) {
    revisions.check_version(closed.version, seen)
  }
}

// If the request fails later, this is rolled back, and the proposal stays open.
fn close(edit tx: Tx, maintainer: Maintainer, id: Int, status: Status) -> Summary {
  all = access.all_proposals(maintainer)
  summary = proposals.lock_open(edit tx, all, id)
  tx.must_change("update {all} set status = {status} where id = {id}")
  summary
}
