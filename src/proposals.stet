// Anyone who is signed in can propose edits to a font. They change nothing until they're accepted.
//
// Proposing and amending have two steps each. The first waits for a turn and checks the edits on a
// snapshot, and the second saves them under a lock.
import error
import format
import json { Json }
import sql { Row }
import server/db { Page, Tx }
import server/http { Created, MaybeStaff }
import server/row
import server/row_ids { Id }
import server/verbs { Verbs }
import ./access { Author, Login }
import ./core/editing { Edit }
import ./routes { Added, Paging }
import ./stored
import ./turns

const max_open_per_author = 100

pub fn add_routes(edit router: http.Router<Login>) {
  router.with(http.Options { ..routes.font_options, max_body: 2 << 20 }, group => {
    group.change_after("POST /fonts/:font_id/proposals", check_proposal_in_turn, propose_under_lock)
    group.change_after("PUT /proposals/:id", check_amendment_in_turn, amend_under_lock)
  })

  router.query("GET /fonts/:font_id/proposals", list_proposals)
  router.with(routes.font_options, group => group.read("GET /proposals/:id", show_proposal))
  router.change("DELETE /proposals/:id", withdraw)
}

pub type Status = open | accepted | rejected
pub Status is Json
pub Status is Row

pub data Summary is Json, Row {
  id: Id<access.Proposals>,
  font_id: Int,
  author_id: Int,
  title: Text,
  status: Status,
  version: Int,  // How many times it has been amended.
  created_at: Moment,
}

pub data Proposal is Row { summary: Summary, edits: json.AsText<List<Edit>> }

// A proposal is read as a Summary if its edits aren't needed, since they may be large.
pub trait ProposalRow: Row { check_open(self) fails error.Error }

pub Summary is ProposalRow {
  fn check_open(self) {
    if @status != :open {
      fail error.conflict("It has already been {@status}.", code: "not_open")
    }
  }
}

pub Proposal is ProposalRow {
  fn check_open(self) { @summary.check_open() }
}

pub fn find_open<R: ProposalRow + Owned>(
  edit tx: Tx,
  among: sql.Rows<access.Proposals>,
  id: Int,
) -> R {
  proposal = error.found(tx.find<R>(among, id))
  proposal.check_open()
  proposal
}

// Nobody else can amend, withdraw or decide it before this transaction ends.
pub fn lock_open<O: sql.Ownership>(
  edit tx: Tx,
  among: sql.Writable<access.Proposals, O>,
  id: Int,
) -> Summary {
  summary = error.found(tx.find_for_update<Summary>(among, id))
  summary.check_open()
  summary
}

type Title = Text where 1 <= it.char_count() <= 200
type Edits = List<Edit> where not it.is_empty(), "can't be empty"
data NewProposal is Json { title: Title, edits: Edits }

data Checked { font_id: Int, title: Title, edits: List<Edit> }

// The font may change before the proposal is saved, as it may afterward. Accepting checks again.
// The edits take several times the body's memory, so they aren't read until it has a turn.
fn check_edits_on_snapshot(edit tx: Tx, font_id: Int, body: http.Later<NewProposal>) -> Checked {
  new = body.read()
  _ = stored.load(edit tx, font_id).preview(new.edits)
  Checked { font_id, title: new.title, edits: new.edits }
}

fn check_proposal_in_turn(
  _: Author,
  take _key: http.CallKey,
  font_id: Int,
  body: http.Later<NewProposal>,
) -> Checked {
  turns.read(tx => check_edits_on_snapshot(edit tx, font_id, body))
}

fn propose_under_lock(author: Author, edit tx: Tx, new: Checked) -> Created<Added> {
  author.lock(edit tx)
  own = access.own_proposals(author)
  open = row.required(tx.one<Int>("select count(*) from {own} where status = 'open'"))
  if open >= max_open_per_author {
    fail error.conflict("You already have {open} open proposals.", code: "too_many_proposals")
  }

  edits = json.AsText<List<Edit>>(new.edits)
  Created(row.required(tx.execute_one<Added>("""
    insert into {own} (font_id, title, edits) values ({new.font_id}, {new.title}, {edits})
    returning id
    """)))
}

data Filter is http.Query { status: Status? = none }

fn list_proposals(
  user: MaybeStaff<Login>,
  edit tx: Tx,
  font_id: Int,
  filter: Filter,
  paging: Paging,
) -> Page<Summary> {
  font = stored.find(edit tx, font_id)
  var rows = access.visible_proposals(user).where("font_id = {font.id}")
  if filter.status is some(status) { rows = rows.where("status = {status}") }
  tx.page<Summary>(rows, "id", paging.page())
}

data ProposalView is Json { summary: format.Flat<Summary>, edits: List<Edit> }
ProposalView is row_ids.Searchable { skip edits }  // They're part of the summary's row.

fn Proposal.view(take self) -> ProposalView {
  ProposalView { summary: format.Flat(@summary), edits: @edits.value }
}

fn show_proposal(user: MaybeStaff<Login>, id: Int) -> ProposalView {
  turns.read(tx => error.found(tx.find<Proposal>(access.visible_proposals(user), id))).view()
}

data Amendment { id: Int, new: Checked }

fn check_amendment_in_turn(
  author: Author,
  take _key: http.CallKey,
  id: Int,
  body: http.Later<NewProposal>,
) -> Amendment {
  turns.read(tx => check_amendment_on_snapshot(author, edit tx, id, body))
}

fn check_amendment_on_snapshot(
  author: Author,
  edit tx: Tx,
  id: Int,
  body: http.Later<NewProposal>,
) -> Amendment {
  // It passes on only edits that the proposal's own font would take.
  claim if succeeds {
    result.id == id
      and last find_open<Summary>(id: id) returned summary
      and last stored.load(_, font_id) returned current
      and font_id == summary.font_id
      and current.preview(result.new.edits) returns _
  }

  summary = find_open<Summary>(edit tx, access.own_proposals(author).read_only(), id)
  Amendment { id, new: check_edits_on_snapshot(edit tx, summary.font_id, body) }
}

fn amend_under_lock(author: Author, edit tx: Tx, amendment: Amendment) -> ProposalView {
  claim before db.Tx.execute_one<Proposal> {
    last lock_open(id: amendment.id) returned summary and summary.status == :open
  }

  Amendment { id, new } = amendment

  // It may have been decided or withdrawn while the new edits were being checked.
  own = access.own_proposals(author)
  _ = lock_open(edit tx, own, id)

  edits = json.AsText<List<Edit>>(new.edits)
  amended = tx.execute_one<Proposal>("""
    update {own} set title = {new.title}, edits = {edits}, version = version + 1
    where id = {id} returning *
    """)
  row.required(amended).view()
}

// A proposal that has been decided stays, as a record of the decision.
fn withdraw(author: Author, edit tx: Tx, id: Int) {
  own = access.own_proposals(author)
  _ = lock_open(edit tx, own, id)
  tx.must_change("delete from {own} where id = {id}")
}
