// Who is calling, and which rows they may reach. A statement takes each table from one of these
// functions, and the library adds the owner's condition, so a handler can't forget it.

import codec
import error
import json { Json }
import keys
import sql { Row }
import server/auth
import server/db { Tx }
import server/http { MaybeStaff, SignedIn, Staff }
import server/row_ids { Id }
import server/tables
import server/verbs
import ./core/designs { Design, Name }
import ./core/typesetting { Document }

// ## Callers
// A handler that reads takes one of the library's callers. One that writes takes an Author or a
// Maintainer, since only those can get a table to change.

// In order of rank, since the library knows a role by its number.
pub type Role = contributor | maintainer
pub Role is Json
pub Role is Row

// The first migration adds this account, which is a maintainer's. Only ADMIN_TOKEN signs it in.
pub const admin_id = 1

// An account, and the stored token that it signed in with. ADMIN_TOKEN isn't stored.
pub type Login { account_id: Int, token_hash: [u8; 32]? }

fn Login.account(self) -> Text { "{@account_id}" }

// Limits go by the token, or whoever held an account's last one could keep its requests from being
// served, by never finishing their own. This name may be logged.
fn Login.tenant(self) -> Text {
  hash = @token_hash else return @account()
  "{@account_id}-{codec.hex(hash[..4])}"
}

data TokenOwner is Row { id: Int, role: Role }

// The admin's token is a setting. Every other is stored, as its hash.
pub fn sign_in(request: http.SignInRequest, admin_token: keys.Key) -> auth.SignIn<Login> {
  proof = auth.verify_key("ADMIN_TOKEN", request.bearer(), admin_token) catch e {
    return auth.key_unavailable(e)
  }

  if proof is not none {
    admin = Login { account_id: admin_id, token_hash: none }
    return auth.by_proof_lookup_with_id(
      proof,
      _ => :found(admin, Int(Role.maintainer)),
      login => login.account(),
    )
  }

  auth
    .by_hash_with_id(request.bearer(), hash => find_login(hash), login => login.account())
    .limit_by_tenant(login => login.tenant())
}

fn find_login(hash: [u8; 32]) -> auth.LookupResult<Login> {
  owner = Accounts.whole().find_by_token<TokenOwner>("token_hash", hash) else return :unknown
  if owner.id == admin_id { return :unknown }  // An older build may have stored one for it.
  :found(Login { account_id: owner.id, token_hash: hash }, Int(owner.role))
}

// A request signs in before its body arrives, and the token may be replaced in between. So a write
// looks again in its transaction, which then counts as coming before any replacement.
fn confirm_token(edit tx: Tx, caller: SignedIn<Login>) {
  hash = caller.id.token_hash else return
  own = Accounts.readable(caller.owner())
  if tx.one<Int>("select id from {own} where token_hash = {hash}") is none {
    fail error.new(401, code: "token_replaced")
  }
}

// Until this transaction ends, the caller's token can't be replaced, and their other writes that
// take this lock have to wait. `admit` can't take it, since that may run in a snapshot.
fn lock_account(edit tx: Tx, caller: SignedIn<Login>) {
  _ = tx.find_for_update<AccountRow>(Accounts.writable(caller.owner()), caller.id.account_id)
  confirm_token(edit tx, caller)
}

// Anyone whose token is still good in this transaction.
pub check Author { caller: SignedIn<Login> }

pub Author is verbs.Caller<Login> {
  checks = ["token"]
  fn admit(take by: SignedIn<Login>, _given: (), edit tx: Tx) -> Author {
    confirm_token(edit tx, by)
    Author { caller: by }
  }
}

pub fn Author.lock(self, edit tx: Tx) { lock_account(edit tx, @caller) }

// A maintainer whose token is still good in this transaction.
pub check Maintainer { staff: Staff<Login> }

pub Maintainer is verbs.Caller<Login> {
  checks = ["token"]
  fn admit(take by: Staff<Login>, _given: (), edit tx: Tx) -> Maintainer {
    confirm_token(edit tx, http.caller_of_staff(by))
    Maintainer { staff: by }
  }
}

pub fn Maintainer.account_id(self) -> Int { @staff.id.account_id }

// With a second maintainer's account, someone could go on after the admin had locked them out.
fn Maintainer.check_manages(self, role: Role) {
  if role != :contributor and @account_id() != admin_id {
    fail error.forbidden("Only the admin manages other maintainers' accounts.", code: "admin_only")
  }
}

// ## Tables
// Each has a line that says whose its rows are. Anyone who is signed in may read an unowned table,
// and only maintainers may change it.

pub type Accounts {}

Accounts is tables.OfMember {
  name = "account"
  member_column = "id"
}

pub data AccountRow is Json, Row { id: Int, name: Text, role: Role }

pub fn accounts(staff: Staff<Login>) -> sql.Rows<AccountRow> {
  "select id, name, role from {Accounts.whole().for_staff(staff)}"
}

pub fn accounts_to_add(maintainer: Maintainer, role: Role) -> sql.Writable<Accounts, sql.Everyone> {
  claim succeeds == (role == :contributor or maintainer.account_id() == admin_id)

  maintainer.check_manages(role)
  Accounts.whole().for_staff(maintainer.staff).restrict_to("role = {role}")
}

// Any maintainer may change their own account. This fails with 404 if there's no such account.
pub fn account_to_change(
  edit tx: Tx,
  maintainer: Maintainer,
  id: Int,
) -> sql.Writable<Accounts, sql.Everyone> {
  claim if succeeds and maintainer.account_id() != admin_id and maintainer.account_id() != id {
    db.Tx.one<Role> returned some(:contributor)
  }

  // A token that was issued just as its issuer was locked out could otherwise outlast that.
  lock_account(edit tx, http.caller_of_staff(maintainer.staff))

  account = Accounts.whole().for_staff(maintainer.staff).restrict_to("id = {id}")
  if id != maintainer.account_id() {
    maintainer.check_manages(error.found(tx.one<Role>("select role from {account}")))
  }

  account
}

// The contributors whose tokens this account issued.
pub fn contributors_with_tokens_from(
  maintainer: Maintainer,
  issuer_id: Int,
) -> sql.Writable<Accounts, sql.Everyone> {
  Accounts.whole()
    .for_staff(maintainer.staff)
    .where("role = 'contributor' and token_issuer_id = {issuer_id}")
}

pub type Fonts {}
pub data FontRow is Json, Row { id: Id<Fonts>, name: Text, revision: Int }

Fonts is tables.Unowned {
  name = "font"
  Public = FontRow
}

pub Fonts is row_ids.Table {
  Key = Int
  fn column() -> row_ids.Column { Fonts.whole().ids_in("id") }
}

pub fn fonts() -> sql.Rows<FontRow> { Fonts.readable() }

pub fn fonts_to_change(maintainer: Maintainer) -> sql.Writable<Fonts, sql.Everyone> {
  Fonts.whole().for_staff(maintainer.staff)
}

// A font that no other transaction can change before this one ends. Changing its characters,
// samples or documents takes one of these, so get it before reading them.
pub check LockedFont { staff: Staff<Login>, pub id: Int, pub revision: Int }

// This fails with 404 if there's no such font.
pub fn lock_font(edit tx: Tx, maintainer: Maintainer, id: Int) -> LockedFont {
  found = error.found(tx.find_for_update<FontRow>(fonts_to_change(maintainer), id))

  // That may have waited seconds for another change.
  confirm_token(edit tx, http.caller_of_staff(maintainer.staff))
  LockedFont { staff: maintainer.staff, id, revision: found.revision }
}

pub fn font_to_change(font: LockedFont) -> sql.Writable<Fonts, sql.Everyone> {
  Fonts.whole().for_staff(font.staff).where("id = {font.id}")
}

pub type Characters {}

pub data CharacterRow is Row {
  font_id: Int,
  name: Name,
  design: json.AsText<Design>,
  is_frozen: Bool = false,
}

Characters is tables.Unowned {
  name = "font_character"
  Public = CharacterRow
}

pub fn characters(font_id: Int) -> sql.Rows<CharacterRow> {
  Characters.readable().where("font_id = {font_id}")
}

pub fn characters_to_change(font: LockedFont) -> sql.Writable<Characters, sql.Everyone> {
  Characters.whole().for_staff(font.staff)
}

pub type Samples {}
pub data SampleRow is Row { id: Int, font_id: Int, text: Text }

Samples is tables.Unowned {
  name = "sample"
  Public = SampleRow
}

pub fn samples(font_id: Int) -> sql.Rows<SampleRow> {
  Samples.readable().where("font_id = {font_id}")
}

pub fn samples_to_change(font: LockedFont) -> sql.Writable<Samples, sql.Everyone> {
  Samples.whole().for_staff(font.staff)
}

pub type Documents {}

Documents is tables.Unowned {
  name = "document"
  Public = Document
}

pub fn documents(font_id: Int) -> sql.Rows<Document> {
  Documents.readable().where("font_id = {font_id}")
}

pub fn documents_to_change(font: LockedFont) -> sql.Writable<Documents, sql.Everyone> {
  Documents.whole().for_staff(font.staff)
}

pub type Proposals {}

Proposals is tables.OfMember {
  name = "proposal"
  member_column = "author_id"
}

pub Proposals is row_ids.Table {
  Key = Int
  fn column() -> row_ids.Column { Proposals.whole().ids_in("id") }
}

pub fn own_proposals(author: Author) -> sql.Writable<Proposals> {
  Proposals.writable(author.caller.owner())
}

pub fn all_proposals(maintainer: Maintainer) -> sql.Writable<Proposals, sql.Everyone> {
  Proposals.whole().for_staff(maintainer.staff)
}

// Maintainers see everyone's proposals, and a contributor only their own.
pub fn visible_proposals(user: MaybeStaff<Login>) -> sql.Rows<Proposals> {
  if user.staff is some(staff) { return Proposals.whole().for_staff(staff).read_only() }
  Proposals.readable(user.caller.owner())
}
