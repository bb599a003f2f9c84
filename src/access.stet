// Who is calling, and which rows they may reach. A statement takes each table from one of these
// functions, and the library adds the owner's condition, so a handler can't forget it.

import json { Json }
import keys
import sql { Row }
import server/auth
import server/http { MaybeStaff, SignedIn, Staff }
import server/row_ids { Id }
import server/tables
import ./core/designs { Design, Name }

// ## Callers
// A handler that takes a Staff is for maintainers alone.

// In order of rank, since the library knows a role by its number.
pub type Role = contributor | maintainer
pub Role is Json
pub Role is Row

// The first migration adds this account, which is a maintainer's.
const admin_id: Str = "1"

data TokenOwner is Row { id: Int, role: Role }

// The admin's token is a setting. Every other is stored, as its hash.
pub fn sign_in(request: http.SignInRequest, admin_token: keys.Key) -> auth.SignIn<Text> {
  proof = auth.verify_key("ADMIN_TOKEN", request.bearer(), admin_token) catch e {
    return auth.key_unavailable(e)
  }

  if proof is not none {
    return auth.by_proof_lookup(proof, _ => :found(copy admin_id, Int(Role.maintainer)))
  }

  auth.by_hash(request.bearer(), hash => {
    owner = Accounts.whole().find_by_token<TokenOwner>("token_hash", hash) else return :unknown
    :found("{owner.id}", Int(owner.role))
  })
}

// ## Tables
// Each has a line that says whose its rows are. Anyone who is signed in may read an unowned table,
// and only maintainers may change it.

pub type Accounts {}

Accounts is tables.OfMember {
  name = "account"
  member_column = "id"
}

pub fn accounts_to_change(maintainer: Staff<Text>) -> sql.Writable<Accounts, sql.Everyone> {
  Accounts.whole().for_staff(maintainer)
}

pub type Fonts {}
pub data FontRow is Json, Row { id: Id<Fonts>, name: Text, revision: Int }

Fonts is tables.Unowned {
  name = "font"
  Public = FontRow
}

pub Fonts is row_ids.Table {
  Key = Int
  fn column() -> row_ids.Column { Fonts.whole().ids_in("id") }
}

pub fn fonts() -> sql.Rows<FontRow> { Fonts.readable() }

pub fn fonts_to_change(maintainer: Staff<Text>) -> sql.Writable<Fonts, sql.Everyone> {
  Fonts.whole().for_staff(maintainer)
}

pub type Characters {}

pub data CharacterRow is Row {
  font_id: Int,
  name: Name,
  design: json.AsText<Design>,
  is_frozen: Bool = false,
}

Characters is tables.Unowned {
  name = "font_character"
  Public = CharacterRow
}

pub fn characters(font_id: Int) -> sql.Rows<CharacterRow> {
  Characters.readable().where("font_id = {font_id}")
}

pub fn characters_to_change(maintainer: Staff<Text>) -> sql.Writable<Characters, sql.Everyone> {
  Characters.whole().for_staff(maintainer)
}

pub type Samples {}
pub data SampleRow is Row { id: Int, font_id: Int, text: Text }

Samples is tables.Unowned {
  name = "sample"
  Public = SampleRow
}

pub fn samples(font_id: Int) -> sql.Rows<SampleRow> {
  Samples.readable().where("font_id = {font_id}")
}

pub fn samples_to_change(maintainer: Staff<Text>) -> sql.Writable<Samples, sql.Everyone> {
  Samples.whole().for_staff(maintainer)
}

pub type Proposals {}

Proposals is tables.OfMember {
  name = "proposal"
  member_column = "author_id"
}

pub fn own_proposals(author: SignedIn<Text>) -> sql.Writable<Proposals> {
  Proposals.writable(author.owner())
}

pub fn all_proposals(maintainer: Staff<Text>) -> sql.Writable<Proposals, sql.Everyone> {
  Proposals.whole().for_staff(maintainer)
}

// Maintainers see everyone's proposals, and a contributor only their own.
pub fn visible_proposals(user: MaybeStaff<Text>) -> sql.Rows<Proposals> {
  if user.staff is some(maintainer) { return all_proposals(maintainer).read_only() }
  Proposals.readable(user.caller.owner())
}
