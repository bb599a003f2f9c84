// Which proposals a caller can reach.
part of access

pub type Proposals {}

Proposals is tables.OfMember {
  name = "proposal"
  member_column = "author_id"
}

pub Proposals is row_ids.Table {
  Key = Int
  fn column() -> row_ids.Column { Proposals.whole().ids_in("id") }
}

pub fn own_proposals(author: Author) -> sql.Writable<Proposals> {
  Proposals.writable(author.caller.owner())
}

pub fn all_proposals(maintainer: Maintainer) -> sql.Writable<Proposals, sql.Everyone> {
  Proposals.whole().for_staff(maintainer.staff)
}

// Maintainers see everyone's proposals, and a contributor only their own.
pub fn visible_proposals(user: MaybeStaff<Login>) -> sql.Rows<Proposals> {
  if user.staff is some(staff) { return Proposals.whole().for_staff(staff).read_only() }
  Proposals.readable(user.caller.owner())
}
