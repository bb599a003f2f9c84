// Transactions are read committed, so a change locks what it checks. It takes an account before a
// font, and a font before `proposals.lock_open`.
part of access

// Until this transaction ends, the caller's token can't be replaced, and their other writes that
// take this lock have to wait. `admit` can't take it, since that may run in a snapshot.
fn lock_account(edit tx: Tx, caller: SignedIn<Login>) {
  _ = tx.find_for_update<AccountRow>(Accounts.writable(caller.owner()), caller.id.account_id)
  confirm_token(edit tx, caller)
}

pub fn Author.lock(self, edit tx: Tx) { lock_account(edit tx, @caller) }

// A font that no other transaction can change before this one ends. Changing its characters,
// samples or documents takes one of these, so get it before reading them.
pub check LockedFont { staff: Staff<Login>, pub id: Int, pub revision: Int }

// This fails with 404 if there's no such font.
pub fn lock_font(edit tx: Tx, maintainer: Maintainer, id: Int) -> LockedFont {
  found = error.found(tx.find_for_update<FontRow>(fonts_to_change(maintainer), id))

  // That may have waited seconds for another change.
  confirm_token(edit tx, http.caller_of_staff(maintainer.staff))
  LockedFont { staff: maintainer.staff, id, revision: found.revision }
}
