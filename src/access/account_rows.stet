// Which accounts a maintainer can reach.
part of access

pub type Accounts {}

Accounts is tables.OfMember {
  name = "account"
  member_column = "id"
}

pub data AccountRow is Json, Row { id: Int, name: Text, role: Role }

pub fn accounts(staff: Staff<Login>) -> sql.Rows<AccountRow> {
  "select id, name, role from {Accounts.whole().for_staff(staff)}"
}

// With a second maintainer's account, someone could go on after the admin had locked them out.
fn Maintainer.check_manages(self, role: Role) {
  if role != :contributor and @account_id() != admin_id {
    fail error.forbidden("Only the admin manages other maintainers' accounts.", code: "admin_only")
  }
}

pub fn accounts_to_add(maintainer: Maintainer, role: Role) -> sql.Writable<Accounts, sql.Everyone> {
  claim succeeds == (role == :contributor or maintainer.account_id() == admin_id)

  maintainer.check_manages(role)
  Accounts.whole().for_staff(maintainer.staff).restrict_to("role = {role}")
}

// Any maintainer may change their own account. This fails with 404 if there's no such account.
pub fn account_to_change(
  edit tx: Tx,
  maintainer: Maintainer,
  id: Int,
) -> sql.Writable<Accounts, sql.Everyone> {
  claim if succeeds and maintainer.account_id() != admin_id and maintainer.account_id() != id {
    db.Tx.one<Role> returned some(:contributor)
  }

  // A token that was issued just as its issuer was locked out could otherwise outlast that.
  lock_account(edit tx, http.caller_of_staff(maintainer.staff))

  account = Accounts.whole().for_staff(maintainer.staff).restrict_to("id = {id}")
  if id != maintainer.account_id() {
    maintainer.check_manages(error.found(tx.one<Role>("select role from {account}")))
  }

  account
}

// The contributors whose tokens this account issued.
pub fn contributors_with_tokens_from(
  maintainer: Maintainer,
  issuer_id: Int,
) -> sql.Writable<Accounts, sql.Everyone> {
  Accounts.whole()
    .for_staff(maintainer.staff)
    .where("role = 'contributor' and token_issuer_id = {issuer_id}")
}
