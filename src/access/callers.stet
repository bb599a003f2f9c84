// A handler that reads takes one of the library's callers. One that writes takes an Author or a
// Maintainer, since only those can get a table to change.
part of access

// A request signs in before its body arrives, and the token may be replaced in between. So a write
// looks again in its transaction, which then counts as coming before any replacement.
fn confirm_token(edit tx: Tx, caller: SignedIn<Login>) {
  hash = caller.id.token_hash else return
  own = Accounts.readable(caller.owner())
  if tx.one<Int>("select id from {own} where token_hash = {hash}") is none {
    fail error.new(401, code: "token_replaced")
  }
}

// Anyone whose token is still good in this transaction.
pub check Author { caller: SignedIn<Login> }

pub Author is verbs.Caller<Login> {
  checks = ["token"]
  fn admit(take by: SignedIn<Login>, _given: (), edit tx: Tx) -> Author {
    confirm_token(edit tx, by)
    Author { caller: by }
  }
}

// A maintainer whose token is still good in this transaction.
pub check Maintainer { staff: Staff<Login> }

pub Maintainer is verbs.Caller<Login> {
  checks = ["token"]
  fn admit(take by: Staff<Login>, _given: (), edit tx: Tx) -> Maintainer {
    confirm_token(edit tx, http.caller_of_staff(by))
    Maintainer { staff: by }
  }
}

pub fn Maintainer.account_id(self) -> Int { @staff.id.account_id }
