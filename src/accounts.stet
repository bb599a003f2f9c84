// Maintainers add contributors and hand out their tokens. The admin does that for maintainers too.
import error
import json { Json }
import server/auth
import server/db { Page, Tx }
import server/http { Created, Staff }
import server/row
import server/verbs { Verbs }
import ./access { AccountRow, Login, Maintainer, Role }
import ./routes { Added, Paging }

pub fn add_routes(edit router: http.Router<Login>) {
  router.read("GET /accounts", list_accounts)
  router.change("POST /accounts", add_account)

  // A token is never stored, so a retry can't be sent the same one. It gets a new one.
  router.change("POST /accounts/:id/token", replace_token, key: :ignored)
}

fn list_accounts(staff: Staff<Login>, paging: Paging) -> Page<AccountRow> {
  db.page<AccountRow>(access.accounts(staff), "id", paging.page())
}

type AccountName = Text where 1 <= it.char_count() <= 100

data NewAccount is Json { name: AccountName, role: Role }

fn add_account(maintainer: Maintainer, edit tx: Tx, new: NewAccount) -> Created<Added> {
  accounts = access.accounts_to_add(maintainer, new.role)
  Created(row.required(tx.execute_one<Added>("""
    insert into {accounts} (name, role) values ({new.name}, {new.role}) returning *
    """)))
}

// The account's last token stops working. If the admin replaces a maintainer's, so do those that
// the maintainer issued, since they may have kept copies.
fn replace_token(maintainer: Maintainer, edit tx: Tx, id: Int) -> http.Response {
  if id == access.admin_id {
    fail error.conflict(
      "To replace the admin's token, change ADMIN_TOKEN.",
      code: "token_is_setting",
    )
  }

  account = access.account_to_change(edit tx, maintainer, id)
  token = auth.new_token()
  issuer_id = maintainer.account_id()
  tx.must_change("update {account} set token_hash = {token.hash}, token_issuer_id = {issuer_id}")
  if issuer_id == access.admin_id {
    issued = access.contributors_with_tokens_from(maintainer, id)
    tx.execute("update {issued} set token_hash = null")
  }

  http.json_with_token(201, "token", token)
}
