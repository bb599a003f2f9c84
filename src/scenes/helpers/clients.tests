// Clients who are signed in, and the requests that give them accounts and tokens.
import json
import server/scenarios { Reply, TestClient, as_user }
import ../../access { Role }
import ../../main { admin_token }

pub fn with_token(name: Str, token: Str) -> TestClient {
  as_user(name).with_header("authorization", "Bearer {token}")
}

pub fn admin() -> TestClient { with_token("admin", admin_token) }

pub fn post_account(client: TestClient, name: Str, role: Role) -> Reply {
  client.post("/accounts", json.object().put("name", name).put("role", role).finish())
}

pub fn issue_token(client: TestClient, id: Int) -> Reply { client.post("/accounts/{id}/token", "") }

pub fn holder_of(issued: Reply) -> TestClient {
  expect issued.status() == 201
  with_token("holder", issued.text_at("token"))
}

pub fn add_account(name: Str, role: Role) -> TestClient {
  id = post_account(admin(), name, role).int_at("id")
  with_token(name, issue_token(admin(), id).text_at("token"))
}

pub fn add_contributor(name: Str) -> TestClient { add_account(name, :contributor) }

pub fn invite(maintainer: TestClient, name: Str) -> TestClient {
  holder_of(issue_token(maintainer, post_account(maintainer, name, :contributor).int_at("id")))
}
