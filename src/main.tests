// These tests run the real server beside an empty database, on a simulated network and clock.
import json
import keys { FakeKeys }
import tasks
import server/db { Schema }
import server/scenarios {
  Reply, TestClient, anonymous, as_user, becomes_true, day, kill, start, wait,
}
import server/test_db
import ./core/designs { Name, WidthSource }
import ./core/editing { Edit }
import ./core/latin

with scenarios

const admin_token: Str = "the admin's token for tests"

// The test database accepts any client, so its password is empty.
with Keys, KeyChecks =
  FakeKeys.with_keys([("DATABASE_URL", "".bytes), ("ADMIN_TOKEN", admin_token.bytes)])

fn with_server(scene: fn()) { test_db.run(main, database.Migrations.steps, scene) }

fn with_token(name: Str, token: Str) -> TestClient {
  as_user(name).with_header("authorization", "Bearer {token}")
}

fn admin() -> TestClient { with_token("admin", admin_token) }

fn add_contributor(name: Str) -> TestClient {
  body = json.object().text("name", name).text("role", "contributor").finish()
  id = admin().post("/accounts", body).int_at("id")
  with_token(name, admin().post("/accounts/{id}/token", "").text_at("token"))
}

fn add_font(name: Str) -> Int {
  admin().post("/fonts", json.object().text("name", name).finish()).int_at("id")
}

fn propose(author: TestClient, edits: [Edit], font_id: Int = 1, title: Str = "A change") -> Reply {
  body = json.object().put("title", title).put("edits", edits).finish()
  author.post("/fonts/{font_id}/proposals", body)
}

fn latin_edits() -> List<Edit> {
  latin.all().map((character, design) => Edit { character, change: :add(design) })
}

fn set_width(character: Name, width: WidthSource) -> Edit {
  Edit { character, change: :set_width(width) }
}

test "only maintainers hand out tokens, and a new token ends the last one" {
  with_server(() => {
    ann = add_contributor("ann")
    expect anonymous().post("/accounts/2/token", "").status() == 401
    expect ann.post("/accounts/2/token", "").status() == 403
    expect admin().post("/accounts/2/token", "").status() == 201
    expect ann.post("/accounts/2/token", "").status() == 401
  })
}

test "only maintainers add fonts, each under a name of its own" {
  with_server(() => {
    body = `{"name":"Roman"}`
    expect add_contributor("ann").post("/fonts", body).status() == 403
    expect admin().post("/fonts", body).body == `{"id":1,"name":"Roman","revision":0}`
    expect admin().post("/fonts", body).text_at("code") == "name_taken"
  })
}

test "a proposal is seen by its author and by maintainers, and only its author withdraws it" {
  with_server(() => {
    (ann, bo) = (add_contributor("ann"), add_contributor("bo"))
    id = propose(ann, latin_edits(), add_font("Roman")).int_at("id")
    for reader in [ann, admin()] {
      expect json.decode<List<Edit>>(reader.get("/proposals/{id}").json_at("edits"))
        == latin_edits()
      expect reader.get("/fonts/1/proposals?status=open").int_at("items.0.author_id") == 2
    }

    expect bo.get("/fonts/1/proposals").int_at("items.size") == 0
    expect bo.get("/proposals/{id}").status() == 404
    expect bo.delete("/proposals/{id}").status() == 404
    expect ann.delete("/proposals/{id}").status() == 204
    expect ann.get("/proposals/{id}").status() == 404
  })
}

test "a proposal with a cycle is refused, and the reply names the characters" {
  with_server(() => {
    expect propose(admin(), latin_edits()).status() == 404

    reply =
      propose(admin(), latin_edits() + [set_width("A", :from("Acircumflex"))], add_font("Roman"))
    expect reply.status() == 409 and reply.text_at("code") == "cycle"
    expect reply.json_at("characters") == `["A","Acircumflex"]`
    expect admin().get("/fonts/1/proposals").int_at("items.size") == 0
  })
}
