// The requests about fonts. Unless they're told otherwise, they're the admin's, and are for font 1.
// Those that end in `_at` name a revision.
import json
import server/scenarios { Reply, TestClient }
import ../../core/designs { Name }
import ../../core/editing { Edit }
import ../../core/plain_text { soften }
import ../../core/typesetting { Line }
import ./clients { admin }

// ## Fonts

pub fn add_font(name: Str) -> Int {
  admin().post("/fonts", json.object().text("name", name).finish()).int_at("id")
}

pub fn revision(font_id: Int = 1) -> Int { admin().get("/fonts/{font_id}").int_at("revision") }

pub fn character(name: Str) -> Reply { admin().get("/fonts/1/characters/{name}") }

pub fn width_of(name: Str) -> Int { character(name).int_at("shape.width") }

pub fn freeze_at(names: [Name], seen: Int, client: TestClient, font_id: Int = 1) -> Reply {
  client.post(
    "/fonts/{font_id}/freeze",
    json.object().put("revision", seen).put("characters", names).finish(),
  )
}

pub fn add_sample(text: Str, client: TestClient, font_id: Int = 1) -> Reply {
  client.post("/fonts/{font_id}/samples", json.object().text("text", text).finish())
}

// ## Documents

pub fn post_document(
  paragraphs: [Text],
  measure: Int,
  client: TestClient,
  font_id: Int = 1,
  title: Str = "Old",
) -> Reply {
  body = json.object()
    .put("title", title)
    .put("measure", measure)
    .put("paragraphs", paragraphs.map(text => soften(text)))
  client.post("/fonts/{font_id}/documents", body.finish())
}

pub fn add_document(paragraphs: [Text], measure: Int) -> Int {
  added = post_document(paragraphs, measure, admin())
  expect added.status() == 201
  added.int_at("id")
}

pub fn document(id: Int) -> Reply { admin().get("/fonts/1/documents/{id}") }

pub fn seal_at(id: Int, seen: Int, client: TestClient, font_id: Int = 1) -> Reply {
  client.post("/fonts/{font_id}/documents/{id}/seal", json.object().put("revision", seen).finish())
}

pub fn add_sealed(paragraphs: [Text], measure: Int) -> Int {
  id = add_document(paragraphs, measure)
  expect seal_at(id, revision(), admin()).status() == 200
  id
}

// ## Proposals

pub fn propose(
  author: TestClient,
  edits: [Edit],
  font_id: Int = 1,
  title: Str = "A change",
) -> Reply {
  body = json.object().put("title", title).put("edits", edits).finish()
  author.post("/fonts/{font_id}/proposals", body)
}

pub fn proposed(edits: [Edit], font_id: Int = 1) -> Int {
  propose(admin(), edits, font_id).int_at("id")
}

pub fn proposal(id: Int) -> Reply { admin().get("/proposals/{id}") }

pub fn amend(author: TestClient, id: Int, edits: [Edit], title: Str = "Amended") -> Reply {
  author.put("/proposals/{id}", json.object().put("title", title).put("edits", edits).finish())
}

pub fn review(id: Int, query: Str = "") -> Reply { admin().get("/proposals/{id}/review{query}") }

pub fn review_of(document_id: Int, id: Int, client: TestClient) -> Reply {
  client.get("/proposals/{id}/review/documents/{document_id}")
}

pub fn accept_at(id: Int, reviewed: Int, client: TestClient) -> Reply {
  client.post("/proposals/{id}/accept", json.object().int("revision", reviewed).finish())
}

pub fn accept(id: Int) -> Reply { accept_at(id, revision(), admin()) }

pub fn accept_as_reviewed(id: Int, shown: Reply) -> Reply {
  body =
    json.object().put("revision", shown.int_at("revision")).put("version", shown.int_at("version"))
  admin().post("/proposals/{id}/accept", body.finish())
}

pub fn reject(id: Int, body: Str = "") -> Reply { admin().post("/proposals/{id}/reject", body) }

// ## Replies

pub fn expect_conflict(reply: Reply, code: Str) {
  expect reply.status() == 409 and reply.text_at("code") == code
}

pub fn names_at(reply: Reply, path: Str) -> List<Name> {
  json.decode<List<Name>>(reply.json_at(path))
}

pub fn lines_at(reply: Reply, path: Str) -> List<Line>? {
  json.decode<List<Line>?>(reply.json_at(path))
}

pub fn edits_of(reply: Reply) -> List<Edit> { json.decode<List<Edit>>(reply.json_at("edits")) }
