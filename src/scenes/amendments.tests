// Replacing an open proposal's title and edits.
import json
import sql
import tasks
import server/scenarios { Reply, anonymous, wait }
import ../core/editing { Edit }
import ../core/plain_text { line }
import ../main { with_old_database }
import ./helpers/clients { add_account, add_contributor, admin }
import ./helpers/edits { add_letter, every_kind_of_edit, remove, set_width, wider_a, wider_i }
import ./helpers/requests {
  accept, accept_as_reviewed, add_sealed, amend, document, edits_of, expect_conflict, freeze_at,
  lines_at, names_at, proposal, propose, proposed, reject, review, review_of, revision, width_of,
}
import ./helpers/rows { all_rows }
import ./helpers/setups { with_latin, with_small_font }

with main

test "an amendment replaces the title and the edits, and the proposal keeps its place" {
  with_small_font(() => {
    ann = add_contributor("ann")
    (id, second) = (propose(ann, wider_a).int_at("id"), propose(ann, wider_a).int_at("id"))
    (was, other) = (proposal(id), proposal(second).body)
    wait(1s)

    reply = amend(ann, id, wider_i, "Wider i")
    expect reply.status() == 200 and reply.body == ann.get("/proposals/{id}").body
    expect reply.text_at("title") == "Wider i" and edits_of(reply) == wider_i
    expect (was.int_at("version"), reply.int_at("version")) == (0, 1)
    for field in ["id", "font_id", "author_id", "created_at", "status"] {
      expect reply.json_at(field) == was.json_at(field)
    }

    expect ann.get("/fonts/1/proposals").int_at("items.0.id") == id
    expect names_at(review(id), "changed") == ["i"]
    expect proposal(second).body == other and revision() == 1 and width_of("i") == 40
  })
}

test "an amendment's reply is what GET shows, for every kind of edit" {
  with_latin(() => {
    id = proposed([set_width("A", :units(610))])
    reply = amend(admin(), id, every_kind_of_edit("new"))
    expect reply.body == proposal(id).body and edits_of(reply) == every_kind_of_edit("new")
  })
}

test "a proposal that's amended to spare a sealed document can be accepted" {
  with_small_font(() => {
    ann = add_contributor("ann")
    sealed = add_sealed(["aa aá aa"], 450)
    id = propose(ann, wider_a).int_at("id")
    expect review(id).int_at("documents.size") == 1

    expect amend(ann, id, wider_a + [set_width("space", :units(46))]).status() == 200
    shown = review(id)
    expect shown.json_at("documents") == "[]"
    expect review_of(sealed, id, admin()).body == `{"revision":3,"version":1,"paragraphs":[]}`
    expect accept_as_reviewed(id, shown).status() == 200
    expect lines_at(document(sealed), "paragraphs.0.lines")
      == [line(0, "aa aá", 450), line(6, "aa", 202)]
  })
}

test "a proposal that has come to be refused can be repaired" {
  with_small_font(() => {
    ann = add_contributor("ann")
    add_b = [add_letter("b", 'b', :units(90))]
    id = propose(ann, add_b).int_at("id")
    expect accept(proposed(add_b)).status() == 200
    expect_conflict(review(id), "already_exists")
    expect amend(ann, id, wider_i).status() == 200 and review(id).status() == 200
  })
}

test "an amendment has a new proposal's refusals, and one that's refused changes nothing" {
  with_small_font(() => {
    ann = add_contributor("ann")
    expect freeze_at(["aacute"], 1, admin()).status() == 200
    id = propose(ann, wider_i).int_at("id")
    was = proposal(id).body
    refused: List<(List<Edit>, Text)> = [
      (wider_a, "frozen_width"),
      ([set_width("i", :from("i"))], "cycle"),
    ]
    for (edits, code) in refused {
      reply = amend(ann, id, edits)
      expect_conflict(reply, code)
      expect reply.body == propose(ann, edits).body and proposal(id).body == was
    }

    sound = [remove("space")]
    for body in [
      `{"title":"None","edits":[]}`,
      `{"title":"None"}`,
      json.object().put("edits", sound).finish(),
      json.object().put("title", "").put("edits", sound).finish(),
      json.object().put("title", "\u{0}").put("edits", sound).finish(),
      json.object().put("title", "á".repeat(201)).put("edits", sound).finish(),
    ] {
      expect ann.put("/proposals/{id}", body).status() == 400 and proposal(id).body == was
    }

    expect amend(ann, id, sound, "á".repeat(200)).status() == 200
  })
}

test "only its author amends a proposal, and only while it's open, whatever the new edits are" {
  with_small_font(() => {
    ann = add_contributor("ann")
    (bo, mo) = (add_contributor("bo"), add_account("mo", :maintainer))
    ids = List.filled_by(4, _ => propose(ann, wider_a).int_at("id"))
    (open, accepted, rejected, withdrawn) = (ids[0], ids[1], ids[2], ids[3])
    expect accept(accepted).status() == 200
    expect reject(rejected).status() == 204
    expect ann.delete("/proposals/{withdrawn}").status() == 204

    was = all_rows()
    tried: List<List<Edit>> = [wider_i, [remove("b")], []]
    for edits in tried {
      expect [bo, mo, admin(), anonymous()].map(other => amend(other, open, edits).status())
        == [404, 404, 404, 401]
      for id in [accepted, rejected] {
        expect_conflict(amend(ann, id, edits), "not_open")
        expect amend(bo, id, edits).status() == 404 and amend(mo, id, edits).status() == 404
      }

      expect amend(ann, withdrawn, edits).status() == 404
    }

    expect all_rows() == was
  })
}

test "an author with 100 open proposals can go on amending them" {
  with_small_font(() => {
    ann = add_contributor("ann")
    ids = List.filled_by(100, _ => propose(ann, wider_a).int_at("id"))
    for edits in [wider_i, wider_a] { expect amend(ann, ids[0], edits).status() == 200 }
    expect_conflict(propose(ann, wider_a), "too_many_proposals")
  })
}

test "a review from before an amendment can't be used to accept it" {
  with_small_font(() => {
    ann = add_contributor("ann")
    id = propose(ann, wider_a).int_at("id")
    var earlier = List<Reply>()
    for edits in [wider_i, wider_a, wider_a, wider_i] {
      earlier.push(review(id))
      expect amend(ann, id, edits).int_at("version") == earlier.size
      expect_conflict(accept(id), "stale_version")
      for shown in earlier {
        expect_conflict(accept_as_reviewed(id, shown), "stale_version")
      }
    }

    expect accept_as_reviewed(id, review(id)).int_at("revision") == 2
    expect (width_of("a"), width_of("i")) == (100, 41)
  })
}

test "amendments that are sent at once each get a version of their own" {
  with_small_font(() => {
    ann = add_contributor("ann")
    id = propose(ann, wider_a).int_at("id")
    tried = List.filled_by(4, units => set_width("i", :units(units)))
    replies = tasks.map_index(4, i => amend(ann, id, [tried[i]], "Try {i}"))
    expect replies.map(reply => reply.int_at("version")).sorted() == [1, 2, 3, 4]
    for i, reply in replies {
      expect reply.text_at("title") == "Try {i}" and edits_of(reply) == [tried[i]]
      if reply.int_at("version") == 4 { expect proposal(id).body == reply.body }
    }
  })
}

test "proposals from before there were versions can be accepted as before, or amended" {
  rows: List<Sql> = [
    "insert into font (name) values ('Roman')",
    """
      insert into proposal (font_id, author_id, title, edits)
      select 1, 1, 'Old', '[\{"character":"a","change":\{"add":\{"width":\{"units":100}}}}]'
      from generate_series(1, 2)
      """,
  ]
  with_old_database(:before_proposal_versions, rows, () => {
    expect accept(1).status() == 200 and width_of("a") == 100
    expect amend(admin(), 2, wider_a).int_at("version") == 1
    expect accept_as_reviewed(2, review(2)).status() == 200 and width_of("a") == 101
  })
}
