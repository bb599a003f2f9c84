// Accepting and rejecting. races.tests has what happens when they overlap other changes.
import json
import server/scenarios { kill, start }
import ../core/editing { Edit }
import ../main
import ./helpers/clients { add_contributor, admin }
import ./helpers/edits { remove, set_width, wider_a }
import ./helpers/requests {
  accept, accept_as_reviewed, accept_at, add_sample, amend, character, expect_conflict, proposal,
  propose, proposed, reject, review, revision, width_of,
}
import ./helpers/rows { all_rows, run_sql }
import ./helpers/setups { with_latin, with_small_font }

with main

test "a change takes effect once a maintainer accepts it, and outlasts a restart" {
  with_latin(() => {
    ann = add_contributor("ann")
    edits = [set_width("A", :units(610)), remove("space")]
    id = propose(ann, edits).int_at("id")
    expect accept_at(id, 1, ann).status() == 403
    expect width_of("Acircumflexacute") == 600

    expect accept(id).status() == 200
    kill()
    start([])
    expect width_of("Acircumflexacute") == 610 and character("space").status() == 404
    expect_conflict(accept(id), "not_open")
    expect_conflict(ann.delete("/proposals/{id}"), "not_open")
  })
}

test "a missing anchor can be proposed, but not accepted" {
  with_latin(() => {
    reply = accept(proposed([Edit { character: "acute", change: :remove_anchor("_top") }]))
    expect_conflict(reply, "missing_anchor")
    expect reply.text_at("anchor") == "_top"
    expect reply.json_at("characters") == `["Acircumflexacute","acute"]`
    expect revision() == 1
  })
}

test "a review is out of date once a sample has been added" {
  with_latin(() => {
    id = proposed([set_width("A", :units(610))])
    seen = review(id).int_at("revision")
    expect add_sample("A", admin()).status() == 201
    expect_conflict(accept_at(id, seen, admin()), "stale_revision")
  })
}

test "accepting has to name the proposal's version, unless that's 0" {
  with_small_font(() => {
    (first, second) =
      (proposed([set_width("a", :units(101))]), proposed([set_width("i", :units(41))]))
    expect review(first).int_at("version") == 0 and accept(first).status() == 200

    run_sql("update proposal set version = 2 where id = {second}")
    for body in [`{"revision":2}`, `{"revision":2,"version":1}`, `{"revision":2,"version":3}`] {
      expect_conflict(admin().post("/proposals/{second}/accept", body), "stale_version")
    }

    expect_conflict(accept_at(second, 1, admin()), "stale_revision")
    expect admin().get("/proposals/{second}").int_at("version") == 2 and width_of("i") == 40
    expect accept_as_reviewed(second, review(second)).body == `{"revision":3}`
  })
}

test "a rejected proposal can't be accepted" {
  with_latin(() => {
    id = proposed([set_width("A", :units(610))])
    expect add_contributor("ann").post("/proposals/{id}/reject", "").status() == 403
    expect reject(id).status() == 204
    expect admin().get("/fonts/1/proposals?status=rejected").int_at("items.0.id") == id
    expect_conflict(accept(id), "not_open")
    expect width_of("A") == 600
  })
}

test "a decision that names a version closes the proposal just if that's its version" {
  set_time_limit(5m)
  (decision, decided) = each(("accept", "accepted"), ("reject", "rejected"))
  with_small_font(() => {
    for amendments in 0..3 {
      for named in -1..=3 {
        id = proposed(wider_a)
        for _ in 0..amendments { expect amend(admin(), id, wider_a).status() == 200 }
        was = all_rows()
        body = json.object().put("revision", revision()).put("version", named).finish()
        reply = admin().post("/proposals/{id}/{decision}", body)
        if named == amendments {
          expect proposal(id).text_at("status") == decided
        } else {
          expect_conflict(reply, "stale_version")
          expect all_rows() == was
        }
      }
    }
  })
}

fn amended_proposal() -> Int {
  id = proposed(wider_a)
  expect amend(admin(), id, [set_width("a", :units(102))]).int_at("version") == 1
  id
}

test "rejecting one version doesn't close another" {
  with_small_font(() => {
    id = amended_proposal()
    was = proposal(id).body
    expect_conflict(reject(id, `{"version": 0}`), "stale_version")
    for body in [`{"version": "x"}`, `{"version": null}`, `{"verison": 0}`, "0"] {
      expect reject(id, body).status() == 400
    }

    expect proposal(id).body == was and reject(id + 1, `{"version": 0}`).status() == 404
    expect reject(id, `{"revision": 999, "version": 1}`).status() == 204
    expect_conflict(reject(id, `{"version": 0}`), "not_open")
    for body in ["", `{}`, `{"revision": 999}`] {
      expect reject(amended_proposal(), body).status() == 204
    }
  })
}
