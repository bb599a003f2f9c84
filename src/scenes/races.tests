// An acceptance or another decision comes wholly before or after a change that's sent beside it.
import tasks
import server/scenarios { wait }
import ../core/editing { Edit }
import ../main { with_server }
import ./helpers/clients { add_contributor, admin }
import ./helpers/edits { add_letter, remove, set_width, wider_a, wider_i }
import ./helpers/requests {
  accept, accept_as_reviewed, accept_at, add_document, add_sample, amend, character, document,
  edits_of, expect_conflict, freeze_at, post_document, proposal, propose, proposed, reject, review,
  revision, seal_at, width_of,
}
import ./helpers/setups { add_font_with, with_latin, with_small_font }
import ./helpers/timing { race, try_head_starts }

with main

test "of two proposals that make a cycle together, only one gets in, even in a race" {
  with_latin(() => {
    ids = [proposed([set_width("A", :from("space"))]), proposed([set_width("space", :from("A"))])]
    replies = tasks.map_index(2, i => accept_at(ids[i], 1, admin()))
    expect replies.map(reply => reply.status()).sorted() == [200, 409]

    loser = if replies[0].status() == 200 { 1 } else { 0 }
    expect_conflict(replies[loser], "stale_revision")
    expect_conflict(accept(ids[loser]), "cycle")
  })
}

test "of several requests that decide or withdraw one proposal at once, just one gets in" {
  set_time_limit(5m)
  (first, head_start) = (each(0..3), each(0ms, 10ms, 100ms))
  with_latin(() => {
    // The admin is the author, since a contributor takes longer to sign in and would never win.
    id = proposed([set_width("A", :units(610))])
    outcomes = ["accepted", "rejected", "withdrawn", "accepted"]
    replies = tasks.map_index(4, i => {
      if i > 0 { wait(head_start) }
      match outcomes[(first + i) % 4] {
        "accepted" => accept_at(id, 1, admin())
        "rejected" => reject(id)
        else => admin().delete("/proposals/{id}")
      }
    })

    expect replies.count(reply => reply.status() < 300) == 1
    winner = replies.find_where(reply => reply.status() < 300) else panic("one was counted")
    outcome = outcomes[(first + winner) % 4]
    shown = proposal(id)
    if outcome == "withdrawn" {
      expect shown.status() == 404 and replies.count(reply => reply.status() == 404) == 3
    } else {
      expect shown.text_at("status") == outcome
      expect replies.count(reply => reply.contains("not_open")) == 3
    }

    expect (revision(), width_of("A")) == if outcome == "accepted" { (2, 610) } else { (1, 600) }
  })
}

test "an amendment that races a decision or a withdrawal comes wholly before or after it" {
  set_time_limit(5m)
  rival = each("accept", "reject", "reject as reviewed", "withdraw")
  with_small_font(() => {
    ann = add_contributor("ann")
    try_head_starts(from: 0ms, step: 8ms, rounds: 20, head_start => {
      reviewed: List<Edit> = [set_width("a", :units(200 + head_start.ms()))]
      id = propose(ann, reviewed).int_at("id")
      shown = review(id)
      (amendment, other) = race(
        head_start,
        () => amend(ann, id, wider_i),
        () => {
          match rival {
            "accept" => accept_as_reviewed(id, shown)
            "reject" => reject(id)
            "reject as reviewed" => reject(id, `{"version":0}`)
            else => ann.delete("/proposals/{id}")
          }
        },
      )

      is_amended = amendment.status() == 200
      if rival is "accept" | "reject as reviewed" and is_amended {
        expect_conflict(other, "stale_version")
      } else {
        expect other.status() == if rival == "accept" { 200 } else { 204 }
      }

      if rival == "withdraw" {
        expect proposal(id).status() == 404 and (is_amended or amendment.status() == 404)
      } else {
        expect edits_of(proposal(id)) == if is_amended { wider_i } else { reviewed }
        if not is_amended { expect_conflict(amendment, "not_open") }
      }

      expect width_of("i") == 40  // Nobody reviewed the amendment.
      is_amended
    })
  })
}

test "what happens while an acceptance is being worked out comes wholly before or after it" {
  set_time_limit(5m)
  (rival, if_first, if_second) = each(
    ("amend", "stale_version", "not_open"),
    ("reject", "not_open", "not_open"),
    ("freeze", "stale_revision", "stale_revision"),
    ("seal", "stale_revision", "stale_revision"),
  )

  with_server(() => {
    ann = add_contributor("ann")
    try_head_starts(from: -120ms, step: 16ms, rounds: 16, head_start => {
      font_id = add_font_with("Font {head_start}", [add_letter("a", 'a', :units(100))])
      document_id = post_document(["aa"], 200, admin(), font_id).int_at("id")
      id = propose(ann, wider_a, font_id).int_at("id")
      (acceptance, other) = race(
        head_start,
        () => accept_at(id, 2, admin()),
        () => {
          match rival {
            "amend" => amend(ann, id, [set_width("a", :units(102))])
            "reject" => reject(id)
            "freeze" => freeze_at(["a"], 2, admin(), font_id)
            else => seal_at(document_id, 2, admin(), font_id)
          }
        },
      )

      is_accepted = acceptance.status() == 200
      if is_accepted {
        expect_conflict(other, if_second)
      } else {
        expect_conflict(acceptance, if_first)
        expect other.status() == if rival == "reject" { 204 } else { 200 }
      }

      expect (proposal(id).text_at("status") == "accepted") == is_accepted
      expect admin().get("/fonts/{font_id}/characters/a").int_at("shape.width")
        == if is_accepted { 101 } else { 100 }
      is_accepted
    })
  })
}

test "when a freeze races a change of width, only one gets in" {
  set_time_limit(5m)
  with_latin(() => {
    id = proposed([set_width("A", :units(601))])
    freezer = each(0, 1)
    statuses = tasks.map_index(2, i => {
      reply = if i == freezer {
        freeze_at(["Acircumflex"], 1, admin())
      } else {
        accept_at(id, 1, admin())
      }

      reply.status()
    })

    expect statuses.sorted() == [200, 409]

    is_frozen = statuses[freezer] == 200
    expect character("Acircumflex").json_at("is_frozen") == "{is_frozen}"
    expect width_of("Acircumflex") == if is_frozen { 600 } else { 601 }
  })
}

test "when a seal races a reflow or a deletion, only one gets in" {
  set_time_limit(5m)
  (is_deletion, sealer, delay) = (each(false, true), each(0, 1), each(0ms, 100ms))
  with_small_font(() => {
    id = add_document(["aa aà aa"], 450)
    wider = proposed([set_width("a", :units(101))])
    replies = tasks.map_index(2, i => {
      if i == sealer {
        wait(delay)
        return seal_at(id, 2, admin())
      }

      if is_deletion {
        admin().delete("/fonts/1/documents/{id}")
      } else {
        accept_at(wider, 2, admin())
      }
    })

    expect replies.count(reply => reply.status() < 300) == 1 and revision() == 3
    shown = document(id)
    if replies[sealer].status() == 200 {
      expect shown.json_at("is_sealed") == "true" and shown.int_at("paragraphs.0.lines.size") == 2
    } else if is_deletion {
      expect shown.status() == 404
    } else {
      expect shown.json_at("is_sealed") == "false" and shown.int_at("paragraphs.0.lines.size") == 3
    }
  })
}

test "when a new sample or document races the removal of its letter, only one gets in" {
  set_time_limit(5m)
  is_sample = each(true, false)
  with_server(() => {
    try_head_starts(from: 0ms, step: 4ms, rounds: 20, head_start => {
      font_id = add_font_with("Font {head_start}", [add_letter("a", 'a', :units(1))])
      id = proposed([remove("a")], font_id)
      (removal, addition) = race(
        head_start,
        () => accept_at(id, 1, admin()),
        () => {
          if is_sample { return add_sample("a", admin(), font_id) }
          post_document(["a"], 1, admin(), font_id)
        },
      )

      is_removed = removal.status() == 200
      if is_removed {
        expect_conflict(addition, "not_in_font")
      } else {
        expect_conflict(removal, "stale_revision")
        expect addition.status() == 201
      }

      is_removed
    })
  })
}
