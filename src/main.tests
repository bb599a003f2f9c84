// These tests run the real server beside an empty database, on a simulated network and clock.
import json
import sql
import tasks
import server/scenarios {
  Reply, TestClient, anonymous, becomes_true, checkpoint, kill, start, wait,
}
import ./core/designs { Attachment, Design, Name, Part }
import ./core/editing { Edit }
import ./core/geometry { Bounds, Point, Units }
import ./core/impact { CharacterChange, LineChange }
import ./core/latin
import ./core/plain_text { line }
import ./scenes/helpers/clients { add_account, add_contributor, admin, holder_of, issue_token }
import ./scenes/helpers/edits {
  add, add_letter, every_kind_of_edit, latin_edits, remove, set_width, wider_a, wider_i,
}
import ./scenes/helpers/requests {
  accept, accept_as_reviewed, accept_at, add_document, add_font, add_sample, add_sealed, amend,
  character, document, edits_of, expect_conflict, freeze_at, lines_at, names_at, post_document,
  proposal, propose, proposed, reject, review, review_of, revision, seal_at, width_of,
}
import ./scenes/helpers/rows { all_rows, run_sql }
import ./scenes/helpers/setups { add_font_with, with_font, with_latin, with_small_font, with_texts }
import ./scenes/helpers/timing { race, try_head_starts }
import ./history

with main

fn move_top(character: Name, x: Units, y: Units) -> Edit {
  Edit { character, change: :set_anchors(Map.of_pairs([("top", Point { x, y })])) }
}

test "a proposal is seen by its author and by maintainers, and only its author withdraws it" {
  with_server(() => {
    (ann, bo) = (add_contributor("ann"), add_contributor("bo"))
    id = propose(ann, latin_edits, add_font("Roman")).int_at("id")
    for reader in [ann, admin()] {
      expect edits_of(reader.get("/proposals/{id}")) == latin_edits
      expect reader.get("/fonts/1/proposals?status=open").int_at("items.0.author_id") == 2
    }

    expect bo.get("/fonts/1/proposals").int_at("items.size") == 0
    expect bo.get("/proposals/{id}").status() == 404
    expect bo.get("/proposals/{id}/review").status() == 404
    expect bo.delete("/proposals/{id}").status() == 404
    expect ann.delete("/proposals/{id}").status() == 204
    expect ann.get("/proposals/{id}").status() == 404
  })
}

test "a proposal with a cycle is refused, and the reply names the characters" {
  with_server(() => {
    expect propose(admin(), latin_edits).status() == 404

    reply =
      propose(admin(), latin_edits + [set_width("A", :from("Acircumflex"))], add_font("Roman"))
    expect_conflict(reply, "cycle")
    expect reply.json_at("characters") == `["A","Acircumflex"]`
    expect admin().get("/fonts/1/proposals").int_at("items.size") == 0
  })
}

test "a change takes effect once a maintainer accepts it, and outlasts a restart" {
  with_latin(() => {
    ann = add_contributor("ann")
    edits = [set_width("A", :units(610)), remove("space")]
    id = propose(ann, edits).int_at("id")
    expect accept_at(id, 1, ann).status() == 403
    expect width_of("Acircumflexacute") == 600

    expect accept(id).status() == 200
    kill()
    start([])
    expect width_of("Acircumflexacute") == 610 and character("space").status() == 404
    expect_conflict(accept(id), "not_open")
    expect_conflict(ann.delete("/proposals/{id}"), "not_open")
  })
}

test "a rejected proposal can't be accepted" {
  with_latin(() => {
    id = proposed([set_width("A", :units(610))])
    expect add_contributor("ann").post("/proposals/{id}/reject", "").status() == 403
    expect reject(id).status() == 204
    expect admin().get("/fonts/1/proposals?status=rejected").int_at("items.0.id") == id
    expect_conflict(accept(id), "not_open")
    expect width_of("A") == 600
  })
}

test "a missing anchor can be proposed, but not accepted" {
  with_latin(() => {
    reply = accept(proposed([Edit { character: "acute", change: :remove_anchor("_top") }]))
    expect_conflict(reply, "missing_anchor")
    expect reply.text_at("anchor") == "_top"
    expect reply.json_at("characters") == `["Acircumflexacute","acute"]`
    expect revision() == 1
  })
}

test "of two proposals that make a cycle together, only one gets in, even in a race" {
  with_latin(() => {
    ids = [proposed([set_width("A", :from("space"))]), proposed([set_width("space", :from("A"))])]
    replies = tasks.map_index(2, i => accept_at(ids[i], 1, admin()))
    expect replies.map(reply => reply.status()).sorted() == [200, 409]

    loser = if replies[0].status() == 200 { 1 } else { 0 }
    expect_conflict(replies[loser], "stale_revision")
    expect_conflict(accept(ids[loser]), "cycle")
  })
}

test "of several requests that decide or withdraw one proposal at once, just one gets in" {
  set_time_limit(5m)
  (first, head_start) = (each(0..3), each(0ms, 10ms, 100ms))
  with_latin(() => {
    // The admin is the author, since a contributor takes longer to sign in and would never win.
    id = proposed([set_width("A", :units(610))])
    outcomes = ["accepted", "rejected", "withdrawn", "accepted"]
    replies = tasks.map_index(4, i => {
      if i > 0 { wait(head_start) }
      match outcomes[(first + i) % 4] {
        "accepted" => accept_at(id, 1, admin())
        "rejected" => reject(id)
        else => admin().delete("/proposals/{id}")
      }
    })

    expect replies.count(reply => reply.status() < 300) == 1
    winner = replies.find_where(reply => reply.status() < 300) else panic("one was counted")
    outcome = outcomes[(first + winner) % 4]
    shown = proposal(id)
    if outcome == "withdrawn" {
      expect shown.status() == 404 and replies.count(reply => reply.status() == 404) == 3
    } else {
      expect shown.text_at("status") == outcome
      expect replies.count(reply => reply.contains("not_open")) == 3
    }

    expect (revision(), width_of("A")) == if outcome == "accepted" { (2, 610) } else { (1, 600) }
  })
}

test "a retry doesn't accept twice, whatever fails" {
  set_time_limit(5m)
  with_latin(() => {
    id = proposed([set_width("A", :units(610))])
    maintainer = admin().with_header("idempotency-key", "k")
    _ = simulate(() => accept_at(id, 1, maintainer))

    // A try that lost the database couldn't free its key. Until that lapses, a retry may be told
    // that the first is still running. Every 503 has the same body, so only the log says why.
    lapses_by = Clock.monotonic() + 15s
    var sent = checkpoint(), retry = accept_at(id, 1, maintainer)
    while retry.status() == 503 {
      expect sent.was_logged("503 it's running") and Clock.monotonic() <= lapses_by
      sent = checkpoint()
      retry = accept_at(id, 1, maintainer)
    }

    expect retry.status() == 200 and retry.body == `{"revision":2}`
    expect revision() == 2 and width_of("Acircumflex") == 610
  })
}

test "a retry doesn't propose twice, whatever fails" {
  set_time_limit(5m)
  with_latin(() => {
    author = admin().with_header("idempotency-key", "k")
    wider = [set_width("A", :units(610))]
    _ = simulate(() => propose(author, wider))
    expect becomes_true(5m, () => propose(author, wider).end is :status(201))
    expect admin().get("/fonts/1/proposals?status=open").int_at("items.size") == 1
  })
}

test "requests that wait for a turn all get one, and keep to the limit on open proposals" {
  set_time_limit(5m)
  with_latin(() => {
    authors = [add_contributor("ann"), add_contributor("bo")]
    run_sql("""
      insert into proposal (font_id, author_id, title, edits)
      select 1, 2, 'Old', '[]' from generate_series(1, 98)
      """)
    statuses =
      tasks.map_index(8, i => propose(authors[i / 4], [set_width("A", :units(610))]).status())
    expect statuses[..4].sorted() == [201, 201, 409, 409]
    expect statuses[4..] == [201, 201, 201, 201]
  })
}

// Runs `meanwhile` while 16 of this author's proposals are still arriving, and returns their
// statuses.
fn with_16_in_flight(author: TestClient, meanwhile: concurrent fn()) -> List<Int> {
  tasks
    .map_index(17, i => {
      if i < 16 {
        return some(propose(author.with_slow_body(10s), [set_width("A", :units(610))]).status())
      }

      wait(2s)
      meanwhile()
      none
    })
    .filter_map(status => status)
}

test "an account with 16 requests in flight gets 429 on every route, and others are served" {
  set_time_limit(5m)
  with_texts(() => {
    (ann, bo) = (add_contributor("ann"), add_contributor("bo"))
    id = propose(ann, [set_width("A", :units(610))]).int_at("id")
    statuses = with_16_in_flight(ann, () => {
      was = all_rows()
      for reply in [
        propose(ann, [remove("space")]),
        amend(ann, id, [remove("space")]),
        ann.delete("/proposals/{id}"),
        ann.get("/proposals/{id}"),
        ann.get("/proposals/{id}/review"),
        review_of(1, id, ann),
      ] {
        expect reply.status() == 429
      }

      for part in [
        "characters", "characters/A", "samples", "documents", "documents/1", "proposals",
      ] {
        expect ann.get("/fonts/1/{part}").status() == 429
      }

      expect all_rows() == was
      expect review(id).status() == 200 and propose(bo, [remove("space")]).status() == 201
    })

    expect statuses == List.filled(16, 201) and ann.get("/fonts").status() == 200
  })
}

test "requests that are in flight under a replaced token don't shut out its successor" {
  with_latin(() => {
    statuses = with_16_in_flight(add_contributor("ann"), () => {
      expect holder_of(issue_token(admin(), 2)).get("/fonts").status() == 200
    })

    expect statuses == List.filled(16, 401)
  })
}

test "the admin keeps to the limit on open proposals too" {
  with_latin(() => {
    run_sql("""
      insert into proposal (font_id, author_id, title, edits)
      select 1, 1, 'Old', '[]' from generate_series(1, 98)
      """)
    statuses = tasks.map_index(8, _ => propose(admin(), [set_width("A", :units(610))]).status())
    expect statuses.sorted() == [201, 201, 409, 409, 409, 409, 409, 409]
  })
}

test "twins that are sent at once under one key get the same reply" {
  with_latin(() => {
    mo = add_account("mo", :maintainer)
    wider = [set_width("A", :units(610))]
    added = tasks.map_index(3, _ => propose(mo.with_header("idempotency-key", "p"), wider).body)
    expect added == List.filled(3, `{"id":2}`)
    accepted = tasks.map_index(3, _ => accept_at(2, 1, mo.with_header("idempotency-key", "a")).body)
    expect accepted == List.filled(3, `{"revision":2}`)
  })
}

test "when a new sample or document races the removal of its letter, only one gets in" {
  set_time_limit(5m)
  is_sample = each(true, false)
  with_server(() => {
    try_head_starts(from: 0ms, step: 4ms, rounds: 20, head_start => {
      font_id = add_font_with("Font {head_start}", [add_letter("a", 'a', :units(1))])
      id = proposed([remove("a")], font_id)
      (removal, addition) = race(
        head_start,
        () => accept_at(id, 1, admin()),
        () => {
          if is_sample { return add_sample("a", admin(), font_id) }
          post_document(["a"], 1, admin(), font_id)
        },
      )

      is_removed = removal.status() == 200
      if is_removed {
        expect_conflict(addition, "not_in_font")
      } else {
        expect_conflict(removal, "stale_revision")
        expect addition.status() == 201
      }

      is_removed
    })
  })
}

test "when a freeze races a change of width, only one gets in" {
  set_time_limit(5m)
  with_latin(() => {
    id = proposed([set_width("A", :units(601))])
    freezer = each(0, 1)
    statuses = tasks.map_index(2, i => {
      reply = if i == freezer {
        freeze_at(["Acircumflex"], 1, admin())
      } else {
        accept_at(id, 1, admin())
      }

      reply.status()
    })

    expect statuses.sorted() == [200, 409]

    is_frozen = statuses[freezer] == 200
    expect character("Acircumflex").json_at("is_frozen") == "{is_frozen}"
    expect width_of("Acircumflex") == if is_frozen { 600 } else { 601 }
  })
}

test "a review shows moved accents, collisions and longer lines, and accepting does just that" {
  with_latin(() => {
    for text in ["  ", "Ấ Â"] { expect add_sample(text, admin()).status() == 201 }
    id = proposed([set_width("A", :units(610)), move_top("A", 305, 660)])
    shown = review(id)
    expect shown.json_at("changed") == `["A","Acircumflex","Acircumflexacute"]`
    expect shown.json_at("with_moves") == `["Acircumflex","Acircumflexacute"]`
    expect shown.json_at("with_new_collisions") == `["Acircumflex","Acircumflexacute"]`
    expect shown.json_at("with_missing_anchors") == "[]"
    expect shown.json_at("samples") == `[{"id":2,"text":"Ấ Â","before":1450,"after":1470}]`
    expect shown.json_at("details.2.moves.1")
      == `{"character":"acute","before":[{"x":245,"y":350}],"after":[{"x":250,"y":310}],`
        + `"boxes_before":[{"left":265,"bottom":880,"right":405,"top":1030}],`
        + `"boxes_after":[{"left":270,"bottom":840,"right":410,"top":990}]}`
    expect shown.json_at("details.2.new_collisions.0.overlap")
      == `{"left":205,"bottom":690,"right":405,"top":700}`

    expect character("Acircumflexacute").json_at("shape") == shown.json_at("details.2.before")
    expect accept_at(id, shown.int_at("revision"), admin()).status() == 200
    saved = character("Acircumflexacute")
    expect saved.json_at("shape") == shown.json_at("details.2.after")
    expect saved.json_at("collisions") == shown.json_at("details.2.new_collisions")
  })
}

// Reviews the edits on a font that has just A, acute and Aacute.
fn with_review(edits: [Edit], inspect: fn(Reply)) {
  on_top = Attachment { anchor: "_top", to_part: 0, to_anchor: "top" }
  accented = Design {
    typed_as: 'Á',
    width: :from("A"),
    parts: [Part { character: "A" }, Part { character: "acute", place: :attach(on_top) }],
  }

  first_letters = [
    add("A", latin.all()["A"]),
    add("acute", latin.all()["acute"]),
    add("Aacute", accented),
  ]
  with_font(first_letters, () => inspect(review(proposed(edits))))
}

fn redraw_acute(left: Units, bottom: Units, right: Units, top: Units) -> Edit {
  Edit { character: "acute", change: :set_outline(Bounds { left, bottom, right, top }) }
}

test "an accent that's redrawn away from its anchor moves" {
  with_review([redraw_acute(220, 530, 360, 680)], shown => {
    expect names_at(shown, "with_moves") == ["Aacute", "acute"]
    expect shown.json_at("details.0.moves")
      == `[{"character":"acute","before":[{"x":245,"y":200}],"after":[{"x":245,"y":200}],`
        + `"boxes_before":[{"left":265,"bottom":730,"right":405,"top":880}],`
        + `"boxes_after":[{"left":465,"bottom":730,"right":605,"top":880}]}]`
  })
}

test "an accent that's shifted along with its anchor doesn't move on its letter" {
  anchors: Map<Name, Point> = Map.of_pairs([("_top", Point { x: -35, y: 500 })])
  centered = [
    redraw_acute(-70, 530, 70, 680),
    Edit { character: "acute", change: :set_anchors(anchors) },
  ]
  with_review(centered, shown => {
    expect names_at(shown, "changed") == ["Aacute", "acute"]
    expect names_at(shown, "with_moves") == ["acute"]
    expect shown.text_at("details.0.name") == "Aacute" and shown.json_at("details.0.moves") == "[]"
  })
}

test "a resized accent counts as moved" {
  with_review([redraw_acute(20, 530, 160, 690)], shown => {
    expect names_at(shown, "with_moves") == ["Aacute", "acute"]
    expect shown.int_at("details.0.moves.size") == 1
    expect shown.json_at("details.0.moves.0.boxes_after")
      == `[{"left":265,"bottom":730,"right":405,"top":890}]`
  })
}

test "a character that's only added or only removed has no moves" {
  design = Design { width: :units(5), outline: Bounds { left: 0, bottom: 0, right: 5, top: 5 } }
  edits = [add("B", design), remove("Aacute")]
  with_review(edits, shown => {
    expect names_at(shown, "changed") == ["Aacute", "B"]
    for path in ["with_moves", "details.0.moves", "details.1.moves"] {
      expect shown.json_at(path) == "[]"
    }
  })
}

test "a review shows a character that would only be typed another way" {
  with_latin(() => {
    colon = Design { typed_as: ':', width: :units(200) }
    expect accept(proposed([add("colon", colon)])).status() == 200

    shown = review(proposed([remove("colon"), add("colon", Design { ..colon, typed_as: ';' })]))
    expect shown.json_at("changed") == `["colon"]`
    expect shown.text_at("details.0.design_before.typed_as") == ":"
    expect shown.text_at("details.0.design_after.typed_as") == ";"
  })
}

test "each page of a review names every character with a missing anchor" {
  with_latin(() => {
    id = proposed([Edit { character: "A", change: :remove_anchor("top") }])
    first = review(id, "?limit=1")
    second = review(id, "?limit=2&after={first.text_at("next")}")
    for page in [first, second] {
      expect page.json_at("with_missing_anchors") == `["Acircumflex","Acircumflexacute"]`
    }

    expect first.int_at("details.size") == 1 and second.int_at("details.size") == 2
    expect second.json_at("details.0.missing_anchors")
      == `[{"part":1,"character":"A","anchor":"top"}]`
    expect second.json_at("next") == "null"
  })
}

test "each page of a long review has all of its lists, and the pages have each character once" {
  with_latin(() => {
    copies = List.filled_by(120, number => Name("copy{number.zero_pad(3)}"))
    design = Design { ..latin.all()["Acircumflex"], typed_as: none }
    added = copies.map(character => add(character, design))
    expect accept(proposed(added)).status() == 200
    run_sql("insert into sample (font_id, text) select 1, 'A' from generate_series(1, 2000)")

    id = proposed([set_width("A", :units(610)), move_top("A", 300, 660)])
    accented: List<Name> = ["Acircumflex", "Acircumflexacute"] + copies
    first = review(id)
    second = review(id, "?after={first.text_at("next")}")
    var detailed = List<Name>()
    for page in [first, second] {
      expect names_at(page, "changed") == ["A"] + accented
      expect names_at(page, "with_moves") == accented
      expect names_at(page, "with_new_collisions") == accented
      expect json.decode<List<LineChange>>(page.json_at("samples"))
        == List.filled_by(2000, index => LineChange {
          id: index + 1,
          text: "A",
          before: 600,
          after: 610,
        })

      for detail in json.decode<List<CharacterChange>>(page.json_at("details")) {
        detailed.push(detail.name)
      }
    }

    expect detailed == ["A"] + accented and second.json_at("next") == "null"
  })
}

test "a review is out of date once a sample has been added" {
  with_latin(() => {
    id = proposed([set_width("A", :units(610))])
    seen = review(id).int_at("revision")
    expect add_sample("A", admin()).status() == 201
    expect_conflict(accept_at(id, seen, admin()), "stale_revision")
  })
}

test "malformed edits get 400" {
  with_latin(() => {
    for change in [
      `{"set_width":{"units":600.5}}`,
      `{"set_width":{"units":1000000001}}`,
      `{"set_width":{"from":"a/b"}}`,
      `{"set_anchors":{"top":{"x":-1000000001,"y":0}}}`,
      `{"set_anchors":{"":{"x":0,"y":0}}}`,
      `{"set_parts":[{"character":"A","place":{"attach":{"anchor":"a","to_part":0,"to_anchor":"a"}}}]}`,
      `{"add":{"typed_as":"ab","width":{"units":1}}}`,
      `{"add":{"typed_as":"\u0000","width":{"units":1}}}`,
      `{"add":{"width":{"units":1},"is_frozen":true}}`,
    ] {
      body = `{"title":"Bad","edits":[{"character":"new","change":` + change + `}]}`
      expect admin().post("/fonts/1/proposals", body).status() == 400
    }

    expect propose(admin(), []).status() == 400
  })
}

test "every kind of edit is stored and applied, in order" {
  with_latin(() => {
    expect accept(proposed(every_kind_of_edit("new"))).status() == 200
    saved = character("new")
    expect saved.int_at("shape.width") == 250
    expect saved.json_at("shape.box") == `{"left":10,"bottom":0,"right":590,"top":880}`
    expect saved.json_at("shape.anchors") == `{"bottom":{"x":0,"y":0},"top":{"x":300,"y":700}}`
    expect saved.int_at("shape.outlines.1.part") == 1
  })
}

test "two fonts agree with a plain model through a random history" (seed: u64) {
  set_time_limit(10m)
  with_server(() => history.play(admin(), seed))
}

test "a review shows just the paragraphs that would reflow, and accepting gives those lines" {
  with_small_font(() => {
    id = add_document(["i", "aa aà aa"], 450)
    expect revision() == 2
    (wider, narrower) =
      (proposed([set_width("a", :units(101))]), proposed([set_width("a", :units(99))]))

    for page in [review(wider, "?limit=1"), review(wider, "?after=aacute")] {
      expect page.json_at("documents")
        == `[{"id":1,"title":"Old","is_sealed":false,"paragraphs":[1],`
          + `"lines_before":3,"lines_after":4}]`
    }

    shown = review_of(id, wider, admin())
    after = [line(0, "aa", 202), line(3, "aà", 202), line(6, "aa", 202)]
    expect shown.int_at("revision") == 2 and shown.int_at("paragraphs.size") == 1
    expect shown.int_at("paragraphs.0.position") == 1
    expect lines_at(shown, "paragraphs.0.before") == [line(0, "aa aà", 450), line(6, "aa", 200)]
    expect lines_at(shown, "paragraphs.0.after") == after

    expect review(narrower).json_at("documents") == "[]"
    expect review_of(id, narrower, admin()).body == `{"revision":2,"version":0,"paragraphs":[]}`

    expect accept(wider).status() == 200
    expect lines_at(document(id), "paragraphs.1.lines") == after
  })
}

test "a document's review has the review's readers and refusals" {
  with_small_font(() => {
    (ann, bo) = (add_contributor("ann"), add_contributor("bo"))
    id = add_document(["aa"], 450)
    wider = propose(ann, [set_width("a", :units(300))]).int_at("id")
    expect [ann, admin(), bo, anonymous()].map(reader => review_of(id, wider, reader).status())
      == [200, 200, 404, 401]

    elsewhere = propose(ann, latin_edits, add_font("Italic")).int_at("id")
    expect review_of(id, elsewhere, ann).status() == 404
    expect review(elsewhere).json_at("documents") == "[]"

    expect freeze_at(["agrave"], 2, admin()).status() == 200
    expect_conflict(review_of(id, wider, ann), "frozen_width")
    expect review_of(id + 1, wider, ann).status() == 404
    expect reject(wider).status() == 204
    expect_conflict(review_of(id, wider, ann), "not_open")
  })
}

test "when a seal races a reflow or a deletion, only one gets in" {
  set_time_limit(5m)
  (is_deletion, sealer, delay) = (each(false, true), each(0, 1), each(0ms, 100ms))
  with_small_font(() => {
    id = add_document(["aa aà aa"], 450)
    wider = proposed([set_width("a", :units(101))])
    replies = tasks.map_index(2, i => {
      if i == sealer {
        wait(delay)
        return seal_at(id, 2, admin())
      }

      if is_deletion {
        admin().delete("/fonts/1/documents/{id}")
      } else {
        accept_at(wider, 2, admin())
      }
    })

    expect replies.count(reply => reply.status() < 300) == 1 and revision() == 3
    shown = document(id)
    if replies[sealer].status() == 200 {
      expect shown.json_at("is_sealed") == "true" and shown.int_at("paragraphs.0.lines.size") == 2
    } else if is_deletion {
      expect shown.status() == 404
    } else {
      expect shown.json_at("is_sealed") == "false" and shown.int_at("paragraphs.0.lines.size") == 3
    }
  })
}

test "two fonts' documents agree with a plain model through a random history" (seed: u64) {
  set_time_limit(10m)
  with_server(() => history.play_documents(admin(), seed))
}

test "accepting has to name the proposal's version, unless that's 0" {
  with_small_font(() => {
    (first, second) =
      (proposed([set_width("a", :units(101))]), proposed([set_width("i", :units(41))]))
    expect review(first).int_at("version") == 0 and accept(first).status() == 200

    run_sql("update proposal set version = 2 where id = {second}")
    for body in [`{"revision":2}`, `{"revision":2,"version":1}`, `{"revision":2,"version":3}`] {
      expect_conflict(admin().post("/proposals/{second}/accept", body), "stale_version")
    }

    expect_conflict(accept_at(second, 1, admin()), "stale_revision")
    expect admin().get("/proposals/{second}").int_at("version") == 2 and width_of("i") == 40
    expect accept_as_reviewed(second, review(second)).body == `{"revision":3}`
  })
}

test "an amendment replaces the title and the edits, and the proposal keeps its place" {
  with_small_font(() => {
    ann = add_contributor("ann")
    (id, second) = (propose(ann, wider_a).int_at("id"), propose(ann, wider_a).int_at("id"))
    (was, other) = (proposal(id), proposal(second).body)
    wait(1s)

    reply = amend(ann, id, wider_i, "Wider i")
    expect reply.status() == 200 and reply.body == ann.get("/proposals/{id}").body
    expect reply.text_at("title") == "Wider i" and edits_of(reply) == wider_i
    expect (was.int_at("version"), reply.int_at("version")) == (0, 1)
    for field in ["id", "font_id", "author_id", "created_at", "status"] {
      expect reply.json_at(field) == was.json_at(field)
    }

    expect ann.get("/fonts/1/proposals").int_at("items.0.id") == id
    expect names_at(review(id), "changed") == ["i"]
    expect proposal(second).body == other and revision() == 1 and width_of("i") == 40
  })
}

test "an amendment's reply is what GET shows, for every kind of edit" {
  with_latin(() => {
    id = proposed([set_width("A", :units(610))])
    reply = amend(admin(), id, every_kind_of_edit("new"))
    expect reply.body == proposal(id).body and edits_of(reply) == every_kind_of_edit("new")
  })
}

test "a proposal that's amended to spare a sealed document can be accepted" {
  with_small_font(() => {
    ann = add_contributor("ann")
    sealed = add_sealed(["aa aá aa"], 450)
    id = propose(ann, wider_a).int_at("id")
    expect review(id).int_at("documents.size") == 1

    expect amend(ann, id, wider_a + [set_width("space", :units(46))]).status() == 200
    shown = review(id)
    expect shown.json_at("documents") == "[]"
    expect review_of(sealed, id, admin()).body == `{"revision":3,"version":1,"paragraphs":[]}`
    expect accept_as_reviewed(id, shown).status() == 200
    expect lines_at(document(sealed), "paragraphs.0.lines")
      == [line(0, "aa aá", 450), line(6, "aa", 202)]
  })
}

test "a review from before an amendment can't be used to accept it" {
  with_small_font(() => {
    ann = add_contributor("ann")
    id = propose(ann, wider_a).int_at("id")
    var earlier = List<Reply>()
    for edits in [wider_i, wider_a, wider_a, wider_i] {
      earlier.push(review(id))
      expect amend(ann, id, edits).int_at("version") == earlier.size
      expect_conflict(accept(id), "stale_version")
      for shown in earlier {
        expect_conflict(accept_as_reviewed(id, shown), "stale_version")
      }
    }

    expect accept_as_reviewed(id, review(id)).int_at("revision") == 2
    expect (width_of("a"), width_of("i")) == (100, 41)
  })
}

test "an amendment has a new proposal's refusals, and one that's refused changes nothing" {
  with_small_font(() => {
    ann = add_contributor("ann")
    expect freeze_at(["aacute"], 1, admin()).status() == 200
    id = propose(ann, wider_i).int_at("id")
    was = proposal(id).body
    refused: List<(List<Edit>, Text)> = [
      (wider_a, "frozen_width"),
      ([set_width("i", :from("i"))], "cycle"),
    ]
    for (edits, code) in refused {
      reply = amend(ann, id, edits)
      expect_conflict(reply, code)
      expect reply.body == propose(ann, edits).body and proposal(id).body == was
    }

    sound = [remove("space")]
    for body in [
      `{"title":"None","edits":[]}`,
      `{"title":"None"}`,
      json.object().put("edits", sound).finish(),
      json.object().put("title", "").put("edits", sound).finish(),
      json.object().put("title", "\u{0}").put("edits", sound).finish(),
      json.object().put("title", "á".repeat(201)).put("edits", sound).finish(),
    ] {
      expect ann.put("/proposals/{id}", body).status() == 400 and proposal(id).body == was
    }

    expect amend(ann, id, sound, "á".repeat(200)).status() == 200
  })
}

test "a proposal that has come to be refused can be repaired" {
  with_small_font(() => {
    ann = add_contributor("ann")
    add_b = [add_letter("b", 'b', :units(90))]
    id = propose(ann, add_b).int_at("id")
    expect accept(proposed(add_b)).status() == 200
    expect_conflict(review(id), "already_exists")
    expect amend(ann, id, wider_i).status() == 200 and review(id).status() == 200
  })
}

test "only its author amends a proposal, and only while it's open, whatever the new edits are" {
  with_small_font(() => {
    ann = add_contributor("ann")
    (bo, mo) = (add_contributor("bo"), add_account("mo", :maintainer))
    ids = List.filled_by(4, _ => propose(ann, wider_a).int_at("id"))
    (open, accepted, rejected, withdrawn) = (ids[0], ids[1], ids[2], ids[3])
    expect accept(accepted).status() == 200
    expect reject(rejected).status() == 204
    expect ann.delete("/proposals/{withdrawn}").status() == 204

    was = all_rows()
    tried: List<List<Edit>> = [wider_i, [remove("b")], []]
    for edits in tried {
      expect [bo, mo, admin(), anonymous()].map(other => amend(other, open, edits).status())
        == [404, 404, 404, 401]
      for id in [accepted, rejected] {
        expect_conflict(amend(ann, id, edits), "not_open")
        expect amend(bo, id, edits).status() == 404 and amend(mo, id, edits).status() == 404
      }

      expect amend(ann, withdrawn, edits).status() == 404
    }

    expect all_rows() == was
  })
}

test "an author with 100 open proposals can go on amending them" {
  with_small_font(() => {
    ann = add_contributor("ann")
    ids = List.filled_by(100, _ => propose(ann, wider_a).int_at("id"))
    for edits in [wider_i, wider_a] { expect amend(ann, ids[0], edits).status() == 200 }
    expect_conflict(propose(ann, wider_a), "too_many_proposals")
  })
}

test "an amendment that races a decision or a withdrawal comes wholly before or after it" {
  set_time_limit(5m)
  rival = each("accept", "reject", "reject as reviewed", "withdraw")
  with_small_font(() => {
    ann = add_contributor("ann")
    try_head_starts(from: 0ms, step: 8ms, rounds: 20, head_start => {
      reviewed: List<Edit> = [set_width("a", :units(200 + head_start.ms()))]
      id = propose(ann, reviewed).int_at("id")
      shown = review(id)
      (amendment, other) = race(
        head_start,
        () => amend(ann, id, wider_i),
        () => {
          match rival {
            "accept" => accept_as_reviewed(id, shown)
            "reject" => reject(id)
            "reject as reviewed" => reject(id, `{"version":0}`)
            else => ann.delete("/proposals/{id}")
          }
        },
      )

      is_amended = amendment.status() == 200
      if rival is "accept" | "reject as reviewed" and is_amended {
        expect_conflict(other, "stale_version")
      } else {
        expect other.status() == if rival == "accept" { 200 } else { 204 }
      }

      if rival == "withdraw" {
        expect proposal(id).status() == 404 and (is_amended or amendment.status() == 404)
      } else {
        expect edits_of(proposal(id)) == if is_amended { wider_i } else { reviewed }
        if not is_amended { expect_conflict(amendment, "not_open") }
      }

      expect width_of("i") == 40  // Nobody reviewed the amendment.
      is_amended
    })
  })
}

test "what happens while an acceptance is being worked out comes wholly before or after it" {
  set_time_limit(5m)
  (rival, if_first, if_second) = each(
    ("amend", "stale_version", "not_open"),
    ("reject", "not_open", "not_open"),
    ("freeze", "stale_revision", "stale_revision"),
    ("seal", "stale_revision", "stale_revision"),
  )

  with_server(() => {
    ann = add_contributor("ann")
    try_head_starts(from: -120ms, step: 16ms, rounds: 16, head_start => {
      font_id = add_font_with("Font {head_start}", [add_letter("a", 'a', :units(100))])
      document_id = post_document(["aa"], 200, admin(), font_id).int_at("id")
      id = propose(ann, wider_a, font_id).int_at("id")
      (acceptance, other) = race(
        head_start,
        () => accept_at(id, 2, admin()),
        () => {
          match rival {
            "amend" => amend(ann, id, [set_width("a", :units(102))])
            "reject" => reject(id)
            "freeze" => freeze_at(["a"], 2, admin(), font_id)
            else => seal_at(document_id, 2, admin(), font_id)
          }
        },
      )

      is_accepted = acceptance.status() == 200
      if is_accepted {
        expect_conflict(other, if_second)
      } else {
        expect_conflict(acceptance, if_first)
        expect other.status() == if rival == "reject" { 204 } else { 200 }
      }

      expect (proposal(id).text_at("status") == "accepted") == is_accepted
      expect admin().get("/fonts/{font_id}/characters/a").int_at("shape.width")
        == if is_accepted { 101 } else { 100 }
      is_accepted
    })
  })
}

test "amendments that are sent at once each get a version of their own" {
  with_small_font(() => {
    ann = add_contributor("ann")
    id = propose(ann, wider_a).int_at("id")
    tried = List.filled_by(4, units => set_width("i", :units(units)))
    replies = tasks.map_index(4, i => amend(ann, id, [tried[i]], "Try {i}"))
    expect replies.map(reply => reply.int_at("version")).sorted() == [1, 2, 3, 4]
    for i, reply in replies {
      expect reply.text_at("title") == "Try {i}" and edits_of(reply) == [tried[i]]
      if reply.int_at("version") == 4 { expect proposal(id).body == reply.body }
    }
  })
}

test "a retry doesn't amend twice or undo a later amendment, whatever fails" {
  set_time_limit(5m)
  with_small_font(() => {
    ann = add_contributor("ann")
    id = propose(ann, wider_a).int_at("id")
    keyed = ann.with_header("idempotency-key", "k")
    _ = simulate(() => amend(keyed, id, wider_i))
    expect becomes_true(5m, () => amend(keyed, id, wider_i).end is :status(200))
    expect proposal(id).int_at("version") == 1 and edits_of(proposal(id)) == wider_i

    later = amend(ann, id, wider_a)
    expect amend(keyed, id, wider_i).int_at("version") == 1 and proposal(id).body == later.body
  })
}

test "proposals from before there were versions can be accepted as before, or amended" {
  rows: List<Sql> = [
    "insert into font (name) values ('Roman')",
    """
      insert into proposal (font_id, author_id, title, edits)
      select 1, 1, 'Old', '[\{"character":"a","change":\{"add":\{"width":\{"units":100}}}}]'
      from generate_series(1, 2)
      """,
  ]
  with_old_database(:before_proposal_versions, rows, () => {
    expect accept(1).status() == 200 and width_of("a") == 100
    expect amend(admin(), 2, wider_a).int_at("version") == 1
    expect accept_as_reviewed(2, review(2)).status() == 200 and width_of("a") == 101
  })
}

fn amended_proposal() -> Int {
  id = proposed(wider_a)
  expect amend(admin(), id, [set_width("a", :units(102))]).int_at("version") == 1
  id
}

test "a decision that names a version closes the proposal just if that's its version" {
  set_time_limit(5m)
  (decision, decided) = each(("accept", "accepted"), ("reject", "rejected"))
  with_small_font(() => {
    for amendments in 0..3 {
      for named in -1..=3 {
        id = proposed(wider_a)
        for _ in 0..amendments { expect amend(admin(), id, wider_a).status() == 200 }
        was = all_rows()
        body = json.object().put("revision", revision()).put("version", named).finish()
        reply = admin().post("/proposals/{id}/{decision}", body)
        if named == amendments {
          expect proposal(id).text_at("status") == decided
        } else {
          expect_conflict(reply, "stale_version")
          expect all_rows() == was
        }
      }
    }
  })
}

test "rejecting one version doesn't close another" {
  with_small_font(() => {
    id = amended_proposal()
    was = proposal(id).body
    expect_conflict(reject(id, `{"version": 0}`), "stale_version")
    for body in [`{"version": "x"}`, `{"version": null}`, `{"verison": 0}`, "0"] {
      expect reject(id, body).status() == 400
    }

    expect proposal(id).body == was and reject(id + 1, `{"version": 0}`).status() == 404
    expect reject(id, `{"revision": 999, "version": 1}`).status() == 204
    expect_conflict(reject(id, `{"version": 0}`), "not_open")
    for body in ["", `{}`, `{"revision": 999}`] {
      expect reject(amended_proposal(), body).status() == 204
    }
  })
}
