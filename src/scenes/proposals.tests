// Proposing edits, and reading or withdrawing a proposal.
import ../core/designs { Design, Part }
import ../core/editing { Edit }
import ../core/geometry { Point, Units }
import ../main { with_server }
import ./helpers/clients { add_contributor, admin }
import ./helpers/edits { add, every_kind_of_edit, latin_edits, set_width }
import ./helpers/requests {
  accept, add_font, character, edits_of, expect_conflict, names_at, propose, proposed,
}
import ./helpers/rows { expect_broken }
import ./helpers/setups { with_b_from_a, with_latin }

with main

test "a proposal is seen by its author and by maintainers, and only its author withdraws it" {
  with_server(() => {
    (ann, bo) = (add_contributor("ann"), add_contributor("bo"))
    id = propose(ann, latin_edits, add_font("Roman")).int_at("id")
    for reader in [ann, admin()] {
      expect edits_of(reader.get("/proposals/{id}")) == latin_edits
      expect reader.get("/fonts/1/proposals?status=open").int_at("items.0.author_id") == 2
    }

    expect bo.get("/fonts/1/proposals").int_at("items.size") == 0
    expect bo.get("/proposals/{id}").status() == 404
    expect bo.get("/proposals/{id}/review").status() == 404
    expect bo.delete("/proposals/{id}").status() == 404
    expect ann.delete("/proposals/{id}").status() == 204
    expect ann.get("/proposals/{id}").status() == 404
  })
}

test "every kind of edit is stored and applied, in order" {
  with_latin(() => {
    expect accept(proposed(every_kind_of_edit("new"))).status() == 200
    saved = character("new")
    expect saved.int_at("shape.width") == 250
    expect saved.json_at("shape.box") == `{"left":10,"bottom":0,"right":590,"top":880}`
    expect saved.json_at("shape.anchors") == `{"bottom":{"x":0,"y":0},"top":{"x":300,"y":700}}`
    expect saved.int_at("shape.outlines.1.part") == 1
  })
}

test "a proposal with a cycle is refused, and the reply names the characters" {
  with_server(() => {
    expect propose(admin(), latin_edits).status() == 404

    reply =
      propose(admin(), latin_edits + [set_width("A", :from("Acircumflex"))], add_font("Roman"))
    expect_conflict(reply, "cycle")
    expect reply.json_at("characters") == `["A","Acircumflex"]`
    expect admin().get("/fonts/1/proposals").int_at("items.size") == 0
  })
}

test "an anchor that's only inherited can't be removed" {
  with_b_from_a(() => {
    reply = propose(admin(), [Edit { character: "b", change: :remove_anchor("top") }])
    expect_conflict(reply, "unknown_anchor")
    expect names_at(reply, "characters") == ["b"] and reply.text_at("anchor") == "top"
  })
}

fn place_a_in_b(x: Units) -> Edit {
  part = Part { character: "a", place: :at(Point { x, y: 0 }) }
  Edit { character: "b", change: :set_parts([part]) }
}

test "a part's outline may reach a billion units, and no further" {
  with_b_from_a(() => {
    expect propose(admin(), [place_a_in_b(999_999_910)]).status() == 201
    reply = propose(admin(), [place_a_in_b(999_999_911)])
    expect_conflict(reply, "out_of_range")
    expect names_at(reply, "characters") == ["b"]
  })
}

test "a character may have 32 outlines once it's expanded, and no more" {
  (a, c) = (Part { character: "a" }, Part { character: "c" })
  add_c = add("c", Design { width: :units(100), parts: List.filled(16, a) })
  with_b_from_a(() => {
    full = add("d", Design { width: :units(100), parts: [c, c] })
    expect propose(admin(), [add_c, full]).status() == 201

    reply = propose(admin(), [add_c, add("d", Design { width: :units(100), parts: [c, c, a] })])
    expect_conflict(reply, "too_large")
    expect names_at(reply, "characters") == ["d"]
  })
}

test "malformed edits get 400" {
  with_latin(() => {
    for change in [
      `{"set_width":{"units":600.5}}`,
      `{"set_width":{"units":1000000001}}`,
      `{"set_width":{"from":"a/b"}}`,
      `{"set_anchors":{"top":{"x":-1000000001,"y":0}}}`,
      `{"set_anchors":{"":{"x":0,"y":0}}}`,
      `{"set_parts":[{"character":"A","place":{"attach":{"anchor":"a","to_part":0,"to_anchor":"a"}}}]}`,
      `{"add":{"typed_as":"ab","width":{"units":1}}}`,
      `{"add":{"typed_as":"\u0000","width":{"units":1}}}`,
      `{"add":{"width":{"units":1},"is_frozen":true}}`,
    ] {
      body = `{"title":"Bad","edits":[{"character":"new","change":` + change + `}]}`
      expect admin().post("/fonts/1/proposals", body).status() == 400
    }

    expect propose(admin(), []).status() == 400
  })
}

test "the database refuses to rewrite, move or reopen a proposal" {
  with_latin(() => {
    expect add_font("Italic") == 2 and proposed([set_width("A", :units(610))]) == 2
    expect_broken("decision_is_final", "update proposal set status = 'open' where id = 1")
    expect_broken("edits_are_versioned", "update proposal set edits = '[]' where id = 2")
    expect_broken("edits_are_versioned", "update proposal set font_id = 2 where id = 2")
    expect_broken(
      "edits_are_versioned",
      "update proposal set font_id = 2, version = 1 where id = 2",
    )
    expect_broken("edits_are_versioned", "update proposal set version = -1 where id = 2")
    expect_broken("decision_is_final", "update proposal set edits = '[]', version = 1 where id = 1")
  })
}
