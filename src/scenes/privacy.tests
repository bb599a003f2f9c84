// Who may use each route, and what one contributor can learn about another's proposals.
import server/access_test { Customer }
import server/scenarios { anonymous }
import server/test_db
import server/two_worlds
import ../main
import ./helpers/clients { add_contributor, admin, issue_token, post_account, with_token }
import ./helpers/edits { add_letter, every_kind_of_edit, set_width }
import ./helpers/requests {
  add_sample, amend, freeze_at, post_document, propose, reject, revision, seal_at,
}
import ./helpers/setups { add_font_with, with_texts }

with main

fn set_up_contributor(name: Str) -> Customer {
  contributor = add_contributor(name)

  // The names make each contributor's reviews differ, which is how a leak is recognized.
  wider = set_width("A", :units(600 + name.size))
  edits = every_kind_of_edit("{name}1") + every_kind_of_edit("{name}2") + [wider]
  for is_amended in [false, true] {
    added = propose(contributor, edits, title: name)
    expect added.status() == 201
    if is_amended {
      expect amend(contributor, added.int_at("id"), edits, name).status() == 200
    }
  }

  _ = contributor.get("/fonts/1/characters/A")
  for kind in ["proposals", "samples", "characters", "documents"] {
    list = "/fonts/1/{kind}"
    _ = contributor.get("{list}?after={contributor.get("{list}?limit=1").text_at("next")}")
  }

  maintainer_id = post_account(admin(), "maintainer", :maintainer).int_at("id")
  maintainer = with_token("maintainer", issue_token(admin(), maintainer_id).text_at("token"))

  // The test copies these requests. In font 1, they'd raise the revision in the other's reviews.
  font_id = add_font_with("Font {maintainer_id}", [add_letter("A", 'A', :units(600))])
  expect add_sample("A", admin(), font_id).status() == 201
  expect freeze_at(["A"], 2, admin(), font_id).status() == 200
  document_id = post_document(["A"], 600, admin(), font_id).int_at("id")
  expect seal_at(document_id, 4, admin(), font_id).status() == 200

  Customer {
    people: [contributor],
    staff: [admin(), maintainer],
    never_changes: [
      ([maintainer], "select * from account where role = 'maintainer' and id <> {maintainer_id}"),
    ],
    staff_only: [
      "/accounts/*",
      "POST /fonts",
      "/fonts/:font_id/freeze",
      "POST DELETE /fonts/:font_id/samples/*",
      "POST DELETE /fonts/:font_id/documents/*",
      "/proposals/:id/accept",
      "/proposals/:id/reject",
    ],
  }
}

// This finds each route by itself. It fails if a contributor can reach another's proposal, or use
// a route that's for maintainers, or if a maintainer can add or change another's account.
test "each route keeps contributors apart" {
  set_time_limit(10m)
  access_test.run(
    with_texts,
    set_up_contributor,
    [
      :shared("GET /fonts"),
      :shared("GET /fonts/:font_id"),
      :shared("GET /fonts/:font_id/characters/*"),
      :shared("GET /fonts/:font_id/samples"),
      :shared("GET /fonts/:font_id/documents/*"),
      :shared_input("/fonts/:font_id/proposals", "font_id"),
      :shared_input("GET /proposals/:id/review/documents/:document_id", "document_id"),
      :shared_input("POST /fonts/:font_id/proposals", "typed_as"),  // A digit here is no id.
    ],
    read_rows: test_db.rows,
  )
}

// Proposals are numbered in order, so Bo can tell that there is one.
test "a contributor can't tell what another has proposed" {
  set_time_limit(10m)
  two_worlds.run(with_texts, worlds => {
    (ann, bo) = (add_contributor("ann"), add_contributor("bo"))
    _ = worlds.secretly_either(
      owner: ann,
      outsiders: [bo, anonymous()],
      () => propose(ann, every_kind_of_edit("thorn"), title: "Icelandic"),
      () => propose(ann, [set_width("A", :units(610))], title: "Wider"),
    )

    // Only the second is now refused, so a refusal could give it away.
    expect freeze_at(["A"], revision(), admin()).status() == 200
    expect propose(bo, every_kind_of_edit("thorn")).status() == 201
  })
}

test "a contributor can't tell that another's proposal was rejected" {
  set_time_limit(10m)
  two_worlds.run(with_texts, worlds => {
    (ann, bo) = (add_contributor("ann"), add_contributor("bo"))
    id = propose(ann, [set_width("A", :units(610))]).int_at("id")
    _ = worlds.secretly(owner: ann, outsiders: [bo, anonymous()], () => reject(id))
  })
}
