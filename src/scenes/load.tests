// Turns, and the limits on what one account can have under way. The scripts in test/ and slow/
// put real load on the built program.
import tasks
import server/scenarios { TestClient, wait }
import ../main
import ./helpers/clients { add_contributor, admin, holder_of, issue_token }
import ./helpers/edits { remove, set_width }
import ./helpers/requests { amend, propose, review, review_of }
import ./helpers/rows { all_rows, run_sql }
import ./helpers/setups { with_latin, with_texts }

with main

test "requests that wait for a turn all get one, and keep to the limit on open proposals" {
  set_time_limit(5m)
  with_latin(() => {
    authors = [add_contributor("ann"), add_contributor("bo")]
    run_sql("""
      insert into proposal (font_id, author_id, title, edits)
      select 1, 2, 'Old', '[]' from generate_series(1, 98)
      """)
    statuses =
      tasks.map_index(8, i => propose(authors[i / 4], [set_width("A", :units(610))]).status())
    expect statuses[..4].sorted() == [201, 201, 409, 409]
    expect statuses[4..] == [201, 201, 201, 201]
  })
}

test "the admin keeps to the limit on open proposals too" {
  with_latin(() => {
    run_sql("""
      insert into proposal (font_id, author_id, title, edits)
      select 1, 1, 'Old', '[]' from generate_series(1, 98)
      """)
    statuses = tasks.map_index(8, _ => propose(admin(), [set_width("A", :units(610))]).status())
    expect statuses.sorted() == [201, 201, 409, 409, 409, 409, 409, 409]
  })
}

// Runs `meanwhile` while 16 of this author's proposals are still arriving, and returns their
// statuses.
fn with_16_in_flight(author: TestClient, meanwhile: concurrent fn()) -> List<Int> {
  tasks
    .map_index(17, i => {
      if i < 16 {
        return some(propose(author.with_slow_body(10s), [set_width("A", :units(610))]).status())
      }

      wait(2s)
      meanwhile()
      none
    })
    .filter_map(status => status)
}

test "an account with 16 requests in flight gets 429 on every route, and others are served" {
  set_time_limit(5m)
  with_texts(() => {
    (ann, bo) = (add_contributor("ann"), add_contributor("bo"))
    id = propose(ann, [set_width("A", :units(610))]).int_at("id")
    statuses = with_16_in_flight(ann, () => {
      was = all_rows()
      for reply in [
        propose(ann, [remove("space")]),
        amend(ann, id, [remove("space")]),
        ann.delete("/proposals/{id}"),
        ann.get("/proposals/{id}"),
        ann.get("/proposals/{id}/review"),
        review_of(1, id, ann),
      ] {
        expect reply.status() == 429
      }

      for part in [
        "characters", "characters/A", "samples", "documents", "documents/1", "proposals",
      ] {
        expect ann.get("/fonts/1/{part}").status() == 429
      }

      expect all_rows() == was
      expect review(id).status() == 200 and propose(bo, [remove("space")]).status() == 201
    })

    expect statuses == List.filled(16, 201) and ann.get("/fonts").status() == 200
  })
}

test "requests that are in flight under a replaced token don't shut out its successor" {
  with_latin(() => {
    statuses = with_16_in_flight(add_contributor("ann"), () => {
      expect holder_of(issue_token(admin(), 2)).get("/fonts").status() == 200
    })

    expect statuses == List.filled(16, 401)
  })
}
