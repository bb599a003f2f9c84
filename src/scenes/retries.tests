// A write that's repeated under its idempotency key is done once.
import tasks
import server/scenarios { becomes_true, checkpoint }
import ../main
import ./helpers/clients { add_account, add_contributor, admin }
import ./helpers/edits { set_width, wider_a, wider_i }
import ./helpers/requests {
  accept_at, amend, edits_of, proposal, propose, proposed, revision, width_of,
}
import ./helpers/setups { with_latin, with_small_font }

with main

test "a retry doesn't propose twice, whatever fails" {
  set_time_limit(5m)
  with_latin(() => {
    author = admin().with_header("idempotency-key", "k")
    wider = [set_width("A", :units(610))]
    _ = simulate(() => propose(author, wider))
    expect becomes_true(5m, () => propose(author, wider).end is :status(201))
    expect admin().get("/fonts/1/proposals?status=open").int_at("items.size") == 1
  })
}

test "a retry doesn't amend twice or undo a later amendment, whatever fails" {
  set_time_limit(5m)
  with_small_font(() => {
    ann = add_contributor("ann")
    id = propose(ann, wider_a).int_at("id")
    keyed = ann.with_header("idempotency-key", "k")
    _ = simulate(() => amend(keyed, id, wider_i))
    expect becomes_true(5m, () => amend(keyed, id, wider_i).end is :status(200))
    expect proposal(id).int_at("version") == 1 and edits_of(proposal(id)) == wider_i

    later = amend(ann, id, wider_a)
    expect amend(keyed, id, wider_i).int_at("version") == 1 and proposal(id).body == later.body
  })
}

test "a retry doesn't accept twice, whatever fails" {
  set_time_limit(5m)
  with_latin(() => {
    id = proposed([set_width("A", :units(610))])
    maintainer = admin().with_header("idempotency-key", "k")
    _ = simulate(() => accept_at(id, 1, maintainer))

    // A try that lost the database couldn't free its key. Until that lapses, a retry may be told
    // that the first is still running. Every 503 has the same body, so only the log says why.
    lapses_by = Clock.monotonic() + 15s
    var sent = checkpoint(), retry = accept_at(id, 1, maintainer)
    while retry.status() == 503 {
      expect sent.was_logged("503 it's running") and Clock.monotonic() <= lapses_by
      sent = checkpoint()
      retry = accept_at(id, 1, maintainer)
    }

    expect retry.status() == 200 and retry.body == `{"revision":2}`
    expect revision() == 2 and width_of("Acircumflex") == 610
  })
}

test "twins that are sent at once under one key get the same reply" {
  with_latin(() => {
    mo = add_account("mo", :maintainer)
    wider = [set_width("A", :units(610))]
    added = tasks.map_index(3, _ => propose(mo.with_header("idempotency-key", "p"), wider).body)
    expect added == List.filled(3, `{"id":2}`)
    accepted = tasks.map_index(3, _ => accept_at(2, 1, mo.with_header("idempotency-key", "a")).body)
    expect accepted == List.filled(3, `{"revision":2}`)
  })
}
