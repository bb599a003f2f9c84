// Working out a large font takes seconds, and any contributor can ask for that. So such reads take
// turns, and pause often enough that a core's other requests go on.
import error
import serving
import server/db { Tx }
import server/marks
import server/slots

// This leaves most of the database's connections for other requests, and bounds the memory.
const max_at_once = 4
const max_wait = 15s

// Runs `f` on one snapshot of the database. Each account has one turn at a time.
pub fn read<R: Owned>(f: marks.Snapshot<Tx, R>) -> R {
  slots.run_when_free("fonts", () => max_at_once, max_wait, max_per_tenant: 1, () => read_next(f))
    else fail error.new(429, "Too many requests are waiting for their turn.", code: "busy")
}

// Like `read`, but it goes ahead of those that are waiting, so they can't get it refused. It may
// still wait for a running one to end, since long snapshots get a quarter of the connections.
pub fn read_next<R: Owned>(f: marks.Snapshot<Tx, R>) -> R {
  // The database would end a plain snapshot after 3 s with no statement.
  var no_output = ()
  db.long_snapshot(edit no_output, (tx, _) => serving.yielding(() => f(edit tx)))
}
