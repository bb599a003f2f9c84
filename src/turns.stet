// Working out a large font takes seconds, and any contributor can ask for that. So such reads take
// turns, and pause often enough that a core's other requests go on.
import error
import runtime
import serving
import server/db { Tx }
import server/marks
import server/slots

// This leaves most of the database's connections for other requests.
const max_at_once = 4
const max_wait = 15s

// The largest font takes about half of this, and the server stops requests before memory is full.
const memory_for_each = 900 << 20

// Runs `f` on one snapshot of the database. Each account has one turn at a time.
pub fn read<R: Owned>(f: marks.Snapshot<Tx, R>) -> R {
  slots.run_when_free(
    "fonts",
    () => max_at_once,
    max_wait,
    max_per_tenant: 1,
    () => read_out_of_turn(f),
  ) else fail busy()
}

// Like `read`, but it goes ahead of those that are waiting for a turn, so they can't get it
// refused. It waits for memory for as long as its request may take.
pub fn read_out_of_turn<R: Owned>(f: marks.Snapshot<Tx, R>) -> R {
  slots.run_when_free("memory", () => how_many_fit(), forever, () => {
    // The database would end a plain snapshot after 3 s with no statement.
    var no_output = ()
    db.long_snapshot(edit no_output, (tx, _) => serving.yielding(() => f(edit tx)))
  }) else fail busy()
}

// With fewer than two, one account would keep everyone else waiting.
fn how_many_fit() -> Int {
  limit = runtime.read(:memory_limit) else return max_at_once
  (limit / memory_for_each).clamp(2, max_at_once)
}

fn busy() -> error.Error {
  error.new(429, "Too many requests are waiting for their turn.", code: "busy")
}
