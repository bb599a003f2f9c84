// Ways to make requests overlap.
import tasks
import server/scenarios { Reply, TestClient, wait }
import ./clients { admin, issue_token }

// Sends two requests side by side, and returns their replies. The first gets a head start, which
// may be negative.
pub fn race(
  head_start: Duration,
  first: concurrent fn() -> Reply,
  second: concurrent fn() -> Reply,
) -> (Reply, Reply) {
  replies = tasks.map_index(2, i => {
    delay = if i == 0 { 0ms - head_start } else { head_start }
    if delay > 0ms { wait(delay) }
    if i == 0 { first() } else { second() }
  })

  (copy replies[0], copy replies[1])
}

// Plays a race again and again, with a longer head start each time. `play` returns whether the
// first request won. Each has to win sometimes, or the head starts have missed the close finishes.
pub fn try_head_starts(from: Duration, step: Duration, rounds: Size, play: fn(Duration) -> Bool) {
  outcomes = List.filled_by(rounds, round => play(from + step * round))
  expect outcomes.has(true) and outcomes.has(false)
}

// Sends a request slowly, and replaces account 2's token while its body is still arriving.
pub fn outlast_token(client: TestClient, method: Str, path: Str, body: Str) -> Reply {
  slow = client.with_slow_body(2s)
  (reply, replaced) = race(1s, () => slow.call(method, path, body), () => issue_token(admin(), 2))
  expect replaced.status() == 201
  reply
}
