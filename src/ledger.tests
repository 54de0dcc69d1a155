const two_in_10s = Limit { requests: 2, period: 10s }

// Each request ends as it's sent.
fn after_requests(limit: Limit, times: [Uptime], back_off: Duration = 0s) -> Ledger {
  var ledger = Ledger()
  for at in times {
    ledger.catch_up(at)
    ledger.begin_request(limit, 2m)
    ledger.end_request(at, back_off)
  }

  ledger
}

fn wait_at(take ledger: Ledger, now: Uptime, limit: Limit = two_in_10s) -> Duration? {
  ledger.catch_up(now)
  ledger.time_until_turn(limit)
}

test "a limit that could never be met, or can't be counted, is refused" {
  (requests, seconds) = each(("0", "1"), ("1", "0"), ("1", "-1"), ("1", "86401"))
  text = "\{\"requests\": {requests}, \"per_seconds\": {seconds}\}"
  expect json.decode<Limit>(text) fails json.Error { .. }
}

test "there's only a wait while the limit is used up" {
  expect wait_at(after_requests(two_in_10s, [1s]), 1s) is none

  full = after_requests(two_in_10s, [1s, 4s])
  expect wait_at(full, 5s) == 6100ms and wait_at(full, 11_100ms) is none
}

test "a back-off is waited out, though the limit has room" {
  ledger = after_requests(two_in_10s, [1s], 30s)
  expect wait_at(ledger, 11s) == 20s and wait_at(ledger, 31s) is none
}

test "a dead run's request counts from when it's found, or from its time limit" {
  limit = Limit { requests: 1, period: 10s }
  var ledger = Ledger()
  ledger.begin_request(limit, 2m)
  expect wait_at(ledger, 50s, limit) == 10_100ms
  expect wait_at(ledger, 125s, limit) == 5100ms
  expect wait_at(ledger, 1h, limit) is none
}

test "after a restart, the waits that were running go on from when the machine started" {
  expect wait_at(after_requests(two_in_10s, [9h], 10m), 1m) == 9m
  expect wait_at(after_requests(two_in_10s, [9h], 10m), 10m) is none
  expect wait_at(after_requests(two_in_10s, [9h, 9h + 1s]), 2s) == 7100ms

  var killed = after_requests(two_in_10s, [9h])
  killed.begin_request(two_in_10s, 2m)
  expect wait_at(killed, 2s) == 8100ms
}

test "a request counts against any limit, for the period of the one that it was sent under" {
  lax = Limit { requests: 9, period: 1s }
  var ledger = after_requests(two_in_10s, [0s, 0s])
  expect wait_at(ledger, 5s, lax) is none

  ledger.catch_up(5s)
  expect wait_at(ledger, 6s) == 4100ms
  expect wait_at(after_requests(lax, [0s, 0s]), 0s) == 1010ms
}

test "however many requests there are, a ledger stays small" {
  limit = Limit { requests: each(65, 1_000_000_000), period: each(1s, 1h) }
  expect after_requests(limit, List.filled_by(9000, i => Uptime(500ms * i))).batches.size <= 66
}

type Requests = Int where 1 <= it <= 3
type Seconds = Int where 0 <= it <= 12

type Step =
  | ask(took: Seconds, back_off: Seconds)
  | ask_and_die(took: Seconds)
  | idle(Seconds)
  | restart(off: Seconds)

// `real` is the true time, of which the ledger only sees the part since the last restart.
test "a ledger never allows too much, and only waits longer after a death or a restart" (
  requests: Requests,
  steps: List<Step>,
) {
  limit = Limit { requests, period: 10s }
  var ledger = Ledger(), real = 0s, booted = 0s, is_exact = true
  var ends = List<Duration>(), quiet_until = 0s
  for step in steps {
    ledger.catch_up(real - booted)
    has_room = real >= quiet_until and ends.count(end => real - end < 10_100ms) < requests
    may_ask = ledger.time_until_turn(limit) is none
    expect if may_ask { has_room } else { not (has_room and is_exact) }

    match step {
      :idle(seconds) => real += 1s * seconds
      :restart(off) => (real, booted, is_exact) = (real + 1s * off, real + 1s * off, false)
      :ask(took, back_off) => if may_ask {
        ledger.begin_request(limit, 12s)
        real += 1s * took
        ends.push(real)
        quiet_until = real + 1s * back_off
        ledger.end_request(real - booted, 1s * back_off)
      }
      :ask_and_die(took) => if may_ask {
        ledger.begin_request(limit, 12s)
        real += 1s * took
        ends.push(real)
        is_exact = false
      }
    }
  }
}
