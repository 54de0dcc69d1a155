import ./ledger { Period, RequestCount }

// Returns how long the next turn takes to come, in whole tenths of a second.
fn tenths_until_turn(edit pacer: Pacer) -> Int {
  start = Clock.monotonic()
  pacer.in_turn(() => Clock.monotonic() - start).ms() / 100
}

test "the whole allowance can be used at once, and then the next request waits" {
  var pacer = Pacer(Limit { requests: 2, period: 10s })
  var waits = List<Int>()
  for _ in 0..5 { waits.push(tenths_until_turn(edit pacer)) }
  expect waits == [0, 0, 101, 0, 101]
}

test "a short pause doesn't cut a long one short" {
  var pacer = Pacer(Limit { requests: 9, period: 1s })
  pacer.pause(30s)
  pacer.pause(1s)
  expect tenths_until_turn(edit pacer) == 300
  expect tenths_until_turn(edit pacer) == 0
}

test "a pause doesn't free any allowance" {
  var pacer = Pacer(Limit { requests: 1, period: 10s })
  expect tenths_until_turn(edit pacer) == 0
  pacer.pause(1s)
  expect tenths_until_turn(edit pacer) == 101
}

test "nothing is sent if the wait is canceled" {
  var pacer = Pacer(Limit { requests: 1, period: 1s })
  pacer.pause(1h)
  expect tasks.limit_waits(1s, () => pacer.in_turn(() => 0)) fails Canceled {}
}

// The time that a request takes to reach the host, and that its reply takes to come back.
type Delay = Int where 0 <= it <= 1500
data Trip { out_ms: Delay, back_ms: Delay }

fn expect_under_limit(requests: RequestCount, period: Period, trips: [Trip]) {
  var pacer = Pacer(Limit { requests, period }), arrivals = List<MonotonicTime>()
  for trip in trips {
    arrivals.push(pacer.in_turn(() => {
      _ = tasks.sleep(1ms * trip.out_ms)
      arrival = Clock.monotonic()
      _ = tasks.sleep(1ms * trip.back_ms)
      arrival
    }))
  }

  for start in arrivals {
    expect arrivals.count(at => start <= at <= start + period) <= requests
  }
}

type SmallCount = Int where 1 <= it <= 4

test "however requests are delayed, they arrive under the limit" (
  requests: SmallCount,
  trips: List<Trip>,
) {
  expect_under_limit(requests, 1s, trips)
}

// Above 64, a Window counts requests in groups.
test "a large limit is kept too" {
  trips = List.filled_by(700, i => Trip { out_ms: i % 7 * 10, back_ms: i % 3 })
  expect_under_limit(200, 1m, trips)
}
