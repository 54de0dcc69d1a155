import sim
import system { FakeDisk, FakeLog }
import unix { FakeProcess }
import ./ledger { Period, RequestCount }

with Process = FakeProcess.new(), Fs, Disk, FileInfo, FileControl = FakeDisk.new()
with Log = FakeLog.new()

// Each pacer stands for a run. They're all for one host.
fn new_pacer(limit: Limit) -> Pacer { Pacer("t1", limit, HostFiles(".", "t1:80")) }

// Returns how long the next turn takes to come, in whole tenths of a second.
fn tenths_until_turn(pacer: Pacer, back_off: Duration = 0s) -> Int {
  sim.set_max_delay(0ms)  // The time that the disk takes would come off the next wait.
  start = Clock.monotonic()
  pacer.in_turn(2m, () => (Clock.monotonic() - start, back_off)).0.ms() / 100
}

test "the whole allowance can be used at once, and then the next request waits" {
  var pacer = new_pacer(Limit { requests: 2, period: 10s })
  var waits = List<Int>()
  for _ in 0..5 { waits.push(tenths_until_turn(pacer)) }
  expect waits == [0, 0, 101, 0, 101]
}

test "a short pause doesn't cut a long one short" {
  var pacer = new_pacer(Limit { requests: 9, period: 1s })
  pacer.pause(30s)
  pacer.pause(1s)
  expect tenths_until_turn(pacer) == 300
  expect tenths_until_turn(pacer) == 0
}

test "a pause doesn't free any allowance" {
  var pacer = new_pacer(Limit { requests: 1, period: 10s })
  expect tenths_until_turn(pacer) == 0
  pacer.pause(1s)
  expect tenths_until_turn(pacer) == 101
}

test "a back-off holds for other runs, and a pause doesn't" {
  limit = Limit { requests: 9, period: 1s }
  var pacer = new_pacer(limit)
  expect tenths_until_turn(pacer, back_off: 30s) == 0
  pacer.pause(1h)
  expect tenths_until_turn(new_pacer(limit)) == 300
}

test "a run with many requests doesn't keep another from its turn" {
  limit = Limit { requests: 99, period: 1s }
  busy = new_pacer(limit)
  (_, tenths) = tasks.all(
    () => for _ in 0..20 { _ = busy.in_turn(2m, () => (tasks.sleep(1s), 0s)) },
    () => {
      _ = tasks.sleep(500ms)
      tenths_until_turn(new_pacer(limit))
    },
  )

  expect tenths == 5
}

test "nothing is sent if the wait is canceled" {
  var pacer = new_pacer(Limit { requests: 1, period: 1s })
  pacer.pause(1h)
  expect tasks.limit_waits(1s, () => pacer.in_turn(2m, () => (0, 0s))) fails Canceled {}
}

test "wherever a cancel falls in a turn, no request begins after it" {
  (pacer, waits) = (new_pacer(Limit { requests: 9, period: 1s }), each(0..30))
  simulate(
    () => tasks.cancel_when(
      () => pacer.in_turn(2m, () => (Log.line("sent"), 0s)).0 catch _ {},
      () => {
        for _ in 0..waits { _ = tasks.sleep(0s) }
        Log.line("canceled")
      },
    )
  )

  expect Log.lines.last() == "canceled"
}

// The time that a request takes to reach the host, and that its reply takes to come back.
type Delay = Int where 0 <= it <= 1500
data Trip { out_ms: Delay, back_ms: Delay }

fn expect_under_limit(requests: RequestCount, period: Period, trips: [Trip]) {
  var pacer = new_pacer(Limit { requests, period }), arrivals = List<MonotonicTime>()
  for trip in trips {
    arrivals.push(
      pacer.in_turn(2m, () => {
        _ = tasks.sleep(1ms * trip.out_ms)
        arrival = Clock.monotonic()
        _ = tasks.sleep(1ms * trip.back_ms)
        (arrival, 0s)
      }).0
    )
  }

  for start in arrivals {
    expect arrivals.count(at => start <= at <= start + period) <= requests
  }
}

type SmallCount = Int where 1 <= it <= 4

test "however requests are delayed, they arrive under the limit" (
  requests: SmallCount,
  trips: List<Trip>,
) {
  expect_under_limit(requests, 1s, trips)
}

// Above 64, a ledger counts requests in batches.
test "a large limit is kept too" {
  trips = List.filled_by(700, i => Trip { out_ms: i % 7 * 10, back_ms: i % 3 })
  expect_under_limit(200, 1m, trips)
}
