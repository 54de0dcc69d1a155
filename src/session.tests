// These tests script hosts that are slow, busy or failing, and look at when each is asked.
import client
import fake_net
import system { FakeDisk, FakeLog }
import test_peers { Step }
import unix { FakeProcess }
import ./ledger { Limit }
import ./scripted_hosts {
  AnyStatus, Script, Wording, answering, failing_after, head_alone, host_date, in_seconds, reply,
  run, two_minutes, wait_header,
}

with fake_net, Log = FakeLog.new(), Http = client.new_pool(quiet: true)
with Process = FakeProcess.new(), Fs, Disk, FileInfo, FileControl = FakeDisk.new()

// ## A host's limit

test "each host is asked as fast as its own limit allows, whatever the others' are" {
  outcome = run([
    Script { limit: Limit { requests: 1, period: 20s }, passes: 3 },
    Script { limit: Limit { requests: 2, period: 3s }, passes: 5 },
    Script { passes: 3 },
  ])
  expect outcome.arrivals.map(times => in_seconds(times))
    == [[0, 20, 40, 60], [0, 0, 3, 3, 6, 6], [0, 0, 0, 0]]
}

test "a request that's slow to connect doesn't arrive too close to the next" {
  limit = Limit { requests: 1, period: 5s }
  outcome = run([Script { limit, dials: [:delay(4000), :delay(0)] }])
  expect in_seconds(outcome.arrivals[0]) == [4, 9]
}

// ## Which replies are used

test "a reply that isn't a list of passes is refused" {
  body = each("<html>", `{}`, `{"passes": [{"wafer": 1, "pass": 0}]}`)
  expect run([answering([reply(200, body)])]).problem.contains("its reply is invalid")
}

test "a list that isn't ready isn't taken to mean that the host holds no passes" {
  outcome = run([Script {}, answering([reply(202, `{"passes": []}`)])])
  expect outcome.problem == "host t1: can't get the list of passes: it answered 202"
}

test "a part of a pass isn't taken for all of it" {
  partial = reply(206, `{"lot": "L1", "wafer": 0, "pass": 1, "dies": []}`)
  expect run([answering([partial], at: 1)]).problem
    == "host t0: can't get pass 1 of wafer 0: it answered 206"
}

// ## Backing off

test "a host that asks us to back off is left alone, and the others aren't held up" {
  busy = reply(each(429, 503, 500), headers: wait_header("30"))
  steady = Script { limit: Limit { requests: 1, period: 2s }, passes: 2 }
  outcome = run([answering([busy]), steady])
  expect outcome.arrivals.map(times => in_seconds(times)) == [[0, 30, 30], [0, 2, 4]]
  expect outcome.passes.size == 3
}

test "a back-off is honored when it comes with a good reply" {
  listed = reply(200, `{"passes": [{"wafer": 0, "pass": 1}]}`, wait_header("30"))
  expect in_seconds(run([answering([listed])]).arrivals[0]) == [0, 30]
}

test "of two Retry-After headers, the longer is honored" {
  (first, second) = each(("3", "30"), ("30", "3"), ("soon", "30"))
  busy = reply(429, headers: wait_header(first) + wait_header(second))
  expect in_seconds(run([answering([busy])]).arrivals[0]) == [0, 30, 30]
}

test "a Retry-After that can't be read is a wait of a minute" {
  busy = reply(429, headers: wait_header(each("30s", "soon", "")))
  expect in_seconds(run([answering([busy])]).arrivals[0]) == [0, 60, 60]
}

test "a Retry-After that can be read is preferred to one that can't" {
  busy = reply(429, headers: wait_header("soon") + wait_header("3"))
  expect in_seconds(run([answering([busy])]).arrivals[0]) == [0, 3, 3]
}

test "two Retry-After headers that a proxy has joined are still honored" {
  busy = reply(429, headers: wait_header("3, 30"))
  expect in_seconds(run([answering([busy])]).arrivals[0]) == [0, 30, 30]
}

// Python's email.utils.formatdate writes this, unless it's told to write GMT.
test "a back-off until a date with a numeric zone is honored" {
  busy = reply(429, headers: host_date + wait_header("Sun, 06 Nov 1994 08:02:00 -0000"))
  expect in_seconds(run([answering([busy])]).arrivals[0]) == [0, 120, 120]
}

test "a back-off until a date goes by the host's clock" {
  busy = reply(429, headers: two_minutes(:date))
  expect in_seconds(run([answering([busy])]).arrivals[0]) == [0, 120, 120]
}

test "a back-off of days isn't cut short" {
  busy = reply(429, headers: wait_header("200000"))
  expect in_seconds(run([answering([busy])]).arrivals[0]) == [0, 200_000, 200_000]
}

// ## Trying again, and giving up

test "without a Retry-After that asks for longer, each wait is twice the last" {
  busy = reply(429, headers: each("", wait_header("0")))
  expect in_seconds(run([answering([busy, busy, busy])]).arrivals[0]) == [0, 1, 3, 7, 7]
}

test "a host that never stops asking us to back off fails the fetch" {
  outcome = run([answering(List.filled(25, reply(429)))])
  expect outcome.problem
    == "host t0: can't get the list of passes: it answered 429 (tried 20 times)"
  expect outcome.arrivals[0].size == 20
}

test "a 403 with a Retry-After is a back-off" {
  outcome = run([answering([reply(403, headers: wait_header("30"))])])
  expect outcome.problem == "" and in_seconds(outcome.arrivals[0]) == [0, 30, 30]
}

test "a back-off until a date isn't counted as a failure if the host's clock is behind" {
  expect run([answering(List.filled(4, reply(503, headers: two_minutes(:date))))]).problem == ""
}

// A redirect or a 404 means that the hosts file has the wrong URL.
type Status = AnyStatus where it / 100 != 3 and it != 404
type Repeats = Int where 1 <= it <= 19

test "whatever its status, a Retry-After is waited out up to 19 times" (
  status: Status,
  wording: Wording,
  repeats: Repeats,
) {
  outcome = run([answering(List.filled(repeats, reply(status, headers: two_minutes(wording))))])
  expect outcome.problem == "" and outcome.passes.size == 1
  expect in_seconds(outcome.arrivals[0])[..=repeats] == List.filled_by(repeats + 1, i => 120 * i)
}

test "a redirect or a 404 ends the fetch, even with a Retry-After" {
  status = each(301, 307, 404)
  expect run([answering([reply(status, headers: wait_header("30"))])]).problem
    == "host t0: can't get the list of passes: it answered {status}"
}

test "a reply that's too large isn't fetched again, even with a Retry-After" {
  expect Reply { sent: :too_large(200, :body), wait: 1s }.classify() == :fatal
}

test "a host that keeps failing is tried four times" {
  outcome = run([answering(List.filled(9, reply(500)))])
  expect outcome.problem == "host t0: can't get the list of passes: it answered 500 (tried 4 times)"
  expect in_seconds(outcome.arrivals[0]) == [0, 1, 3, 7]
}

type Trouble = busy | broken | dropped | silent | cut_off | busy_and_cut_off
type RequestNumber = Int where 0 <= it <= 7
type Small = Int where 1 <= it <= 4
type Troubles = List<(RequestNumber, Trouble)> where it.size <= 3
data Plan { requests: Small, seconds: Small, passes: Small, troubles: Troubles }

fn Trouble.steps(self) -> List<Step> {
  match self {
    :busy => reply(429, headers: wait_header("9"))
    :broken => reply(500)
    :dropped => [Step { action: :reset }]
    :silent => []
    :cut_off => [head_alone(200), Step { action: :close }]
    :busy_and_cut_off => [head_alone(200, wait_header("9")), Step { action: :close }]
  }
}

fn Plan.script(self) -> Script {
  Script {
    limit: Limit { requests: @requests, period: 1s * @seconds },
    passes: @passes,
    replies: Map.of(@troubles, ((at, trouble)) => (Int(at), trouble.steps())),
  }
}

// `run` checks each host's limit.
test "through any few troubles, every pass comes and every host is respected" (plans: [Plan; 3]) {
  outcome = run(plans.map(plan => plan.script()))
  expect outcome.problem == "" and outcome.passes.size == plans.sum(plan => plan.passes)
  for host, plan in plans {
    times = outcome.arrivals[host]
    for at, trouble in Map.of_pairs(plan.troubles) {
      if trouble is :busy | :busy_and_cut_off and at < times.size {
        expect times[at + 1] - times[at] >= 9000
      }
    }
  }
}

// ## A second run

test "another run doesn't wait for a slow body, but does heed a back-off in its headers" {
  (headers, turn) = each(("", 1), (wait_header("30"), 30))
  stalled: List<Step> = [head_alone(200, headers)]
  expect in_seconds(run([answering([stalled])], second_run: 1s).arrivals[0])[..3] == [0, turn, turn]
}

test "a back-off that's on its way when another host ends the fetch still holds for the next run" {
  late = reply(429, headers: wait_header("30"), after_ms: 1500)
  outcome = run([answering([late]), answering([reply(404)])], second_run: 10s)
  expect outcome.problem.contains("404") and in_seconds(outcome.arrivals[0]) == [0, 31, 31]
}

test "a host that stalls only holds up a fetch that has failed until its request times out" {
  start = Clock.monotonic()
  expect run([answering([[]]), answering([reply(404)])]).problem.contains("404")
  expect (Clock.monotonic() - start).seconds() == 120
}

test "a back-off whose reply stalls as the fetch fails still holds for the next run" {
  stalled: List<Step> = [head_alone(each(200, 429), wait_header("30"))]
  outcome = run([answering([stalled]), failing_after(1000)], second_run: 10s)
  expect outcome.problem.contains("404") and outcome.arrivals[0][1] >= 30_000
}

test "a back-off that's slow to come as the fetch fails holds in full for the next run" {
  (seconds, is_body_slow) = (each(7, 100), each(false, true))
  head = head_alone(429, wait_header("600"), body_size: 2)
  slow: List<Step> = if is_body_slow {
    [head, test_peers.send(1000 * seconds, "no")]
  } else {
    [test_peers.send(1000 * seconds, ""), head, test_peers.send(5, "no")]
  }

  outcome = run([answering([slow]), failing_after(1000)], second_run: 1s * seconds + 500ms)
  expect outcome.problem == "host t1: can't get the list of passes: it answered 404"
  expect in_seconds(outcome.arrivals[0]) == [0, seconds + 600, seconds + 600]
  expect Log.lines == [
    "host t0 asks us to wait 600s",
    "host t0 asked an earlier run to back off, which has 600s left",
  ]
}

test "a fetch that has failed waits for a late 200's headers, but not for its body" {
  start = Clock.monotonic()
  late: List<Step> = [head_alone(200, after_ms: 7000)]
  expect run([answering([late]), failing_after(1000)]).problem.contains("404")
  expect (Clock.monotonic() - start).seconds() == 7
}

// Two of these in a row are still within a request's time limit.
type Lag = Int where 0 <= it <= 59_000

// A body that has no lag never comes.
data SlowReply { status: AnyStatus, seconds: u16, head_ms: Lag, body_ms: Lag? }

fn SlowReply.steps(self) -> List<Step> {
  head = head_alone(@status, wait_header("{@seconds}"), body_size: 2, after_ms: @head_ms)
  body = if @body_ms is some(ms) { [test_peers.send(ms, "no")] } else { List<Step>() }
  [head] + body
}

test "whenever another host fails, a back-off is kept in full and no request is begun" (
  slow: SlowReply,
  is_for_pass: Bool,
  failure_ms: Lag,
  may_skip: Bool,
) {
  // README.md's limits say that a redirect which breaks off sets no back-off for other runs.
  if slow.status / 100 == 3 and slow.body_ms is none { return }

  at = if is_for_pass { 1 } else { 0 }
  host = answering([slow.steps()], at, passes: 2)
  outcome = run([host, failing_after(1000 + failure_ms)], second_run: 3m, may_skip: may_skip)
  times = outcome.arrivals[0]
  expect outcome.problem != ""
  expect times[at + 1..].all(time => time >= times[at] + slow.head_ms + 1000 * Int(slow.seconds))
  expect times.last() is some(last) and last >= 180_000
  expect not times.any(time => 1100 + failure_ms < time < 180_000)
}
