// These tests script several hosts, and look at which passes are fetched or skipped.
import client
import fake_net
import system { FakeDisk, FakeLog }
import test_peers { Step }
import unix { FakeProcess }
import ./ledger { Limit }
import ./scripted_hosts {
  AnyStatus, Run, Script, Wording, answering, back_off_and_then, content_length, failing_after,
  head_alone, in_seconds, list_json, pass_json, reply, run, two_minutes, wait_header,
}

with fake_net, Log = FakeLog.new(), Http = client.new_pool(quiet: true)
with Process = FakeProcess.new(), Fs, Disk, FileInfo, FileControl = FakeDisk.new()

fn warnings() -> List<Text> { Log.lines.filter(line => line.starts_with("warning")) }

// ## Gathering the passes

test "every pass is fetched from every host" {
  outcome = run([Script { passes: 2 }, Script { passes: 0 }, Script {}])
  expect outcome.passes.map(sent => (sent.host, sent.id.wafer, sent.id.pass, sent.dies[0].bin))
    == [("t0", 0, 1, 1), ("t0", 0, 2, 2), ("t2", 2, 1, 1)]
}

test "a pass that a host lists twice is fetched once" {
  listed = reply(200, `{"passes": [{"wafer": 0, "pass": 1}, {"wafer": 0, "pass": 1}]}`)
  outcome = run([answering([listed])])
  expect outcome.passes.size == 1 and outcome.arrivals[0].size == 2
}

test "a host that doesn't know the address fails the fetch, and the others stop" {
  slow = Script { limit: Limit { requests: 1, period: 1h } }
  outcome = run([slow, answering([reply(404)])])
  expect outcome.problem == "host t1: can't get the list of passes: it answered 404"
  expect outcome.arrivals.map(times => times.size) == [1, 1]
}

test "one pass that can't be fetched fails the fetch, though all the others came" {
  (at, status) = (each(1..=3), each(403, 404))
  spoiled = answering([reply(status)], at, passes: 3)
  expect run([Script {}, spoiled]).problem
    == "host t1: can't get pass {at} of wafer 1: it answered {status}"
}

test "a reply for another lot, wafer or pass is refused" {
  body = each(pass_json("L2", 0, 1), pass_json("L1", 1, 1), pass_json("L1", 0, 2))
  outcome = run([answering([reply(200, body)], at: 1)])
  expect outcome.problem.starts_with("host t0: can't get pass 1 of wafer 0: it sent pass ")
}

type Small = Int where 1 <= it <= 4

// What a busy host may send in place of its answer. Pass 2 of wafer 0 in lot L1 would be right.
type Filler = no_passes | pass(is_same_lot: Bool, wafer: Small, pass: Small) | junk(Text)
data BusyReply { filler: Filler, is_proxied: Bool, wording: Wording }
type BusyReplies = List<BusyReply> where it.size <= 19

fn BusyReply.steps(self) -> List<Step> {
  body = match @filler {
    :no_passes => list_json([])
    :pass(is_same_lot, wafer, pass) => {
      is_right = is_same_lot and (wafer, pass) == (1, 2)
      pass_json(if is_same_lot and not is_right { "L1" } else { "L2" }, wafer - 1, pass)
    }
    :junk(text) => text
  }

  reply(if @is_proxied { 203 } else { 200 }, body, two_minutes(@wording))
}

test "whatever a busy host sends in place of its answers, the same passes come" (
  for_list: BusyReplies,
  for_pass_2: BusyReplies,
  may_skip: Bool,
) {
  var host = Script { passes: 3 }
  for i, busy in for_list { host.replies[i] = busy.steps() }
  for i, busy in for_pass_2 { host.replies[for_list.size + 2 + i] = busy.steps() }

  outcome = run([host], may_skip: may_skip)
  times = outcome.arrivals[0]
  expect outcome.passes == run([Script { passes: 3 }]).passes and warnings().is_empty()
  expect times.size == 4 + host.replies.size
  for at, _ in host.replies { expect times[at + 1] - times[at] >= 120_000 }
}

// ## Skipping a pass

// A host with three passes of wafer 0. After its list and pass 1, its next replies are these.
fn spoiling_pass_2(replies: [List<Step>]) -> Script { answering(replies, at: 2, passes: 3) }

fn archive() -> Script { Script { wafer: 0, passes: 3 } }

fn Run.passes_from(self, host: Str) -> List<Int> {
  @passes.filter(pass_copy => pass_copy.host == host).map(pass_copy => Int(pass_copy.id.pass))
}

test "a pass is skipped for the same cause and after the same tries as fail a fetch" {
  dropped: List<Step> = [Step { action: :reset }]
  (bad, tries) = each(
    (reply(404), 1),
    (reply(403), 1),
    (reply(302), 1),
    (reply(206, pass_json("L1", 0, 2)), 1),
    (reply(200, "<html>"), 1),
    (reply(200, pass_json("L1", 0, 1)), 1),
    (reply(200, pass_json("L2\nwarning: forged", 0, 2)), 1),
    (reply(500), 4),
    (dropped, 4),
    (List<Step>(), 4),
    (reply(429), 20),
  )
  hosts = [spoiling_pass_2(List.filled(tries, bad)), archive()]
  stopped = run(hosts)
  cause = stopped.problem.strip_prefix("host t0: can't get pass 2 of wafer 0: ") else ""
  expect cause != "" and stopped.arrivals[0].size == 2 + tries and warnings().is_empty()

  outcome = run(hosts, may_skip: true)
  expect outcome.passes_from("t0") == [1, 3] and outcome.passes_from("t1") == [1, 2, 3]
  expect outcome.arrivals[0].size == 3 + tries
  expect warnings() == ["warning: skipped pass 2 of wafer 0 on host t0: {cause}"]
  expect not warnings()[0].contains("\n")
}

test "after a skip, the next pass is asked for at once, and gets all of its own tries" {
  outcome = run([spoiling_pass_2(List.filled(7, reply(500))), archive()], may_skip: true)
  expect outcome.passes_from("t0") == [1, 3]
  expect in_seconds(outcome.arrivals[0]) == [0, 0, 0, 1, 3, 7, 7, 8, 10, 14]
}

test "a pass that no other host sends fails the fetch, and its skips are warned of" {
  (other, skips) = each(
    (Script { wafer: 0, passes: 1 }, 1),
    (Script { wafer: 1, passes: 3 }, 1),
    (Script { ..spoiling_pass_2([reply(403)]), wafer: 0 }, 2),
  )
  expect run([spoiling_pass_2([reply(404)]), other], may_skip: true).problem
    == "no host could send pass 2 of wafer 0, and a result can't leave it out"
  expect warnings().size == skips
}

test "a list of passes is never skipped" {
  expect run([answering([reply(404)]), archive()], may_skip: true).problem
    == "host t0: can't get the list of passes: it answered 404"
  expect warnings().is_empty()
}

test "a request that's cut short when another host fails the fetch isn't a skip" {
  // The last of these would be the request's fourth failure.
  stalled = each(
    [List<Step>()],
    [[head_alone(200)]],
    [[head_alone(500)]],
    List.filled(3, reply(500)) + [List<Step>()],
  )
  outcome = run([spoiling_pass_2(stalled), failing_after(10_000)], may_skip: true)
  expect outcome.problem == "host t1: can't get the list of passes: it answered 404"
  expect outcome.arrivals[0].size == 2 + stalled.size and warnings().is_empty()
}

test "a back-off that comes with a skipped reply holds for the next pass" {
  bad = each(reply(404, headers: wait_header("30")), reply(302, headers: wait_header("30")), [
    head_alone(404, wait_header("30")),
    Step { action: :close },
  ])
  outcome = run([spoiling_pass_2([bad]), archive()], may_skip: true)
  expect outcome.passes_from("t0") == [1, 3] and in_seconds(outcome.arrivals[0]) == [0, 0, 0, 30]
}

test "a busy host's wrong pass is skipped at its 20th try, and that back-off holds too" {
  wrong = reply(200, pass_json("L1", 0, 1), wait_header("90"))
  outcome = run([spoiling_pass_2(List.filled(20, wrong)), archive()], may_skip: true)
  times = outcome.arrivals[0]
  expect outcome.passes_from("t0") == [1, 3] and (times[22] - times[21]) / 1000 == 90
  expect warnings().size == 1 and warnings()[0].ends_with("in lot L1 (tried 20 times)")
}

test "a skipped request's last 429 is waited out, and isn't put down to an earlier run" {
  times = run([spoiling_pass_2(List.filled(20, reply(429))), archive()], may_skip: true).arrivals[0]
  expect (times[22] - times[21]) / 1000 == 60
  expect Log.lines
    == ["warning: skipped pass 2 of wafer 0 on host t0: it answered 429 (tried 20 times)"]
}

test "a host whose reply may hide a back-off has its other passes skipped, unasked" {
  (status, rest) = each(
    (200, "content-len"),
    (429, "content-length: x\r\n\r\n"),
    (503, "a: b\r\n".repeat(2000) + "\r\n"),
    (302, "{content_length(50)}\r\n"),
  )
  host = spoiling_pass_2([back_off_and_then(status, rest)])
  outcome = run([host, archive()], may_skip: true)
  expect outcome.arrivals[0].size == 3
  expect outcome.passes_from("t0") == [1] and outcome.passes_from("t1") == [1, 2, 3]
  expect warnings().size == 2
    and warnings()[1]
      == "warning: skipped pass 3 of wafer 0 on host t0: it wasn't asked, "
        + "since an earlier reply may have hidden a back-off"

  expect run([host, Script { ..archive(), passes: 2 }], may_skip: true).problem
    .starts_with("no host could send pass 3 of wafer 0")
}

test "whatever follows a Retry-After, skipping its pass doesn't get the host asked sooner" (
  status: AnyStatus,
  rest: List<u8>,
  ends_headers: Bool,
) {
  start = if ends_headers { "{content_length(5)}\r\n" } else { "" }
  host = spoiling_pass_2([back_off_and_then(status, concat([start, rest]))])
  outcome = run([host, archive()], may_skip: true)
  expect outcome.problem == "" and outcome.arrivals[0].count(at => at < 30_000) == 3
}
