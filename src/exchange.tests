// These tests script a host whose replies go wrong on their way.
import client
import fake_net
import system { FakeDisk, FakeLog }
import test_peers { Step }
import unix { FakeProcess }
import ./ledger { Limit }
import ./lot { DieBin }
import ./scripted_hosts {
  AnyStatus, Script, answering, back_off_and_then, content_length, head_alone, head_text,
  in_seconds, pass_json, reply, run, wait_header,
}

with fake_net, Log = FakeLog.new(), Http = client.new_pool(quiet: true)
with Process = FakeProcess.new(), Fs, Disk, FileInfo, FileControl = FakeDisk.new()

// ## A reply that breaks off or stalls

test "a back-off is honored when its reply breaks off" {
  head = head_alone(each(200, 429, 500, 503), wait_header("30"))
  broken: List<Step> = [head, Step { action: :close }]
  expect in_seconds(run([answering([broken])]).arrivals[0]) == [0, 30, 30]
}

test "a back-off is honored when its reply stalls until the request times out" {
  stalled: List<Step> = [head_alone(each(200, 429), wait_header("300"))]
  expect in_seconds(run([answering([stalled])]).arrivals[0]) == [0, 420, 420]
}

test "a reply that trickles in is given up after two minutes" {
  trickle = [head_alone(200)] + List.filled(40, test_peers.send(7000, " "))
  expect in_seconds(run([answering([trickle])]).arrivals[0]) == [0, 121, 121]
}

// The client doesn't show us such a reply's headers, so a retry could ignore its Retry-After.
test "a redirect isn't tried again, even if it breaks off" {
  broken: List<Step> = [head_alone(302, wait_header("30")), Step { action: :close }]
  outcome = run([answering([broken])])
  expect outcome.problem == "host t0: can't get the list of passes: it answered 302"
  expect outcome.arrivals[0].size == 1
}

test "a request whose connection is dropped counts against the limit" {
  dropped: List<Step> = [Step { action: each(test_peers.Action.close, test_peers.Action.reset) }]
  limit = Limit { requests: 1, period: 10s }
  outcome = run([Script { ..answering([dropped], at: 1), limit }])
  expect in_seconds(outcome.arrivals[0]) == [0, 10, 20] and outcome.passes.size == 1
}

test "a reply that has no length is asked for again if it breaks off" {
  broken: List<Step> = [test_peers.send(5, "HTTP/1.0 200 X\r\n\r\n\{"), Step { action: :close }]
  outcome = run([answering([broken])])
  expect outcome.problem == "" and outcome.passes.size == 1
}

// How a reply marks the end of its body.
type Framing = length | chunks | closing

// A reply whose connection closes after `sent` bytes of its body.
fn Framing.cut_reply(self, body: Str, sent: Int) -> List<Step> {
  start = match self {
    :length => head_text(200, content_length(body.size))
    :chunks => head_text(200, "transfer-encoding: chunked\r\n") + "{body.size.hex(1)}\r\n"
    :closing => head_text(200, "")
  }

  [test_peers.send(5, start + body.first_bytes(sent)), Step { action: :close }]
}

test "wherever a body breaks off, and however it's framed, the same passes come" {
  (at, body) = each((0, `{"passes": [{"wafer": 0, "pass": 1}]}`), (1, pass_json("L1", 0, 1)))
  broken = each(Framing.all).cut_reply(body, each(0..body.size))
  outcome = run([answering([broken], at)])
  expect outcome.problem == "" and outcome.arrivals[0].size == 3
  expect outcome.passes.map(pass_copy => pass_copy.dies) == [[DieBin { x: 0, y: 0, bin: 1 }]]
}

test "a wrong pass that has no length isn't taken to have broken off" {
  wrong = Framing.closing.cut_reply(pass_json("L1", 0, 2), 1000)
  outcome = run([answering([wrong], at: 1)])
  expect outcome.problem
    == "host t0: can't get pass 1 of wafer 0: it sent pass 2 of wafer 0 in lot L1"
  expect outcome.arrivals[0].size == 2
}

// ## Headers that can't be read

test "a host isn't asked during a back-off that came with two different lengths" {
  busy = reply(429, headers: wait_header("30") + content_length(5))
  expect run([answering([busy])]).arrivals[0].count(at => at < 30_000) == 1
}

fn expect_back_off_is_kept(status: Int, rest: [u8]) {
  steps = back_off_and_then(status, rest)
  expect run([answering([steps])]).arrivals[0].count(at => at < 30_000) == 1
}

test "no fault in the headers gets a host asked during its back-off" {
  rest = each(
    "",
    "content-len",
    "content-length: x\r\n\r\n",
    "transfer-encoding: gzip\r\n\r\n",
    "a: b\r\n".repeat(2000) + "\r\n",
    "a: {"b".repeat(300_000)}\r\n\r\n",
  )
  expect_back_off_is_kept(each(200, 302, 403, 429, 500, 503), rest)
}

test "whatever follows a Retry-After, the host is left alone" (status: AnyStatus, rest: List<u8>) {
  expect_back_off_is_kept(status, rest)
}
