// Scripts several hosts on a simulated network, fetches lot L1 from them, and notes when each is
// asked. The tests of fetching, of retrying and of the HTTP exchange share this.
import fake_net
import json
import tasks
import test_peers { Step, with_peers }
import web
import ./hosts_file { Tester }
import ./ledger { Limit }
import ./lot { DieBin, PassCopy, PassId }
import ./testers { fetch_lot }

// ## Replies

pub const host_date = "date: Sun, 06 Nov 1994 08:00:00 GMT\r\n"

pub fn status_line(status: Int) -> Text { "HTTP/1.1 {status} X\r\n" }
pub fn content_length(size: Int) -> Text { "content-length: {size}\r\n" }
pub fn wait_header(value: Str) -> Text { "retry-after: {value}\r\n" }
pub fn head_text(status: Int, headers: Str) -> Text { "{status_line(status)}{headers}\r\n" }

// Unlike `test_peers.response_steps`, this leaves the connection open, so that a client could reuse
// it.
pub fn reply(status: Int, body: Str = "", headers: Str = "", after_ms: Int = 5) -> List<Step> {
  [test_peers.send(after_ms, head_text(status, content_length(body.size) + headers) + body)]
}

// The head of a reply, whose body only comes if a later step sends it.
pub fn head_alone(status: Int, headers: Str = "", body_size: Int = 50, after_ms: Int = 5) -> Step {
  test_peers.send(after_ms, head_text(status, content_length(body_size) + headers))
}

// `rest` is all that comes after a reply's first two headers, until the connection closes.
pub fn back_off_and_then(status: Int, rest: [u8]) -> List<Step> {
  start = "{status_line(status)}{wait_header("30")}server: t0\r\n"
  [Step { action: :send(concat([start, rest])) }, Step { action: :close }]
}

pub fn pass_json(lot_id: Str, wafer: Int, pass: Int) -> Text {
  dies: List<DieBin> = [DieBin { x: 0, y: 0, bin: pass }]
  json.object().put("lot", lot_id).put("wafer", wafer).put("pass", pass).put("dies", dies).finish()
}

pub fn list_json(ids: List<PassId>) -> Text { json.object().put("passes", ids).finish() }

pub type AnyStatus = Int where 200 <= it <= 599

// Ways to ask for a wait of two minutes, which is longer than any that we'd choose ourselves.
pub type Wording = seconds | date | two_headers

pub table two_minutes(wording: Wording) -> Text {
  :seconds     => wait_header("120")
  :date        => host_date + wait_header("Sun, 06 Nov 1994 08:02:00 GMT")
  :two_headers => wait_header("0") + wait_header("120")
}

// ## Hosts

// A host that holds passes 1 to `passes` of one wafer, whose number is the host's position unless
// `wafer` gives it. `replies` replaces its replies to some requests, which it counts from 0.
pub data Script {
  limit: Limit = Limit { requests: 100, period: 1s },
  wafer: Int? = none,
  passes: Int = 1,
  replies: Map<Int, List<Step>> = Map(),
  dials: List<fake_net.ConnectOutcome> = [],
}

// A host that gives these replies in a row, from its request number `at`, and otherwise answers as
// usual. Request 0 is for its list, and if that comes, request n is for pass n.
pub fn answering(replies: [List<Step>], at: Int = 0, passes: Int = 1) -> Script {
  var script = Script { passes }
  for i, steps in replies { script.replies[at + i] = steps }
  script
}

// A host that fails the fetch after this long.
pub fn failing_after(ms: Int) -> Script { answering([reply(404, after_ms: ms)]) }

fn usual_reply(position: Int, script: Script, request: Str) -> List<Step> {
  wafer = script.wafer else position
  path = request.words().get(1) else panic("a request has a path")
  if path == "/lots/L1/passes" {
    passes = List.filled_by(script.passes, i => PassId { wafer, pass: i + 1 })
    return reply(200, list_json(passes))
  }

  pass = path.strip_prefix("/lots/L1/wafers/{wafer}/passes/")?.to_int() else return reply(404)
  reply(200, pass_json("L1", wafer, pass))
}

// ## Fetching from them

// `arrivals` has the times in ms at which each host got its requests.
pub data Run { passes: List<PassCopy>, problem: Text, arrivals: List<List<Int>> }

const first_port = 8000

// With `second_run`, another fetch starts after that long.
pub fn run(scripts: [Script], second_run: Duration? = none, may_skip: Bool = false) -> Run {
  urls: List<Url> = ["http://t0:8000", "http://t1:8001", "http://t2:8002"]
  var testers = List<Tester>(), servers = List<test_peers.Server>()
  for i, script in scripts {
    site = web.site(urls[i])
    testers.push(Tester { name: "t{i}", address: "t{i}:800{i}", site, limit: script.limit })
    servers.push(test_peers.Server { port: first_port + i, dials: script.dials })
  }

  var arrivals = List.filled(scripts.size, List<Int>())
  outcome = with_peers(
    100h,
    servers,
    [],
    (event, received) => {
      request = test_peers.read_http_message(edit received) else return []
      host = event.port - first_port
      count = arrivals[host].size
      arrivals[host].push(event.at_ms)
      scripts[host].replies.get(count) else usual_reply(host, scripts[host], request)
    },
    () => tasks.all(
      () => try_fetch(testers, may_skip),
      () => if second_run is some(delay) and tasks.sleep(delay) is :woke {
        _ = try_fetch(testers, may_skip)
      },
    ).0,
  )

  (passes, problem) = outcome.result else panic("the fetch didn't end")
  for i, script in scripts { expect_under_limit(script.limit, arrivals[i]) }
  Run { passes, problem, arrivals }
}

fn try_fetch(testers: [Tester], may_skip: Bool) -> (List<PassCopy>, Text) {
  (fetch_lot(testers, "L1", ".", may_skip), Text()) catch e { (List<PassCopy>(), "{e}") }
}

fn expect_under_limit(limit: Limit, arrivals: [Int]) {
  for start in arrivals {
    expect arrivals.count(at => start <= at <= start + limit.period.ms()) <= limit.requests
  }
}

pub fn in_seconds(times_ms: [Int]) -> List<Int> { times_ms.map(ms => ms / 1000) }
