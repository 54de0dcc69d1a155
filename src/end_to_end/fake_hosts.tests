// Three fake hosts for the tests of the whole command. At each request, they check that their limit
// and their back-off have been kept.
import json
import server/scenarios { FakeResponse, PeerRequest, Peers, peer_address }
import /src/lot { PassCopy, PassId }
import /src/samples { sample_pass }

// Each host allows this many requests in any five seconds.
pub table Host | requests: Int {
  slow         | 1
  medium       | 2
  fast         | 50
}

pub const two_hosts: List<Host> = [:fast, :medium]

// It starts when the host answers.
pub data BackOff { start: MonotonicTime, length: Duration }

pub shared type Floor {
  pub lots: List<Text> = ["L1"],
  pub passes: List<PassCopy> = [],  // Each of those lots has these.
  pub replies: Map<(Text, Int), FakeResponse> = Map(),  // for a host's nth request, counted from 0
  pub damaged: Map<(Host, PassId), FakeResponse> = Map(),  // for every request for that pass
  pub arrivals: List<(Text, MonotonicTime)> = [],
  pub back_offs: Map<Host, BackOff> = Map(),  // each host's latest
}

pub Floor is Peers {
  fn respond(edit self, request: PeerRequest) -> FakeResponse {
    host = Host.from_name(request.peer) else panic("only these hosts have addresses")
    now = Clock.monotonic()  // A simulation may set the date back.
    earlier = @arrivals.count(((name, _)) => name == host.name)
    @arrivals.push((request.peer, now))
    expect @arrivals.count(((name, at)) => name == host.name and now - at <= 5s) <= host.requests
    if @back_offs.get(host) is some(asked) { expect now >= asked.start + asked.length }

    if @replies.get((host.name, earlier)) is some(reply) {
      if wait_asked_by(reply) is some(length) {
        @back_offs[host] = BackOff { start: now + 1ms * reply.delay_ms, length }
      }

      return reply
    }

    copies = @passes.filter(pass => pass.host == host.name)
    match request.route {
      ["GET", "lots", lot_id, "passes"] => {
        ids = copies.filter(_ => @lots.has(lot_id)).map(pass => pass.id)
        FakeResponse { body: json.object().put("passes", ids).finish() }
      }
      ["GET", "lots", lot_id, "wafers", wafer, "passes", number] if @lots.has(lot_id) => {
        pass = copies.first_where(each => "{each.id.wafer}/{each.id.pass}" == "{wafer}/{number}")
          else return FakeResponse { status: 404 }
        if @damaged.get((host, pass.id)) is some(reply) { return reply }
        head =
          json.object().put("lot", lot_id).put("wafer", pass.id.wafer).put("pass", pass.id.pass)
        FakeResponse { body: head.put("dies", pass.dies).finish() }
      }
      else => FakeResponse { status: 404 }
    }
  }
}

with Peers = Floor {}

fn wait_asked_by(reply: FakeResponse) -> Duration? {
  if reply.headers is [("retry-after", value)] { return 1s * (value.to_int() else 60) }
  if reply.status == 429 { 1s } else { none }
}

// ## Setting them up

// `bins` is written as for `sample_pass`.
pub fn add_pass(host: Host, wafer: Int, pass: Int, bins: Str = "") {
  Peers.passes.push(sample_pass(wafer, pass, bins, host.name))
}

pub fn damage(
  host: Host,
  wafer: Int,
  pass: Int,
  reply: FakeResponse = FakeResponse { status: 404 },
) {
  Peers.damaged[(host, PassId { wafer, pass })] = reply
}

pub fn busy(retry_after: Str) -> FakeResponse {
  FakeResponse { status: 429, headers: [("retry-after", retry_after)] }
}

// Each host is given with the name that the file has for it.
pub fn hosts_json(hosts: [(Host, Text)]) -> Text {
  entries = hosts.map(((host, name)) => {
    limit = json.object().put("requests", host.requests).put("per_seconds", 5).finish()
    json.object().put("name", name).put("url", peer_address(host.name)).raw("limit", limit).finish()
  })

  json.object().raw_list("hosts", entries).finish()
}

// ## Looking at what a run did

// When a host got each of its requests, in whole seconds from the first that any host got.
pub fn seconds_asked(host: Host) -> List<Int> {
  arrivals = Peers.arrivals
  arrivals.filter(((name, _)) => name == host.name).map(((_, at)) => (at - arrivals[0].1).seconds())
}

// The host's ledger, in a run that has `--state shared`.
pub fn ledger_of(host: Host) -> Text {
  "shared/{peer_address(host.name).trim_prefix("http://")}.ledger"
}

// ## A sample lot, whose one wafer has a pass on each host

pub fn add_sample_lot() {
  add_pass(:fast, 1, 3, "7 / 1")
  add_pass(:slow, 1, 1, "1 7 1 / 7")
  add_pass(:medium, 1, 2, ". 2 / 7")
}

pub const sample_tables = """
  Lot L1

  Wafer 1: pass 1 from slow, pass 2 from medium, pass 3 from fast

  Final bins: 3
  x  y  bin  pass
  0  0    1     1
  1  0    2     2
  0  1    1     3

  Refused retests: 1
  x  y  bin  pass  kept bin  kept pass  reason
  0  0    7     3         1          1  the kept bin is final

  Outside the grid: 1
  x  y  bin  pass
  2  0    1     1

  """
