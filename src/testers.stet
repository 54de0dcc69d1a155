// Fetches a lot's passes from the tester hosts. README.md describes their API.
import json { Json }
import system { unquoted_line }
import tasks
import web
import ./lot { DieBin, HeldPass, PassId }
import ./pacer { Limit, Pacer }

const request_timeout = 2m

// That's some 8 million dies in a pass. It only stops a broken host from filling our memory.
const max_reply_bytes = 256 << 20

pub data Tester { name: Text, site: web.Site, limit: Limit }

pub data FetchFailed { host: Text, problem: Text }

pub FetchFailed is Shown {
  fn text(self) -> LogLine { unquoted_line("host {@host}: {@problem}") }
}

data PassList is Json { passes: List<PassId> }
data PassReply is Json { lot: Text, wafer: Int, pass: Int, dies: List<DieBin> }

// The state of our dealings with one host. Hosts share nothing, so none can hold up another.
type Session { name: Text, api: web.Client, pacer: Pacer }

// Asks all the hosts at once. If any pass can't be fetched it fails, since one missing pass can
// change the bin of any die.
pub fn fetch_lot(testers: [Tester], lot_id: Str) -> List<HeldPass> {
  var passes = List<HeldPass>()
  for held in tasks.map(testers, tester => fetch_from(tester, lot_id)) { passes.append(held) }
  passes
}

fn fetch_from(tester: Tester, lot_id: Str) -> List<HeldPass> {
  var session = Session(tester), passes = List<HeldPass>()
  listed = session.get<PassList>("/lots/{lot_id}/passes", "the list of passes")
  for id in Set.of(listed.passes) { passes.push(session.fetch_pass(lot_id, id)) }
  passes
}

fn Session.new(tester: Tester) -> Session {
  // If a reused connection breaks, the client sends a GET again by itself, which the pacer wouldn't
  // count. So each request gets a new connection.
  api = web.Client { site: tester.site, network: web.Network { reuse: :never } }
  Session { name: tester.name, api, pacer: Pacer(tester.limit) }
}

fn Session.fetch_pass(edit self, lot_id: Str, id: PassId) -> HeldPass {
  subject = "pass {id.pass} of wafer {id.wafer}"
  reply = @get<PassReply>("/lots/{lot_id}/wafers/{id.wafer}/passes/{id.pass}", subject)
  if reply.lot != lot_id or reply.wafer != id.wafer or reply.pass != id.pass {
    sent = "pass {reply.pass} of wafer {reply.wafer} in lot {reply.lot}"
    fail @failure(subject, "it sent {sent}")
  }

  HeldPass { id, host: @name, dies: reply.dies }
}

fn Session.get<T: Json + Owned>(edit self, path: Url, subject: Str) -> T {
  request = web.Request { timeout: request_timeout, max_body: max_reply_bytes }
  sent = @pacer.in_turn(() => @api.send(path, request))
  :response(response) = sent else fail @failure(subject, sent.describe())
  if response.status != 200 { fail @failure(subject, "it answered {response.status}") }
  json.decode<T>(response.body) catch e { fail @failure(subject, "its reply is invalid: {e}") }
}

fn Session.failure(self, subject: Str, cause: Str) -> FetchFailed {
  FetchFailed { host: @name, problem: "can't get {subject}: {cause}" }
}
