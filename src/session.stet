// Asks one host for what's wanted, within its limit, and tries again after a back-off or a failure.
import backoff
import json { Json }
import system { unquoted_line }
import web
import ./exchange { Opened, describe, hides_headers }
import ./hosts_file { Tester }
import ./pacer { Pacer }
import ./retry_after { requested_wait }
import ./state { HostFiles, LedgerFile }

const first_retry_delay = 1s
const max_retry_delay = 1m

// These are counted for each request. A host that asks us to back off is working, so it gets more
// tries than one that fails.
const max_failures = 4
const max_back_offs = 20

// A request was given up. `subject` is what it asked for.
pub data FetchFailed { host: Text, subject: Text, cause: Text }

pub FetchFailed is Shown {
  fn text(self) -> LogLine {
    unquoted_line("host {@host}: can't get {@subject}: {@cause}")
  }
}

// The HTTP client refuses an address that a server might take for another, such as one with %2e.
pub data BadAddress { host: Text }

pub BadAddress is Shown {
  fn text(self) -> LogLine {
    unquoted_line("the lot id and the URL of host {@host} don't make a valid address")
  }
}

// The state of our dealings with one host. Hosts share nothing, so none can hold up another.
pub type Session {
  pub readonly name: Text,
  pub readonly api: web.Client,
  pub readonly pacer: Pacer,

  // It may have asked for a wait that we couldn't read, so no wait is safe.
  pub readonly may_be_backing_off: Bool = false,
}
  claim @api.retry is none and @api.network is some(network) and network.reuse is :never

// What came of one request. `wait` is what its Retry-After asks for, if it has one.
pub data Reply { sent: web.SendResult, wait: Duration? }

// A request is tried again after a back-off or a failure, up to the limit for each.
type Setback = back_off | failure | fatal

data Unusable { cause: Text, setback: Setback }

pub fn Session.new(tester: Tester, state_folder: Path) -> Session {
  api = exchange.new_client(tester.site)
  files = HostFiles(state_folder, tester.address)
  Session { name: tester.name, api, pacer: Pacer(tester.name, tester.limit, files) }
}

// Asks for `path` until a usable answer comes, or the request is given up. `objection` gives any
// cause to refuse an answer. It's also told whether the host was busy, which means that the reply
// had a Retry-After.
pub fn Session.get<T: Json + Owned>(
  edit self,
  path: Url,
  subject: Str,
  objection: pure fn(T, Bool) -> Text?,
) -> T {
  // It only uses a reply whose status says that it's all of what was asked for.
  claim if succeeds {
    last Session.ask returned reply
      and reply.sent is :response(response)
      and response.status is 200 | 203
  }

  // It never returns an answer that there's an objection to.
  claim if succeeds {
    last Session.ask returned reply and objection(result, reply.wait is not none) is none
  }

  if @may_be_backing_off {
    fail @failure(subject, "it wasn't asked, since an earlier reply may have hidden a back-off")
  }

  var failures = 0, back_offs = 0
  loop {
    invariant not @may_be_backing_off
    invariant every Session.ask returned earlier { not hides_headers(earlier.sent) }

    tries = failures + back_offs + 1
    retry_delay = backoff.delay_after(tries, first_retry_delay, max_retry_delay)
    reply = @ask(path, retry_delay)
    if hides_headers(reply.sent) { @may_be_backing_off = true }
    if reply.sent is :invalid(_) { fail BadAddress { host: @name } }

    Unusable { cause, setback } = { return reply.answer<T>(objection) } catch unusable { unusable }
    match setback {
      :back_off => back_offs += 1
      :failure => failures += 1
      :fatal => fail @failure(subject, cause)
    }

    if failures == max_failures or back_offs == max_back_offs {
      fail @failure(subject, "{cause} (tried {tries} times)")
    }

    @pacer.pause(retry_delay)
  }
}

fn Session.failure(self, subject: Str, cause: Str) -> FetchFailed {
  FetchFailed { host: @name, subject, cause }
}

// Makes one request, when the host's limit allows it, and notes any back-off that comes with it.
fn Session.ask(edit self, path: Url, retry_delay: Duration) -> Reply {
  // There's one request at most. It's only sent once it has been saved, in a ledger that's up to
  // date and allows it. The 3m is `exchange.request_timeout` plus the pacer's
  // `slow_save_allowance`. It's written out because README.md gives it, so that a cut in either one
  // fails the proof.
  claim exchange.open.calls.size <= 1
  claim before exchange.open(_, _) {
    last LedgerFile.save(_, saved) returned _
      and saved.allows_request(old @pacer.limit)
      and saved.has_open_request(old @pacer.limit, 3m)
      and last pacer.read_clock returned saved.now
  }

  // It returns a wait exactly if the reply's own headers have a Retry-After.
  claim if succeeds {
    any exchange.open returned opened {
      (result.wait is not none) == opened.headers().has("retry-after")
    }
  }

  // It counts from a time after the reply came, and so does any back-off, unless that save fails.
  claim if succeeds { LedgerFile.save never failed }
  claim before requested_wait(headers, _) {
    any exchange.open returned opened { headers == opened.headers() }
  }

  claim after exchange.open(_, _) returned _ {
    LedgerFile.save failed _ or any requested_wait(_, _) returned wait {
      any LedgerFile.save(_, saved) returned _ {
        any pacer.read_clock returned end {
          saved.now == end and if wait is some(length) { saved.back_off_end >= end + length }
        }
      }
    }
  }

  // The turn ends before a large body is read, so that other runs needn't wait for that, and a kill
  // meanwhile can't lose a back-off.
  ((opened, wait), back_off) = @pacer.in_turn(exchange.request_timeout, () => {
    opened = exchange.open(@api, path)
    wait = requested_wait(opened.headers(), Clock.now())
    back_off = back_off_after(opened, wait, retry_delay)
    ((opened, wait), back_off)
  })

  sent = exchange.read_body(opened)
  if wait is some(length) { Log.line("host {@name} asks us to wait {length}") }

  // Even if this request is given up, the next mustn't take the back-off for an earlier run's.
  @pacer.pause(back_off)
  Reply { sent, wait }
}

// How long every run has to leave a host alone.
fn back_off_after(opened: Opened, wait: Duration?, retry_delay: Duration) -> Duration {
  wait else if opened is :over(sent) and sent.status() == 429 { retry_delay } else { 0s }
}

fn Reply.answer<T: Json + Owned>(self, objection: pure fn(T, Bool) -> Text?) -> T {
  :response(response) = @sent else fail @unusable(describe(@sent))

  // A 203 is a 200 that a proxy has passed on. Any other 2xx holds a part of the answer at most.
  if response.status is not 200 | 203 { fail @unusable(describe(@sent)) }
  answer = json.decode<T>(response.body) catch e { fail @unusable("its reply is invalid: {e}") }

  // This came whole, so only a host that's busy might answer differently next time.
  is_busy = @wait is not none
  cause = objection(answer, is_busy) else return answer
  fail Unusable { cause, setback: if is_busy { :back_off } else { :fatal } }
}

fn Reply.unusable(self, cause: Str) -> Unusable { Unusable { cause, setback: @classify() } }

// Decides what to make of a reply that has no answer in it.
fn Reply.classify(self) -> Setback {
  // No wait mends a wrong URL or a body that's too large.
  if @sent.status() is some(300..=399 | 404) or @sent is :too_large(_, :body) { return :fatal }

  if hides_headers(@sent) { return :fatal }

  // The verdict only heeds a Retry-After with a few statuses.
  if @wait is not none { return :back_off }

  match web.verdict(exchange.request, @sent) {
    // If a reply has no length, a body that can't be decoded is the only sign that it broke off.
    :done(response) => if response.maybe_truncated { :failure } else { :fatal }
    :give_up(_, _) => :fatal
    :busy(_) => :back_off
    :retry(_) | :outcome_unknown(_) => :failure
  }
}
