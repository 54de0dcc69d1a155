// Fetches a lot's passes from the tester hosts. README.md describes their API.
import backoff
import json { Json }
import system { unquoted_line }
import tasks
import web
import ./exchange { Opened, describe, hides_headers }
import ./ledger { Limit }
import ./lot { DieBin, PassCopy, PassId }
import ./pacer { Pacer }
import ./retry_after { requested_wait }
import ./state { HostFiles, LedgerFile }

const first_retry_delay = 1s
const max_retry_delay = 1m

// These are counted for each request. A host that asks us to back off is working, so it gets more
// tries than one that fails.
const max_failures = 4
const max_back_offs = 20

// `address` is the host and port, in the one spelling that all runs use.
pub data Tester { name: Text, address: Text, site: web.Site, limit: Limit }

// A request was given up. `subject` is what it asked for.
pub data FetchFailed { host: Text, subject: Text, cause: Text }

pub FetchFailed is Shown {
  fn text(self) -> LogLine {
    unquoted_line("host {@host}: can't get {@subject}: {@cause}")
  }
}

// Every host that listed this pass skipped it.
pub data NoCopy { id: PassId }

pub NoCopy is Shown {
  fn text(self) -> LogLine {
    "no host could send pass {@id.pass} of wafer {@id.wafer}, and a result can't leave it out"
  }
}

// The HTTP client refuses an address that a server might take for another, such as one with %2e.
pub data BadAddress { host: Text }

pub BadAddress is Shown {
  fn text(self) -> LogLine {
    unquoted_line("the lot id and the URL of host {@host} don't make a valid address")
  }
}

data PassList is Json { passes: List<PassId> }
data PassReply is Json { lot: Text, wafer: Int, pass: Int, dies: List<DieBin> }

// The passes that a host listed, and those of them that it sent.
data Fetched { listed: List<PassId>, passes: List<PassCopy> }

// What came of one request. `wait` is what its Retry-After asks for, if it has one.
data Reply { sent: web.SendResult, wait: Duration? }

// A request is tried again after a back-off or a failure, up to the limit for each.
type Setback = back_off | failure | fatal

data Unusable { cause: Text, setback: Setback }

// The state of our dealings with one host. Hosts share nothing, so none can hold up another.
type Session {
  name: Text,
  api: web.Client,
  pacer: Pacer,
  may_be_backing_off: Bool = false,  // for a time that we couldn't read, so no wait is safe
}
  claim @api.retry is none and @api.network is some(network) and network.reuse is :never

// Asks all the hosts at once. If any pass can't be fetched it fails, since one missing pass can
// change the bin of any die. With `may_skip`, one host's copy of each pass is enough.
pub fn fetch_lot(
  testers: [Tester],
  lot_id: Str,
  state_folder: Path,
  may_skip: Bool,
) -> List<PassCopy> {
  // Each host has one session.
  claim fetch_from.calls.size <= testers.size
  claim before fetch_from(_, _, _, skips) { skips == may_skip }

  // It only succeeds if every host's session does, and it returns their passes and no others.
  claim if succeeds {
    every tester in testers {
      any fetch_from(asked, asked_lot, _, _) returned fetched {
        asked == tester
          and asked_lot == lot_id
          and every pass_copy in fetched.passes { result.has(pass_copy) }
      }
    }
  }

  claim if succeeds {
    every pass_copy in result {
      any fetch_from(_, _, _, _) returned fetched { fetched.passes.has(pass_copy) }
    }
  }

  // Whatever was skipped, it has every pass that any host listed.
  claim if succeeds {
    every fetch_from(_, _, _, _) returned fetched {
      every id in fetched.listed {
        any pass_copy in result { pass_copy.id == id }
      }
    }
  }

  // It only reports that a pass has no copy if a host listed it and none sent it.
  claim if fails NoCopy(lost) {
    (any fetch_from(_, _, _, _) returned fetched { fetched.listed.has(lost.id) })
      and every fetch_from(_, _, _, _) returned fetched {
        every pass_copy in fetched.passes { pass_copy.id != lost.id }
      }
  }

  var passes = List<PassCopy>(), listed = List<PassId>()
  by_host = tasks.map(testers, tester => fetch_from(tester, lot_id, state_folder, may_skip))
  spec all = by_host
  prove every i, tester in testers {
    any fetch_from(asked, asked_lot, _, _) returned fetched {
      asked == tester and asked_lot == lot_id and fetched == all[i]
    }
  }

  prove every fetch_from(_, _, _, _) returned fetched { all.has(fetched) }

  for at, fetched in take by_host {
    invariant every id in listed {
      any earlier in all[..at] { earlier.listed.has(id) }
    }

    invariant every earlier in all[..at] {
      (every pass_copy in earlier.passes { passes.has(pass_copy) })
        and every id in earlier.listed { listed.has(id) }
    }

    listed.append(fetched.listed)
    passes.append(fetched.passes)
  }

  if first_without_copy(listed, passes) is some(id) { fail NoCopy { id } }
  passes
}

fn first_without_copy(listed: [PassId], passes: [PassCopy]) -> PassId? {
  claim if result is some(id) {
    listed.has(id) and every pass_copy in passes { pass_copy.id != id }
  } else {
    every id in listed {
      any pass_copy in passes { pass_copy.id == id }
    }
  }

  sent = Set.of(passes.map(pass_copy => pass_copy.id))
  listed.first_where(id => not sent.has(id))
}

fn fetch_from(tester: Tester, lot_id: Str, state_folder: Path, may_skip: Bool) -> Fetched {
  // Every request goes to this host, under one pacer that has this host's limit and ledger.
  claim Pacer.new.calls.size <= 1
  claim before Session.ask(session, _, _) {
    session.api.site == tester.site
      and session.pacer.limit == tester.limit
      and session.pacer.files == HostFiles(state_folder, tester.address)
  }

  // No request follows a reply whose headers we couldn't see.
  claim before Session.ask(_, _, _) {
    every Session.ask returned earlier { not hides_headers(earlier.sent) }
  }

  // The client makes no further requests of its own, which the pacer wouldn't count.
  claim before web.Client.open(api, _, call, _) {
    api.retry is none
      and call.max_redirects == 0
      and api.network is some(network)
      and network.reuse is :never
  }

  // Each pass that the host lists is fetched, once, unless it's warned of as skipped.
  claim if succeeds {
    any Session.get<PassList> returned listed {
      result.listed == listed.passes
        and result.passes.all_distinct(pass_copy => pass_copy.id)
        and (every id in listed.passes {
          warn_of_skip(tester.name, id, _) called
            or any pass_copy in result.passes { pass_copy.id == id }
        })
        and every pass_copy in result.passes { listed.passes.has(pass_copy.id) }
    }
  }

  // A host is only taken to hold no passes if it wasn't asking us to wait when it said so.
  claim if succeeds and result.listed.is_empty() {
    last Session.ask returned reply and reply.wait is none
  }

  // It only skips if it may, and it returns no pass that it said it skipped.
  claim if not may_skip { warn_of_skip never called }
  claim if succeeds {
    every pass_copy in result.passes {
      every warn_of_skip(_, skipped, _) returned _ { skipped != pass_copy.id }
    }
  }

  // Each has the dies of a reply that's for that lot, wafer and pass.
  claim if succeeds {
    every pass_copy in result.passes {
      pass_copy.host == tester.name
        and any Session.get<PassReply> returned reply {
          reply.lot == lot_id
            and reply.wafer == pass_copy.id.wafer
            and reply.pass == pass_copy.id.pass
            and reply.dies == pass_copy.dies
        }
    }
  }

  var session = Session(tester, state_folder), passes = List<PassCopy>()
  listed = fetch_list(edit session, lot_id)
  ids = Set.of(listed.passes).keys()
  for at, id in ids {
    invariant session.may_be_backing_off
      or every Session.ask returned earlier { not hides_headers(earlier.sent) }
    invariant passes.all_distinct(pass_copy => pass_copy.id)
    invariant every pass_copy in passes { ids[..at].has(pass_copy.id) }
    invariant every warn_of_skip(_, skipped, _) returned _ { ids[..at].has(skipped) }
    invariant every pass_copy in passes {
      every warn_of_skip(_, skipped, _) returned _ { skipped != pass_copy.id }
    }

    invariant every done in ids[..at] {
      warn_of_skip(tester.name, done, _) called or any pass_copy in passes { pass_copy.id == done }
    }

    pass_copy = fetch_pass(edit session, lot_id, id) catch FetchFailed(given_up) {
      // A request that ends because another host has failed the run says nothing about this one.
      if not may_skip or tasks.is_canceled() { fail given_up }
      warn_of_skip(tester.name, id, given_up.cause)
      continue
    }

    passes.push(pass_copy)
  }

  Fetched { listed: listed.passes, passes }
}

fn warn_of_skip(host: Str, id: PassId, cause: Str) {
  claim Log.line.calls.size == 1

  skipped = unquoted_line("pass {id.pass} of wafer {id.wafer} on host {host}: {cause}")
  Log.line("warning: skipped {skipped}")
}

fn Session.new(tester: Tester, state_folder: Path) -> Session {
  api = exchange.new_client(tester.site)
  files = HostFiles(state_folder, tester.address)
  Session { name: tester.name, api, pacer: Pacer(tester.name, tester.limit, files) }
}

// A busy host may send an empty list in place of its real one.
fn fetch_list(edit session: Session, lot_id: Str) -> PassList {
  session.get<PassList>("/lots/{lot_id}/passes", "the list of passes", (list, is_busy) => {
    if is_busy and list.passes.is_empty() { "it asked us to wait, and listed none" } else { none }
  })
}

fn fetch_pass(edit session: Session, lot_id: Str, id: PassId) -> PassCopy {
  subject = "pass {id.pass} of wafer {id.wafer}"
  path: Url = "/lots/{lot_id}/wafers/{id.wafer}/passes/{id.pass}"
  reply = session.get<PassReply>(path, subject, (sent, _) => sent.mismatch(lot_id, id))
  PassCopy { id, host: session.name, dies: reply.dies }
}

fn PassReply.mismatch(self, lot_id: Str, id: PassId) -> Text? {
  if @lot == lot_id and @wafer == id.wafer and @pass == id.pass { return none }
  "it sent pass {@pass} of wafer {@wafer} in lot {@lot}"
}

// Asks for `path` until a usable answer comes, or the request is given up. `objection` gives any
// cause to refuse an answer. It's also told whether the host was busy, which means that the reply
// had a Retry-After.
fn Session.get<T: Json + Owned>(
  edit self,
  path: Url,
  subject: Str,
  objection: pure fn(T, Bool) -> Text?,
) -> T {
  // It only uses a reply whose status says that it's all of what was asked for.
  claim if succeeds {
    last Session.ask returned reply
      and reply.sent is :response(response)
      and response.status is 200 | 203
  }

  // It never returns an answer that there's an objection to.
  claim if succeeds {
    last Session.ask returned reply and objection(result, reply.wait is not none) is none
  }

  if @may_be_backing_off {
    fail @failure(subject, "it wasn't asked, since an earlier reply may have hidden a back-off")
  }

  var failures = 0, back_offs = 0
  loop {
    invariant not @may_be_backing_off
    invariant every Session.ask returned earlier { not hides_headers(earlier.sent) }

    tries = failures + back_offs + 1
    retry_delay = backoff.delay_after(tries, first_retry_delay, max_retry_delay)
    reply = @ask(path, retry_delay)
    if hides_headers(reply.sent) { @may_be_backing_off = true }
    if reply.sent is :invalid(_) { fail BadAddress { host: @name } }

    Unusable { cause, setback } = { return reply.answer<T>(objection) } catch unusable { unusable }
    match setback {
      :back_off => back_offs += 1
      :failure => failures += 1
      :fatal => fail @failure(subject, cause)
    }

    if failures == max_failures or back_offs == max_back_offs {
      fail @failure(subject, "{cause} (tried {tries} times)")
    }

    @pacer.pause(retry_delay)
  }
}

fn Reply.answer<T: Json + Owned>(self, objection: pure fn(T, Bool) -> Text?) -> T {
  :response(response) = @sent else fail @unusable(describe(@sent))

  // A 203 is a 200 that a proxy has passed on. Any other 2xx holds a part of the answer at most.
  if response.status is not 200 | 203 { fail @unusable(describe(@sent)) }
  answer = json.decode<T>(response.body) catch e { fail @unusable("its reply is invalid: {e}") }

  // This came whole, so only a host that's busy might answer differently next time.
  is_busy = @wait is not none
  cause = objection(answer, is_busy) else return answer
  fail Unusable { cause, setback: if is_busy { :back_off } else { :fatal } }
}

fn Reply.unusable(self, cause: Str) -> Unusable { Unusable { cause, setback: @classify() } }

// Decides what to make of a reply that has no answer in it.
fn Reply.classify(self) -> Setback {
  // No wait mends a wrong URL or a body that's too large.
  if @sent.status() is some(300..=399 | 404) or @sent is :too_large(_, :body) { return :fatal }

  if hides_headers(@sent) { return :fatal }

  // The verdict only heeds a Retry-After with a few statuses.
  if @wait is not none { return :back_off }

  match web.verdict(exchange.request, @sent) {
    // If a reply has no length, a body that can't be decoded is the only sign that it broke off.
    :done(response) => if response.maybe_truncated { :failure } else { :fatal }
    :give_up(_, _) => :fatal
    :busy(_) => :back_off
    :retry(_) | :outcome_unknown(_) => :failure
  }
}

// Makes one request, when the host's limit allows it, and notes any back-off that comes with it.
fn Session.ask(edit self, path: Url, retry_delay: Duration) -> Reply {
  // There's one request at most. It's only sent once it has been saved, in a ledger that's up to
  // date and allows it. The 3m is `exchange.request_timeout` plus the pacer's
  // `slow_save_allowance`. It's written out because README.md gives it, so that a cut in either one
  // fails the proof.
  claim exchange.open.calls.size <= 1
  claim before exchange.open(_, _) {
    last LedgerFile.save(_, saved) returned _
      and saved.allows_request(old @pacer.limit)
      and saved.has_open_request(old @pacer.limit, 3m)
      and last pacer.read_clock returned saved.now
  }

  // It returns a wait exactly if the reply's own headers have a Retry-After.
  claim if succeeds {
    any exchange.open returned opened {
      (result.wait is not none) == opened.headers().has("retry-after")
    }
  }

  // It counts from a time after the reply came, and so does any back-off, unless that save fails.
  claim if succeeds { LedgerFile.save never failed }
  claim before requested_wait(headers, _) {
    any exchange.open returned opened { headers == opened.headers() }
  }

  claim after exchange.open(_, _) returned _ {
    LedgerFile.save failed _ or any requested_wait(_, _) returned wait {
      any LedgerFile.save(_, saved) returned _ {
        any pacer.read_clock returned end {
          saved.now == end and if wait is some(length) { saved.back_off_end >= end + length }
        }
      }
    }
  }

  // The turn ends before a large body is read, so that other runs needn't wait for that, and a kill
  // meanwhile can't lose a back-off.
  ((opened, wait), back_off) = @pacer.in_turn(exchange.request_timeout, () => {
    opened = exchange.open(@api, path)
    wait = requested_wait(opened.headers(), Clock.now())
    back_off = back_off_after(opened, wait, retry_delay)
    ((opened, wait), back_off)
  })

  sent = exchange.read_body(opened)
  if wait is some(length) { Log.line("host {@name} asks us to wait {length}") }

  // Even if this request is given up, the next mustn't take the back-off for an earlier run's.
  @pacer.pause(back_off)
  Reply { sent, wait }
}

// How long every run has to leave a host alone.
fn back_off_after(opened: Opened, wait: Duration?, retry_delay: Duration) -> Duration {
  wait else if opened is :over(sent) and sent.status() == 429 { retry_delay } else { 0s }
}

fn Session.failure(self, subject: Str, cause: Str) -> FetchFailed {
  FetchFailed { host: @name, subject, cause }
}
