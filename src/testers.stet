// Gathers a lot's passes from all the tester hosts. README.md describes their API.
import json { Json }
import system { unquoted_line }
import tasks
import web
import ./exchange { hides_headers }
import ./hosts_file { Tester }
import ./lot { DieBin, PassCopy, PassId }
import ./pacer { Pacer }
import ./session { FetchFailed, Session }
import ./state { HostFiles }

// Every host that listed this pass skipped it.
pub data NoCopy { id: PassId }

pub NoCopy is Shown {
  fn text(self) -> LogLine {
    "no host could send pass {@id.pass} of wafer {@id.wafer}, and a result can't leave it out"
  }
}

data PassList is Json { passes: List<PassId> }
data PassReply is Json { lot: Text, wafer: Int, pass: Int, dies: List<DieBin> }

// The passes that a host listed, and those of them that it sent.
data Fetched { listed: List<PassId>, passes: List<PassCopy> }

// Asks all the hosts at once. If any pass can't be fetched it fails, since one missing pass can
// change the bin of any die. With `may_skip`, one host's copy of each pass is enough.
pub fn fetch_lot(
  testers: [Tester],
  lot_id: Str,
  state_folder: Path,
  may_skip: Bool,
) -> List<PassCopy> {
  // Each host has one session.
  claim fetch_from.calls.size <= testers.size
  claim before fetch_from(_, _, _, skips) { skips == may_skip }

  // It only succeeds if every host's session does, and it returns their passes and no others.
  claim if succeeds {
    every tester in testers {
      any fetch_from(asked, asked_lot, _, _) returned fetched {
        asked == tester
          and asked_lot == lot_id
          and every pass_copy in fetched.passes { result.has(pass_copy) }
      }
    }
  }

  claim if succeeds {
    every pass_copy in result {
      any fetch_from(_, _, _, _) returned fetched { fetched.passes.has(pass_copy) }
    }
  }

  // Whatever was skipped, it has every pass that any host listed.
  claim if succeeds {
    every fetch_from(_, _, _, _) returned fetched {
      every id in fetched.listed {
        any pass_copy in result { pass_copy.id == id }
      }
    }
  }

  // It only reports that a pass has no copy if a host listed it and none sent it.
  claim if fails NoCopy(lost) {
    (any fetch_from(_, _, _, _) returned fetched { fetched.listed.has(lost.id) })
      and every fetch_from(_, _, _, _) returned fetched {
        every pass_copy in fetched.passes { pass_copy.id != lost.id }
      }
  }

  var passes = List<PassCopy>(), listed = List<PassId>()
  by_host = tasks.map(testers, tester => fetch_from(tester, lot_id, state_folder, may_skip))
  spec all = by_host
  prove every i, tester in testers {
    any fetch_from(asked, asked_lot, _, _) returned fetched {
      asked == tester and asked_lot == lot_id and fetched == all[i]
    }
  }

  prove every fetch_from(_, _, _, _) returned fetched { all.has(fetched) }

  for at, fetched in take by_host {
    invariant every id in listed {
      any earlier in all[..at] { earlier.listed.has(id) }
    }

    invariant every earlier in all[..at] {
      (every pass_copy in earlier.passes { passes.has(pass_copy) })
        and every id in earlier.listed { listed.has(id) }
    }

    listed.append(fetched.listed)
    passes.append(fetched.passes)
  }

  if first_without_copy(listed, passes) is some(id) { fail NoCopy { id } }
  passes
}

fn first_without_copy(listed: [PassId], passes: [PassCopy]) -> PassId? {
  claim if result is some(id) {
    listed.has(id) and every pass_copy in passes { pass_copy.id != id }
  } else {
    every id in listed {
      any pass_copy in passes { pass_copy.id == id }
    }
  }

  sent = Set.of(passes.map(pass_copy => pass_copy.id))
  listed.first_where(id => not sent.has(id))
}

fn fetch_from(tester: Tester, lot_id: Str, state_folder: Path, may_skip: Bool) -> Fetched {
  // Every request goes to this host, under one pacer that has this host's limit and ledger.
  claim Pacer.new.calls.size <= 1
  claim before Session.ask(session, _, _) {
    session.api.site == tester.site
      and session.pacer.limit == tester.limit
      and session.pacer.files == HostFiles(state_folder, tester.address)
  }

  // No request follows a reply whose headers we couldn't see.
  claim before Session.ask(_, _, _) {
    every Session.ask returned earlier { not hides_headers(earlier.sent) }
  }

  // The client makes no further requests of its own, which the pacer wouldn't count.
  claim before web.Client.open(api, _, call, _) {
    api.retry is none
      and call.max_redirects == 0
      and api.network is some(network)
      and network.reuse is :never
  }

  // Each pass that the host lists is fetched, once, unless it's warned of as skipped.
  claim if succeeds {
    any Session.get<PassList> returned listed {
      result.listed == listed.passes
        and result.passes.all_distinct(pass_copy => pass_copy.id)
        and (every id in listed.passes {
          warn_of_skip(tester.name, id, _) called
            or any pass_copy in result.passes { pass_copy.id == id }
        })
        and every pass_copy in result.passes { listed.passes.has(pass_copy.id) }
    }
  }

  // A host is only taken to hold no passes if it wasn't asking us to wait when it said so.
  claim if succeeds and result.listed.is_empty() {
    last Session.ask returned reply and reply.wait is none
  }

  // It only skips if it may, and it returns no pass that it said it skipped.
  claim if not may_skip { warn_of_skip never called }
  claim if succeeds {
    every pass_copy in result.passes {
      every warn_of_skip(_, skipped, _) returned _ { skipped != pass_copy.id }
    }
  }

  // Each has the dies of a reply that's for that lot, wafer and pass.
  claim if succeeds {
    every pass_copy in result.passes {
      pass_copy.host == tester.name
        and any Session.get<PassReply> returned reply {
          reply.lot == lot_id
            and reply.wafer == pass_copy.id.wafer
            and reply.pass == pass_copy.id.pass
            and reply.dies == pass_copy.dies
        }
    }
  }

  var session = Session(tester, state_folder), passes = List<PassCopy>()
  listed = fetch_list(edit session, lot_id)
  ids = Set.of(listed.passes).keys()
  for at, id in ids {
    invariant session.may_be_backing_off
      or every Session.ask returned earlier { not hides_headers(earlier.sent) }
    invariant passes.all_distinct(pass_copy => pass_copy.id)
    invariant every pass_copy in passes { ids[..at].has(pass_copy.id) }
    invariant every warn_of_skip(_, skipped, _) returned _ { ids[..at].has(skipped) }
    invariant every pass_copy in passes {
      every warn_of_skip(_, skipped, _) returned _ { skipped != pass_copy.id }
    }

    invariant every done in ids[..at] {
      warn_of_skip(tester.name, done, _) called or any pass_copy in passes { pass_copy.id == done }
    }

    pass_copy = fetch_pass(edit session, lot_id, id) catch FetchFailed(given_up) {
      // A request that ends because another host has failed the run says nothing about this one.
      if not may_skip or tasks.is_canceled() { fail given_up }
      warn_of_skip(tester.name, id, given_up.cause)
      continue
    }

    passes.push(pass_copy)
  }

  Fetched { listed: listed.passes, passes }
}

fn warn_of_skip(host: Str, id: PassId, cause: Str) {
  claim Log.line.calls.size == 1

  skipped = unquoted_line("pass {id.pass} of wafer {id.wafer} on host {host}: {cause}")
  Log.line("warning: skipped {skipped}")
}

// A busy host may send an empty list in place of its real one.
fn fetch_list(edit session: Session, lot_id: Str) -> PassList {
  session.get<PassList>("/lots/{lot_id}/passes", "the list of passes", (list, is_busy) => {
    if is_busy and list.passes.is_empty() { "it asked us to wait, and listed none" } else { none }
  })
}

fn fetch_pass(edit session: Session, lot_id: Str, id: PassId) -> PassCopy {
  subject = "pass {id.pass} of wafer {id.wafer}"
  path: Url = "/lots/{lot_id}/wafers/{id.wafer}/passes/{id.pass}"
  reply = session.get<PassReply>(path, subject, (sent, _) => sent.mismatch(lot_id, id))
  PassCopy { id, host: session.name, dies: reply.dies }
}

fn PassReply.mismatch(self, lot_id: Str, id: PassId) -> Text? {
  if @lot == lot_id and @wafer == id.wafer and @pass == id.pass { return none }
  "it sent pass {@pass} of wafer {@wafer} in lot {@lot}"
}
