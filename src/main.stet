// collect-passes LOT --hosts FILE --product FILE [--state DIR] [--summary] [--json]
//   [--skip-unreadable]
//
// Fetches a lot's probe passes from the tester hosts, and prints the merged map of each wafer, or a
// summary of them.
import cli
import client
import io
import json
import settings
import system { unquoted_line }
import web
import ./exchange
import ./hosts_file { HostsFile, Tester }
import ./lot { Wafer }
import ./pacer
import ./printing { is_safe_to_print }
import ./product { Product }
import ./report { Report }
import ./session
import ./state
import ./state_folders
import ./summary { Summary }
import ./testers

// No request goes around a pacer, and pacers are only made where a host's session begins.
claim never uses network except [exchange.open, web.Call.next, web.Http.close]
claim never uses exchange.open except [session.Session.ask]
claim never uses pacer.Pacer.new except [testers.fetch_from]
claim never uses testers.fetch_from except [testers.fetch_lot]

// A ledger is only ever replaced by one that follows it.
claim never uses files except [files.read, io.make_folders, state.lock, state.LedgerFile.save]

// Fetches a lot's probe passes from the tester hosts, and merges them into a map of each wafer.
data Options {
  lot: LotId,             // the lot's id, as the hosts know it
  hosts: cli.File,        // a JSON file with each host's name, URL and request limit
  product: cli.File,      // a JSON file with the product's grid and bin table
  state: cli.File?,       // the folder where runs share each host's count and back-off
  summary: Bool,          // print each wafer's yield and holds in place of its dies
  json: Bool,             // print JSON in place of tables
  skip_unreadable: Bool,  // warn of a pass that a host can't send, and go on if another sends it
}

Options is cli.Cli { lot as "LOT", state as "--state DIR" }

type LotId = Text
  where fits_in_url(it), "can't be empty, or have . or .. as a whole part",
    is_safe_to_print(it), "can't have a control character, or any other that's unsafe to print"

fn fits_in_url(lot_id: Str) -> Bool {
  path: Url = "/lots/{lot_id}/passes"
  path.is_valid()
}

// The ways that a run can fail. A state folder that can't be used counts as bad input.
table FailureKind | exit_code: u8 {
  no_result       | 1
  bad_input       | 2
  output_lost     | 3
}

data Failure { kind: FailureKind, message: LogLine }

fn Failure.new(kind: FailureKind, message: LogLine) -> Failure { Failure { kind, message } }

const held_exit_code: u8 = 4

fn load_testers() -> List<Tester> {
  settings.load(() => settings.read_json<HostsFile>(cli.given<Options>().hosts.path())).testers()
}

fn state_failure(folder: Path, cause: LogLine) -> Failure {
  Failure(:bad_input, "can't use the state folder {folder.display()}: {cause}")
}

// A gap may mean that the hosts file leaves a host out, or only that a pass was abandoned.
fn warn_of_gaps(wafers: [Wafer]) {
  for wafer in wafers {
    for gap in wafer.gaps() {
      Log.line("warning: wafer {wafer.number} has a pass {gap.last + 1}, but no host holds {gap}")
    }
  }
}

fn print(text: Str) {
  io.write_stdout(text) catch e { fail Failure(:output_lost, "the output is incomplete: {e}") }
}

// Returns the exit code of a run that printed its result.
fn run(options: Options) -> u8 {
  // Every host is asked, and a pass may only be skipped if the user says so.
  claim before testers.fetch_lot(hosts, _, _, may_skip) {
    may_skip == options.skip_unreadable and any load_testers returned listed { hosts == listed }
  }

  // All that's printed is the report or the summary of every pass that was fetched, and only if the
  // fetch succeeded.
  claim never uses Stdout except [io.write_stdout]
  claim io.write_stdout.calls.size <= 1
  claim if succeeds { io.write_stdout returned _ }
  claim before io.write_stdout(text) {
    any testers.fetch_lot(_, lot_id, _, _) returned passes {
      lot_id == options.lot and any settings.json_file<Product>(_) returned product {
        if options.summary {
          any Summary.new(_, _, wafers) returned made {
            lot.is_lot_of(wafers, product, passes)
              and made.sums_up(lot_id, product, wafers)
              and text == if options.json { made.to_json() } else { made.to_tables() }
          }
        } else {
          any Report.new(_, wafers) returned made {
            lot.is_lot_of(wafers, product, passes)
              and made.shows(lot_id, wafers)
              and if options.json { json.means(text, made) } else { text == made.to_tables() }
          }
        }
      }
    }
  }

  // The lot id in a result has nothing that could start a line or control a terminal.
  claim before io.write_stdout(_) {
    every char in options.lot.char_list() { not char.is_unsafe_to_print() }
  }

  // A summary ends with 4 exactly when it holds a wafer. Any other result ends with 0.
  claim if succeeds {
    (options.summary or result == 0)
      and every Summary.new(_, _, _) returned made {
        result == if made.lists_a_hold() { 4 } else { 0 }
      }
  }

  given_folder = options.state?.path()
  hosts = load_testers() catch e {
    advice = state_folders.explain_denial(options.hosts.path(), given_folder, "{e}")
    fail Failure(:bad_input, advice else "{e}")
  }

  product = settings.json_file<Product>(options.product.path()) catch e {
    fail Failure(:bad_input, "{e}")
  }

  if options.summary and not product.bins.any(row => row.good) {
    fail Failure(:bad_input, "the product file has no good bin, so there's no yield to summarize")
  }

  folder = state_folders.choose(given_folder) catch e { fail Failure(:bad_input, "{e}") }
  io.make_folders(folder) catch e { fail state_failure(folder, "{e}") }

  passes = testers.fetch_lot(hosts, options.lot, folder, options.skip_unreadable) catch e {
    fail match e {
      session.BadAddress(_) => Failure(:bad_input, "{e}")
      io.Error(_) | state.Damaged(_) => state_failure(folder, "{e}")
      session.FetchFailed(_) | testers.NoCopy(_) | pacer.Canceled(_) => Failure(:no_result, "{e}")
    }
  }

  if passes.is_empty() {
    fail Failure(:no_result, "no host holds a pass for lot {options.lot}")
  }

  wafers = lot.assemble(product, passes) catch e { fail Failure(:no_result, "{e}") }
  warn_of_gaps(wafers)

  if options.summary {
    summarized = Summary(options.lot, product, wafers)
    print(if options.json { summarized.to_json() } else { summarized.to_tables() })
    return if summarized.has_held_wafer() { held_exit_code } else { 0 }
  }

  result = Report(options.lot, wafers)
  print(if options.json { result.to_json() } else { result.to_tables() })
  0
}

fn main() -> u8 {
  // No host is asked for the lot twice.
  claim testers.fetch_lot.calls.size <= 1

  // The exit code is the run's own, and a run that fails never passes for one that printed.
  claim every run(_) returned code { result == code }
  claim if run failed _ { 1 <= result <= 3 }

  options = cli.read<Options>("collect-passes", reject_repeats: true) catch e {
    return cli.report(e)
  }

  // The pool is quiet because we report a request's failure ourselves, once its retries are over.
  with Http = client.new_pool(quiet: true) {
    run(options) catch failure {
      io.report(failure.kind.exit_code, "collect-passes: {failure.message}")
    }
  }
}
