// With --skip-unreadable, a run warns of a pass that a host can't send, and uses another's copy.
import json
import tasks
import server/scenarios {
  CommandResult, FakeResponse, Peers, run_command, start_command, wait, write_file,
}
import /src/lot { DieBin }
import /src/main { block_folder, failed, files, with_tool }
import /src/samples { sample_product_json }
import ./fake_hosts { Floor, Host, add_pass, busy, damage, ledger_of, seconds_asked, two_hosts }

with scenarios
with Peers = Floor {}

const skipping = "L1 {files} --skip-unreadable"

const two_die_product = `
  {"grid": {"min_x": 0, "max_x": 1, "min_y": 0, "max_y": 0},
   "bins": [{"bin": 1, "retestable": false, "good": true}, {"bin": 7, "retestable": true}]}
  `

// Two hosts have wafer 1, and only the fast one has wafer 2. `retest` is the medium host's copy of
// wafer 1's pass 2.
fn add_copied_lot(retest: Str = ". 1") {
  add_pass(:fast, 1, 1, "1 7")
  add_pass(:fast, 1, 2, ". 1")
  add_pass(:fast, 2, 1, "1 7")
  add_pass(:medium, 1, 1, "1 7")
  add_pass(:medium, 1, 2, retest)
}

const skip_warning = "warning: skipped pass 2 of wafer 1 on host fast: it answered 404\n"

const tables_after_skip = """
  Lot L1

  Wafer 1: pass 1 from fast and medium, pass 2 from medium

  Final bins: 2
  x  y  bin  pass
  0  0    1     1
  1  0    1     2

  Refused retests: 0

  Outside the grid: 0

  Wafer 2: pass 1 from fast

  Final bins: 2
  x  y  bin  pass
  0  0    1     1
  1  0    7     1

  Refused retests: 0

  Outside the grid: 0

  """

// ## What's skipped

test "a pass that one host can't send is taken from another, but only with the option" {
  damage(:fast, 1, 2)
  add_copied_lot()
  with_tool(two_hosts, two_die_product, () => {
    expect run_command(skipping)
      == CommandResult { stdout: tables_after_skip, stderr: skip_warning }

    summed = run_command("{skipping} --summary")
    expect summed.exit_code == 0 and summed.stderr == skip_warning
    expect summed.stdout.contains("75.00  0 of 2 held\n")

    expect run_command("L1 {files}")
      == failed(1, "host fast: can't get pass 2 of wafer 1: it answered 404")
  })
}

const json_after_skips = `
  {"lot":"L1","wafers":[
  {"wafer":1,"passes":[{"pass":1,"hosts":["medium"]},{"pass":2,"hosts":["fast"]}],"missing_passes":[],
  "dies":[{"x":0,"y":0,"bin":1,"pass":1},{"x":1,"y":0,"bin":1,"pass":2}],
  "refused":[],"outside_grid":[]},
  {"wafer":2,"passes":[{"pass":1,"hosts":["fast"]}],"missing_passes":[],
  "dies":[{"x":0,"y":0,"bin":1,"pass":1},{"x":1,"y":0,"bin":7,"pass":1}],
  "refused":[],"outside_grid":[]}]}
  `

test "two hosts make up for each other's skips, and a wrong pass isn't merged" {
  first_pass = `
    {"lot": "L1", "wafer": 1, "pass": 1,
     "dies": [{"x": 0, "y": 0, "bin": 1}, {"x": 1, "y": 0, "bin": 7}]}
    `
  damage(:fast, 1, 1, FakeResponse { status: 500 })
  damage(:medium, 1, 2, FakeResponse { body: first_pass })
  add_copied_lot()
  with_tool(two_hosts, two_die_product, () => {
    outcome = run_command("{skipping} --json")
    expect outcome.exit_code == 0 and outcome.stdout == "{json_after_skips.replace("\n", "")}\n"
    expect outcome.stderr.lines().sorted() == [
      "warning: skipped pass 1 of wafer 1 on host fast: it answered 500 (tried 4 times)",
      "warning: skipped pass 2 of wafer 1 on host medium: it sent pass 1 of wafer 1 in lot L1",
    ]
  })
}

// ## What isn't

test "a pass that comes on a later try isn't skipped" {
  Peers.replies[("fast", 2)] = FakeResponse { status: 500 }
  add_copied_lot()
  with_tool(two_hosts, two_die_product, () => {
    outcome = run_command(skipping)
    expect outcome.exit_code == 0 and outcome.stderr == "" and seconds_asked(:fast).size == 5
    expect outcome.stdout.contains(
      "\nWafer 1: pass 1 from fast and medium, pass 2 from fast and medium\n"
    )
    expect outcome == run_command("L1 {files}")
  })
}

test "with the option, there's still no map without a host's list of passes" {
  Peers.replies[("medium", 0)] = FakeResponse { status: 404 }
  add_copied_lot()
  with_tool(two_hosts, two_die_product, () => {
    expect run_command(skipping)
      == failed(1, "host medium: can't get the list of passes: it answered 404")
  })
}

test "with the option, there's still no map if two copies disagree" {
  add_copied_lot(retest: ". 7")
  with_tool(two_hosts, two_die_product, () => {
    expect run_command(skipping)
      == failed(1, "fast and medium hold different results for pass 2 of wafer 1")
  })
}

test "there's no result without a wafer's first, last or only pass, and skips are still warned of" {
  (wafer, pass) = each((1, 1), (1, 2), (2, 1))
  holders = if wafer == 1 { ["fast", "medium"] } else { ["fast"] }
  for host in two_hosts { damage(host, wafer, pass) }
  add_copied_lot()
  with_tool(two_hosts, two_die_product, () => {
    named = "pass {pass} of wafer {wafer}"
    warnings = holders.map(host => "warning: skipped {named} on host {host}: it answered 404\n")
    stopped = failed(1, "no host could send {named}, and a result can't leave it out")
    expect run_command("{skipping} {each("", "--json", "--summary")}")
      == CommandResult { ..stopped, stderr: warnings.join("") + stopped.stderr }
  })
}

test "a state folder that fails between two passes isn't a skip" {
  add_copied_lot()
  with_tool(two_hosts, two_die_product, () => {
    process = start_command("{skipping} --state shared")
    wait(2s)  // The medium host's limit holds its last pass back until after this.
    write_file(ledger_of(:medium), "garbage")
    expect process.wait_for_exit(1m) == 2 and process.stdout() == ""
    expect process.stderr()
      == "collect-passes: can't use the state folder shared: {ledger_of(:medium)} is damaged\n"
  })
}

test "with the option, a mistake in the product or the state folder still asks no host" {
  (arguments, valid, bad, message) = each(
    ("{skipping} --state taken", "]", "]", "can't use the state folder"),
    ("{skipping} --summary", `, "good": true`, "", "no good bin"),
    (
      "--skip-unreadable L1 {files} --json",
      "]",
      `, {"bin": 7, "retestable": false}]`,
      "lists a bin twice",
    ),
    ("{skipping} --summary", "]", `], "wafers_per_lot": 25`, "isn't allowed here"),
  )
  with_tool(product: two_die_product.replace(valid, bad), () => {
    block_folder("taken")
    outcome = run_command(arguments)
    expect outcome.exit_code == 2 and outcome.stdout == "" and outcome.stderr.contains(message)
    expect Peers.arrivals.is_empty()
  })
}

// ## Several runs, and faults

// The fake hosts check their limits and back-offs at each request.
test "runs that skip at the same time each warn, and keep a skipped reply's back-off" {
  damage(:fast, 1, 2, FakeResponse { ..busy("9"), status: 404 })
  add_copied_lot()
  with_tool(two_hosts, two_die_product, () => {
    for outcome in tasks.map_index(3, _ => run_command(skipping)) {
      expect outcome.exit_code == 0 and outcome.stdout == tables_after_skip
      expect outcome.stderr.count("warning") == 1 and outcome.stderr.contains(skip_warning)
    }
  })
}

test "whatever fails, a run that may skip prints every die's right bin, or nothing" {
  damage(:fast, 1, 2)
  add_copied_lot()
  with_tool(two_hosts, two_die_product, () => {
    outcome = simulate(() => run_command(skipping))

    // A fault may cost either host its copy of the one pass that both can send.
    var expected = copy tables_after_skip
    for (skipped, other) in [("fast", "medium"), ("medium", "fast")] {
      if outcome.stderr.contains("skipped pass 1 of wafer 1 on host {skipped}") {
        expected = expected.replace("fast and medium", other)
      }
    }

    expect outcome.stdout == if outcome.exit_code == 0 { expected } else { "" }
  })
}

// ## A model

// What a host has of one pass.
type CopyState = unlisted | whole | missing | failing | garbled | of_another_lot

const copied_passes: List<(Int, Int, Text)> = [
  (1, 1, "1 7 7 7"),
  (1, 2, "2 1 3 ."),
  (2, 1, "1 1 1 7"),
]

// Returns the host's reply, and the cause that its skip has to give.
fn CopyState.fault(self, wafer: Int, pass: Int) -> (FakeResponse, Text)? {
  head = json.object().put("lot", "L2").put("wafer", wafer).put("pass", pass)
  match self {
    :unlisted | :whole => none
    :missing => (FakeResponse { status: 404 }, "it answered 404")
    :failing => (FakeResponse { status: 500 }, "it answered 500 (tried 4 times)")
    :garbled => (FakeResponse { body: "<html>" }, "its reply is invalid")
    :of_another_lot => (
      FakeResponse { body: head.put("dies", [DieBin { x: 0, y: 0, bin: 9 }]).finish() },
      "it sent pass {pass} of wafer {wafer} in lot L2",
    )
  }
}

test "skipping is like the hosts never having had their bad copies, unless a pass has no other" (
  states: [[CopyState; 3]; 3],
  archived: [Bool; 3],
  is_summary: Bool,
) {
  var warnings = List<Text>(), whole_copies = List<(Host, Int, Int, Text)>(), is_pass_lost = false
  for i, (wafer, pass, bins) in copied_passes {
    var of_pass = copy states[i]
    if archived[i] { of_pass[i] = :whole }
    if not of_pass.has(:whole) and of_pass.any(one => one is not :unlisted) { is_pass_lost = true }

    for at, host in Host.all {
      if of_pass[at] is not :unlisted { add_pass(host, wafer, pass, bins) }
      if of_pass[at] is :whole { whole_copies.push((host, wafer, pass, bins)) }
      if of_pass[at].fault(wafer, pass) is some((reply, cause)) {
        damage(host, wafer, pass, reply)
        warnings.push("warning: skipped pass {pass} of wafer {wafer} on host {host.name}: {cause}")
      }
    }
  }

  form = if is_summary { "--summary" } else { "--json" }
  with_tool(product: sample_product_json, () => {
    outcome = run_command("{skipping} {form}")
    skips = outcome.stderr.lines().filter(line => line.starts_with("warning: skipped"))
    expect skips.size == warnings.size
    expect warnings.all(warning => skips.any(line => line.starts_with(warning)))

    Peers.passes.clear()
    for (host, wafer, pass, bins) in whole_copies { add_pass(host, wafer, pass, bins) }
    plain = if is_pass_lost {
      CommandResult { exit_code: 1 }
    } else {
      run_command("L1 {files} {form}")
    }

    expect (outcome.exit_code, outcome.stdout) == (plain.exit_code, plain.stdout)
  })
}
