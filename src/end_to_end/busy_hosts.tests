// A host that asks for a wait is left alone, and what it sends in place of an answer isn't
// believed.
import server/scenarios { CommandResult, FakeResponse, Peers, run_command, start_command }
import /src/main { failed, files, with_tool }
import ./fake_hosts { Floor, add_pass, busy, seconds_asked, two_hosts }

with scenarios
with Peers = Floor {}

const retest_product = `
  {"grid": {"min_x": 0, "max_x": 1, "min_y": 0, "max_y": 0}, "min_yield": 90,
   "bins": [{"bin": 1, "retestable": true, "good": true}, {"bin": 9, "retestable": false}]}
  `

const summing = "L1 {files} --summary"
const empty_list = `{"passes": []}`

const first_pass_json = `
  {"lot": "L1", "wafer": 1, "pass": 1,
   "dies": [{"x": 0, "y": 0, "bin": 1}, {"x": 1, "y": 0, "bin": 1}]}
  `

// The yield is 0.00, but it would pass for 100.00 if the medium host's retest were missed.
fn add_failed_retest() {
  add_pass(:fast, 1, 1, "1 1")
  add_pass(:medium, 1, 2, "9 9")
}

fn busy_200(body: Str) -> FakeResponse { FakeResponse { ..busy("2"), status: 200, body } }

fn expect_true_yield_after_a_wait(outcome: CommandResult) {
  expect outcome.exit_code == 4 and outcome.stdout.contains(" 0.00  low_yield\n")
  expect outcome.stderr == "host medium asks us to wait 2s\n"
}

// ## An empty list

test "a busy host's empty list is asked for again" {
  Peers.replies[("medium", 0)] = busy_200(empty_list)
  add_failed_retest()
  with_tool(two_hosts, retest_product, () => {
    expect_true_yield_after_a_wait(run_command(summing))
    expect seconds_asked(:medium) == [0, 2, 5]  // The pass waits for the host's limit.
  })
}

test "there's no result if a host only ever sends a busy empty list" {
  for i in 0..25 { Peers.replies[("medium", i)] = busy_200(empty_list) }
  add_failed_retest()
  with_tool(two_hosts, retest_product, () => {
    process = start_command("{summing} {each("", "--skip-unreadable")}")
    expect process.wait_for_exit(1h) == 1 and process.stdout() == ""
    expect process.stderr().ends_with(
      "host medium: can't get the list of passes: it asked us to wait, and listed none (tried 20 times)\n"
    )
    expect seconds_asked(:medium).size == 20
  })
}

test "a busy host's list is used if it has a pass" {
  Peers.replies[("medium", 0)] = busy_200(`{"passes": [{"wafer": 1, "pass": 2}]}`)
  add_failed_retest()
  with_tool(two_hosts, retest_product, () => {
    expect_true_yield_after_a_wait(run_command(summing))
    expect seconds_asked(:medium) == [0, 2]
  })
}

test "an empty list with no Retry-After is believed" {
  Peers.replies[("medium", 0)] = FakeResponse { body: empty_list }
  add_failed_retest()
  with_tool(two_hosts, retest_product, () => {
    outcome = run_command(summing)
    expect outcome.exit_code == 0 and outcome.stdout.contains(" 100.00  -\n")
    expect seconds_asked(:medium) == [0]
  })
}

// ## A wrong pass

test "a busy host's wrong pass is asked for again, and isn't skipped" {
  Peers.replies[("medium", 1)] = busy_200(first_pass_json)
  add_failed_retest()
  with_tool(two_hosts, retest_product, () => {
    expect_true_yield_after_a_wait(run_command("{summing} {each("", "--skip-unreadable")}"))
    expect seconds_asked(:medium) == [0, 0, 5]
  })
}

test "a wrong pass with no Retry-After is given up at once" {
  Peers.replies[("medium", 1)] = FakeResponse { body: first_pass_json }
  add_failed_retest()
  with_tool(two_hosts, retest_product, () => {
    expect run_command(summing)
      == failed(1, "host medium: can't get pass 2 of wafer 1: it sent pass 1 of wafer 1 in lot L1")
    expect seconds_asked(:medium) == [0, 0]
  })
}

test "a wrong pass is given up as soon as it comes with no Retry-After, with no count of tries" {
  for pass in [1, 2] { add_pass(:fast, 1, pass, "1 1") }
  Peers.replies[("fast", 2)] = busy_200(first_pass_json)
  Peers.replies[("fast", 3)] = FakeResponse { body: first_pass_json }
  with_tool([:fast], () => {
    stopped =
      failed(1, "host fast: can't get pass 2 of wafer 1: it sent pass 1 of wafer 1 in lot L1")
    expect run_command("L1 {files}")
      == CommandResult { ..stopped, stderr: "host fast asks us to wait 2s\n{stopped.stderr}" }
    expect seconds_asked(:fast) == [0, 0, 0, 2]
  })
}

// ## The waits

test "the wait between tries doubles over back-offs and failures together" {
  for pass in [1, 2] { add_pass(:fast, 1, pass, "7") }
  for i, reply in [busy_200(empty_list), FakeResponse { status: 500 }, busy_200(empty_list)] {
    Peers.replies[("fast", i)] = reply
  }

  with_tool([:fast], () => {
    outcome = run_command("L1 {files}")
    expect seconds_asked(:fast) == [0, 2, 4, 8, 8, 8]
    expect outcome.stderr == "host fast asks us to wait 2s\n".repeat(2)
    expect outcome.exit_code == 0 and outcome.stdout.contains("pass 1 from fast, pass 2 from fast")
  })
}

test "a back-off that can't be read is announced as a wait of a minute" {
  add_pass(:fast, 1, 1)
  Peers.replies[("fast", 0)] = busy("30s")
  with_tool(() => {
    outcome = run_command("L1 {files}")
    expect outcome.exit_code == 0 and outcome.stderr == "host fast asks us to wait 60s\n"
    expect seconds_asked(:fast) == [0, 60, 60]
  })
}
