// Runs that share a state folder keep each host's limit and back-offs between them.
import tasks
import server/scenarios {
  CommandResult, FakeResponse, HostProcess, Peers, move_clock, power_loss, remove_file, run_command,
  start_command, wait, write_file,
}
import /src/main { files, with_tool }
import ./fake_hosts {
  Floor, Host, add_pass, add_sample_lot, busy, hosts_json, ledger_of, sample_tables, seconds_asked,
}

with scenarios
with Peers = Floor {}

// ## A host's limit

test "a run doesn't wait while the limit has room, or after its last request" {
  add_pass(:medium, 1, 1)
  Peers.replies[("medium", 1)] = FakeResponse {
    headers: [("retry-after", "600")],
    body: `{"lot": "L1", "wafer": 1, "pass": 1, "dies": []}`,
  }

  with_tool([:medium], () => { expect start_command("L1 {files}").wait_for_exit(1s) == 0 })
}

test "a request counts though its run is killed during it" {
  add_pass(:slow, 1, 1)
  Peers.replies[("slow", 0)] = FakeResponse { delay_ms: 30_000 }
  with_tool([:slow], () => {
    first = start_command("L1 {files}")
    wait(1500ms)
    first.signal(:kill)
    expect run_command("L1 {files}").exit_code == 0 and seconds_asked(:slow) == [0, 6, 11]
  })
}

test "four lots in a row, or at once, stay under a host's limit" {
  max_tasks = each(1, 4)
  Peers.lots = ["L1", "L2", "L3", "L4"]
  add_pass(:medium, 1, 1, "1")
  with_tool([:medium], () => {
    outcomes = tasks.map_index(4, max_tasks, i => run_command("L{i + 1} {files}"))
    for i, outcome in outcomes {
      expect outcome.exit_code == 0 and outcome.stderr == ""
      expect outcome.stdout.starts_with("Lot L{i + 1}\n\nWafer 1: pass 1 from medium\n")
    }

    expect seconds_asked(:medium) == [0, 0, 5, 5, 10, 10, 15, 15]
  })
}

// ## A host's back-off

test "a back-off outlasts a killed run, under any name, and holds up no other host" {
  add_pass(:fast, 1, 1)
  Peers.replies[("fast", 0)] = busy("5")
  with_tool([:fast], () => {
    first = start_command("L1 {files}")
    wait(1200ms)
    first.signal(:kill)

    write_file("hosts.json", hosts_json([(:fast, "east"), (:medium, "medium")]))
    second = run_command("L1 {files}")
    expect seconds_asked(:fast) == [0, 5, 5] and seconds_asked(:medium) == [1]
    expect second.exit_code == 0
    expect second.stderr == "host east asked an earlier run to back off, which has 4s left\n"
  })
}

test "a run that waits for one host holds up no other run's host" {
  add_pass(:fast, 1, 1)
  Peers.replies[("slow", 0)] = each(busy("600"), FakeResponse { delay_ms: 60_000 })
  with_tool([:slow], () => {
    first = start_command("L1 {files}")
    wait(1200ms)
    write_file("hosts.json", hosts_json([(:slow, "slow"), (:fast, "fast")]))
    second = start_command("L1 {files}")
    wait(1s)
    expect seconds_asked(:slow) == [0] and seconds_asked(:fast) == [1, 1]
    for process in [first, second] { process.signal(:kill) }
  })
}

test "a back-off is cleared by removing the host's ledger" {
  add_pass(:fast, 1, 1)
  Peers.replies[("fast", 0)] = busy("999999")
  with_tool([:fast], () => {
    first = start_command("L1 {files} --state shared")
    wait(10s)
    first.signal(:kill)
    Peers.back_offs.clear()
    remove_file(ledger_of(:fast))
    expect start_command("L1 {files} --state shared").wait_for_exit(1s) == 0
  })
}

// ## Any order of runs, kills and faults

type Trouble = busy | busy_and_slow | busy_with_no_header | missing_and_busy | broken_and_slow

table reply_for(trouble: Trouble) -> FakeResponse {
  :busy                => busy("9")
  :busy_and_slow       => FakeResponse { ..busy("9"), delay_ms: 1500 }
  :busy_with_no_header => FakeResponse { status: 429 }
  :missing_and_busy    => FakeResponse { ..busy("9"), status: 404 }
  :broken_and_slow     => FakeResponse { status: 500, delay_ms: 1500 }
}

type Tenths = Int where 0 <= it <= 60
type Event = start | wait(Tenths) | kill_newest | set_date(seconds: i16) | power_loss
type Events = List<Event> where it.size <= 12
type RequestNumber = Int where 0 <= it <= 5
type Troubles = List<(Host, RequestNumber, Trouble)> where it.size <= 3

// No run can know of a back-off if the one that it's sent to dies first.
fn excuse_unread_back_offs() {
  now = Clock.monotonic()
  Peers.back_offs.retain((_, asked) => asked.start + 50ms < now)
}

// The fake hosts check their limits and back-offs at each request.
test "however runs overlap and die, each host's limit and back-offs are kept" (
  events: Events,
  troubles: Troubles,
) {
  add_sample_lot()
  for (host, number, trouble) in troubles {
    Peers.replies[(host.name, number)] = reply_for(trouble)
  }

  with_tool(() => {
    var runs: List<HostProcess> = [start_command("L1 {files}")]
    for event in events {
      match event {
        :start => runs.push(start_command("L1 {files}"))
        :wait(tenths) => wait(100ms * tenths)
        :set_date(seconds) => move_clock(1s * seconds)
        :kill_newest => if runs.pop() is some(process) {
          excuse_unread_back_offs()
          process.signal(:kill)
        }
        :power_loss => {
          excuse_unread_back_offs()
          power_loss()
          runs.clear()
        }
      }
    }

    runs.push(start_command("L1 {files}"))
    for process in runs {
      code = process.wait_for_exit(1h)
      expect (code == 0 and process.stdout() == sample_tables)
        or (code == 1 and process.stderr().contains("it answered 404"))
    }
  })
}

test "whatever fails, runs that overlap or follow keep each host's limit" {
  set_time_limit(120s)
  add_sample_lot()
  with_tool(() => {
    outcomes = simulate(() => tasks.map_index(2, _ => run_command("L1 {files}")))
    for outcome in outcomes {
      expect outcome.stdout == if outcome.exit_code == 0 { sample_tables } else { "" }
    }

    expect run_command("L1 {files}") == CommandResult { stdout: sample_tables }
  })
}
