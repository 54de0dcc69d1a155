// These tests run the real main against fake hosts, on a simulated machine.
import file_details
import tasks
import server/scenarios {
  CommandResult, FakeResponse, HostProcess, Peers, main_host, move_clock, power_loss, remove_file,
  run_command, set_disk_fault, start_command, wait, write_file,
}
import ./samples { sample_product_json }
import ./end_to_end/fake_hosts {
  Floor, Host, add_pass, add_sample_lot, busy, hosts_json, ledger_of, sample_tables, seconds_asked,
}

with scenarios
with Peers = Floor {}

// ## Running the tool

pub const product_json = `
  {
    "grid": {"min_x": 0, "max_x": 1, "min_y": 0, "max_y": 1},
    "bins": [
      {"bin": 1, "retestable": false},
      {"bin": 2, "retestable": false},
      {"bin": 7, "retestable": true}
    ]
  }
  `

pub const files = "--hosts hosts.json --product product.json"

pub fn with_tool(
  hosts: [Host] = Host.all,
  product: Str = product_json,
  settings: [Str] = ["HOME=/home/ann"],
  scene: fn(),
) {
  listed = hosts_json(hosts.map(host => (host, "{host.name}")))
  scenarios.run(
    main,
    autostart: false,
    settings: settings,
    files: [("hosts.json", listed), ("product.json", product)],
    scene,
  )
}

// Puts a file where a state folder would have to be.
pub fn block_folder(path: Str) { write_file(path, "This is a file, not a folder.\n") }

pub fn failed(code: Int, message: Str) -> CommandResult {
  CommandResult { exit_code: code, stderr: "collect-passes: {message}\n" }
}

test "a mistake in either file stops the run before any request" {
  (file, text, message) = each(
    ("hosts.json", `{"hosts": []}`, "lists no hosts"),
    ("hosts.json", `{"hosts": [{"name": "a", "url": "http://a"}]}`, "limit"),
    ("product.json", `{"bins": []}`, "grid"),
  )
  with_tool(() => {
    write_file(file, text)
    outcome = run_command("L1 {files}")
    expect outcome.exit_code == 2 and outcome.stderr.contains(message)
    expect Peers.arrivals.is_empty()
  })
}

test "a host that's listed twice is a mistake, by its name or by its address" {
  (name, url, message) = each(
    ("t1", "http://127.0.0.1:2", "two hosts are named t1"),
    ("t2", "http://[::ffff:127.0.0.1]:1/api", "hosts t1 and t2 have the same address and port"),
  )
  twice = `
    {"hosts": [
      {"name": "t1", "url": "http://127.0.0.1:1", "limit": {"requests": 20, "per_seconds": 1}},
      {"name": "NAME", "url": "URL", "limit": {"requests": 20, "per_seconds": 1}}]}
    `
  with_tool(() => {
    write_file("hosts.json", twice.replace("NAME", name).replace("URL", url))
    expect run_command("L1 {files}") == failed(2, message)
  })
}

test "the command line" {
  with_tool(() => {
    expect run_command(each("L1", "'' {files}", "L1 --hosts x --product x")).exit_code == 2
    expect run_command("--help").stdout.contains("usage")
  })
}

test "an option that's given two values is a mistake, even if they're the same" {
  (option, more) = each(
    ("--hosts", "--hosts other.json"),
    ("--hosts", "--hosts=hosts.json"),
    ("--product", "--product other.json"),
    ("--product", "--product product.json"),
    ("--state", "--state a --state b"),
    ("--state", "--state state --state=state"),
  )
  add_sample_lot()
  with_tool(product: sample_product_json, () => {
    write_file("other.json", hosts_json([(:fast, "other")]))
    outcome = run_command("L1 {more} {files} {each("", "--summary")}")
    expect outcome.exit_code == 2 and outcome.stdout == "" and outcome.stderr.contains(option)
    expect Peers.arrivals.is_empty()
  })
}

test "a second lot is a mistake, but a flag may be repeated" {
  add_sample_lot()
  with_tool(product: sample_product_json, () => {
    expect run_command("L2 L1 {files}").exit_code == 2 and Peers.arrivals.is_empty()

    flag = each("--summary", "--json", "--skip-unreadable")
    once = run_command("L1 {files} {flag}")
    expect once.stdout != "" and run_command("L1 {flag} {files} {flag}") == once
  })
}

test "a lot id that would name another address is a mistake on the command line" {
  with_tool(() => {
    expect run_command("{each("..", "a/../b")} {files}").exit_code == 2
    expect run_command("'A1.2 #?/b' {files}").stderr.contains("no host holds a pass")
  })
}

test "a lot id that could forge a line or clear the screen is a mistake on the command line" {
  lot_id = each("L1\n\nWafer 9: pass 1 from t1", "L1\u{1b}[2J", "L1\u{2028}", "\u{202e}1L")
  Peers.lots = [lot_id]
  add_pass(:fast, 1, 1)
  with_tool(product: sample_product_json, () => {
    outcome =
      run_command("'{lot_id}' {files} {each("", "--json", "--summary", "--summary --json")}")
    expect outcome.exit_code == 2 and outcome.stdout == "" and outcome.stderr.contains("LOT")
    expect Peers.arrivals.is_empty()
  })
}

test "a lot id may have just the characters that a host's name may" (char: Char) {
  lot_id = "L{char}1"
  expect (LotId.of(lot_id) is none) == (hosts_file.HostName.of(lot_id) is none)
}

test "a lot id with spaces, or in any alphabet, is printed as it is" {
  lot_id = each(" ", "Los 7/ü", "批次1")
  Peers.lots = [lot_id]
  add_pass(:fast, 1, 1)
  with_tool(product: sample_product_json, () => {
    outcome = run_command("'{lot_id}' {files} {each("", "--summary")}")
    expect outcome.stdout.starts_with("Lot {lot_id}\n\n")
  })
}

test "a lot id that the HTTP client won't send isn't blamed on a host" {
  with_tool(() => {
    (lot_id, option) = (each("%2e%2e", "a%00", "50%C0"), each("", "--skip-unreadable"))
    outcome = run_command("{lot_id} {files} {option}")
    expect outcome.exit_code == 2 and outcome.stdout == ""
    expect outcome.stderr.contains("don't make a valid address")
  })
}

test "a bad value names its key, with or without a summary" {
  (key, valid, bad) = each(
    ("min_yield", "75", "85.125"),
    ("min_yield", "75", "101"),
    ("min_yield", "75", "null"),
    ("min_yield", "75", `"75"`),
    ("dies_per_wafer", "4", "0"),
    ("good", "false", "0"),
    ("name", `"slow"`, `""`),
    ("name", `"slow"`, `"a\nb"`),
  )
  with_tool(product: sample_product_json.replace("{key}\": {valid}", "{key}\": {bad}"), () => {
    outcome = run_command("L1 {files} {each("", "--summary", "--summary --json")}")
    expect outcome.exit_code == 2 and outcome.stdout == "" and outcome.stderr.contains(key)
    expect Peers.arrivals.is_empty()
  })
}

test "a summary needs a state folder too" {
  with_tool(product: sample_product_json.replace("75", "70.07"), () => {
    block_folder("taken")
    outcome = run_command("L1 {files} --summary --state taken")
    expect outcome.exit_code == 2 and outcome.stdout == "" and outcome.stderr.contains("taken")
  })
}

test "the help describes the option" {
  with_tool(() => {
    expect run_command("--help").stdout.contains("--skip-unreadable  warn of a pass that a host")
  })
}

// ## The state folder

fn has_folder(path: Str) -> Bool { main_host().edit_disk(disk => disk.is_folder(path)) }

test "the state folder is the one that's given, or else XDG's, or else under HOME" {
  (option, xdg, folder) = each(
    ("--state a/b", "XDG_STATE_HOME=/xdg", "a/b"),
    ("", "XDG_STATE_HOME=/xdg", "/xdg/collect-passes"),
    ("", "XDG_STATE_HOME=", "/home/ann/.local/state/collect-passes"),
    ("", "LANG=C", "/home/ann/.local/state/collect-passes"),
  )
  add_pass(:fast, 1, 1)
  with_tool(settings: ["HOME=/home/ann", xdg], () => {
    expect run_command("L1 {files} {option}").exit_code == 0 and has_folder(folder)
    expect ["a", "/xdg", "/home/ann/.local"].count(path => has_folder(path)) == 1
  })
}

test "without a state folder, no host is asked" {
  (options, message) = each(
    ("--state taken", "state folder taken"),
    ("--json --state taken/counts", "state folder taken/counts"),
    ("--state", "--state"),
    ("", "give a state folder"),
  )
  with_tool(settings: [], () => {
    block_folder("taken")
    outcome = run_command("L1 {files} {options}")
    expect outcome.exit_code == 2 and outcome.stdout == "" and outcome.stderr.contains(message)
    expect Peers.arrivals.is_empty()
  })
}

test "a mistake in either file is reported before one in the state folder" {
  (file, text, message) = each(
    ("hosts.json", `{"hosts": []}`, "lists no hosts"),
    ("product.json", `{"bins": []}`, "grid"),
  )
  with_tool(() => {
    block_folder("taken")
    write_file(file, text)
    outcome = run_command("L1 {files} --state taken")
    expect outcome.exit_code == 2 and outcome.stdout == "" and outcome.stderr.contains(message)
  })
}

test "a hosts file in a state folder is refused, with the reason" {
  (file, option) = each(
    ("hosts.json", "--state ."),
    ("shared/cfg/hosts.json", "--state shared"),
    ("/xdg/collect-passes/hosts.json", ""),
    ("/xdg/collect-passes/hosts.json", "--state shared"),
    ("/home/ann/.local/state/collect-passes/hosts.json", "--state shared"),
  )
  with_tool(settings: ["HOME=/home/ann", "XDG_STATE_HOME=/xdg"], () => {
    write_file(file, hosts_json([(:fast, "fast")]))
    outcome = run_command("L1 --hosts {file} --product product.json {option}")
    expect outcome.exit_code == 2 and outcome.stdout == "" and Peers.arrivals.is_empty()
    expect outcome.stderr.contains("the hosts file can't be kept in a state folder")
  })
}

// Where a hosts file is, with respect to a folder.
type Place = inside | deeper | linked_from_outside | link_to_outside | in_linked_folder | beside

// Returns the name to give for a hosts file that's been put there.
fn Place.put_hosts(self, folder: Path) -> Text {
  for file in ["{folder}/h.json", "{folder}/a/b/h.json", "{folder}2/h.json", "/etc/cfg/h.json"] {
    write_file(file, hosts_json([(:fast, "fast")]))
  }

  main_host().edit_disk(disk => with Fs, Disk, FileInfo, FileControl = edit disk {
    file_details.make_symlink("{folder}/h.json", "/etc/in.json")
    file_details.make_symlink("/etc/cfg/h.json", "{folder}/out.json")
    file_details.make_symlink("/etc/cfg", "{folder}/cfg")
  })

  match self {
    :inside => "{folder}/h.json"
    :deeper => "{folder}/a/b/h.json"
    :linked_from_outside => "/etc/in.json"
    :link_to_outside => "{folder}/out.json"
    :in_linked_folder => "{folder}/cfg/h.json"
    :beside => "{folder}2/h.json"
  }
}

test "a hosts file is either used, or said to be in a state folder, however it's reached" {
  folders: List<Path> = ["/given", "/xdg/collect-passes", "/home/ann/.local/state/collect-passes"]
  (folder, place) = (folders[each(0..3)], each(Place.all))
  add_pass(:fast, 1, 1)
  with_tool(settings: ["HOME=/home/ann", "XDG_STATE_HOME=/xdg"], () => {
    file = place.put_hosts(folder)
    outcome = run_command("L1 --hosts {file} --product product.json --state /given")
    expect (outcome.exit_code, outcome.stderr.contains("kept in a state folder"))
      == if place is :beside { (0, false) } else { (2, true) }
  })
}

test "a hosts file that's unreadable for another reason isn't put down to a state folder" {
  (file, message) =
    each(("gone.json", "no such file or folder"), ("hosts.json", "access is denied"))
  with_tool(() => {
    main_host().edit_disk(disk => { disk.denied = ["hosts.json"] })
    outcome = run_command("L1 --hosts {file} --product product.json --state shared")
    expect outcome.exit_code == 2 and outcome.stdout == "" and outcome.stderr.contains(message)
    expect not outcome.stderr.contains("state folder")
  })
}

test "a host isn't asked if its ledger is damaged, until that's removed" {
  add_pass(:fast, 1, 1)
  with_tool([:fast], () => {
    expect run_command("L1 {files} --state shared").exit_code == 0
    write_file(ledger_of(:fast), each("", "garbage"))
    expect run_command("L1 {files} --state shared {each("", "--skip-unreadable")}")
      == failed(2, "can't use the state folder shared: {ledger_of(:fast)} is damaged")
    expect Peers.arrivals.size == 2

    remove_file(ledger_of(:fast))
    expect run_command("L1 {files} --state shared").exit_code == 0
  })
}

test "no request is sent that can't be saved" {
  add_sample_lot()
  with_tool(() => {
    expect run_command("L1 {files} --state shared").exit_code == 0
    before = Peers.arrivals.size
    set_disk_fault(each(:full, :error))
    outcome = run_command("L1 {files} --state shared")
    expect outcome.exit_code == 2 and outcome.stdout == "" and Peers.arrivals.size == before
    expect outcome.stderr.contains("state folder shared")
  })
}

// ## Several runs

test "a run doesn't wait while the limit has room, or after its last request" {
  add_pass(:medium, 1, 1)
  Peers.replies[("medium", 1)] = FakeResponse {
    headers: [("retry-after", "600")],
    body: `{"lot": "L1", "wafer": 1, "pass": 1, "dies": []}`,
  }

  with_tool([:medium], () => { expect start_command("L1 {files}").wait_for_exit(1s) == 0 })
}

test "a request counts though its run is killed during it" {
  add_pass(:slow, 1, 1)
  Peers.replies[("slow", 0)] = FakeResponse { delay_ms: 30_000 }
  with_tool([:slow], () => {
    first = start_command("L1 {files}")
    wait(1500ms)
    first.signal(:kill)
    expect run_command("L1 {files}").exit_code == 0 and seconds_asked(:slow) == [0, 6, 11]
  })
}

test "a run that waits for one host holds up no other run's host" {
  add_pass(:fast, 1, 1)
  Peers.replies[("slow", 0)] = each(busy("600"), FakeResponse { delay_ms: 60_000 })
  with_tool([:slow], () => {
    first = start_command("L1 {files}")
    wait(1200ms)
    write_file("hosts.json", hosts_json([(:slow, "slow"), (:fast, "fast")]))
    second = start_command("L1 {files}")
    wait(1s)
    expect seconds_asked(:slow) == [0] and seconds_asked(:fast) == [1, 1]
    for process in [first, second] { process.signal(:kill) }
  })
}

test "a back-off is cleared by removing the host's ledger" {
  add_pass(:fast, 1, 1)
  Peers.replies[("fast", 0)] = busy("999999")
  with_tool([:fast], () => {
    first = start_command("L1 {files} --state shared")
    wait(10s)
    first.signal(:kill)
    Peers.back_offs.clear()
    remove_file(ledger_of(:fast))
    expect start_command("L1 {files} --state shared").wait_for_exit(1s) == 0
  })
}

test "four lots in a row, or at once, stay under a host's limit" {
  max_tasks = each(1, 4)
  Peers.lots = ["L1", "L2", "L3", "L4"]
  add_pass(:medium, 1, 1, "1")
  with_tool([:medium], () => {
    outcomes = tasks.map_index(4, max_tasks, i => run_command("L{i + 1} {files}"))
    for i, outcome in outcomes {
      expect outcome.exit_code == 0 and outcome.stderr == ""
      expect outcome.stdout.starts_with("Lot L{i + 1}\n\nWafer 1: pass 1 from medium\n")
    }

    expect seconds_asked(:medium) == [0, 0, 5, 5, 10, 10, 15, 15]
  })
}

test "a back-off outlasts a killed run, under any name, and holds up no other host" {
  add_pass(:fast, 1, 1)
  Peers.replies[("fast", 0)] = busy("5")
  with_tool([:fast], () => {
    first = start_command("L1 {files}")
    wait(1200ms)
    first.signal(:kill)

    write_file("hosts.json", hosts_json([(:fast, "east"), (:medium, "medium")]))
    second = run_command("L1 {files}")
    expect seconds_asked(:fast) == [0, 5, 5] and seconds_asked(:medium) == [1]
    expect second.exit_code == 0
    expect second.stderr == "host east asked an earlier run to back off, which has 4s left\n"
  })
}

type Trouble = busy | busy_and_slow | busy_with_no_header | missing_and_busy | broken_and_slow

table reply_for(trouble: Trouble) -> FakeResponse {
  :busy                => busy("9")
  :busy_and_slow       => FakeResponse { ..busy("9"), delay_ms: 1500 }
  :busy_with_no_header => FakeResponse { status: 429 }
  :missing_and_busy    => FakeResponse { ..busy("9"), status: 404 }
  :broken_and_slow     => FakeResponse { status: 500, delay_ms: 1500 }
}

type Tenths = Int where 0 <= it <= 60
type Event = start | wait(Tenths) | kill_newest | set_date(seconds: i16) | power_loss
type Events = List<Event> where it.size <= 12
type RequestNumber = Int where 0 <= it <= 5
type Troubles = List<(Host, RequestNumber, Trouble)> where it.size <= 3

// No run can know of a back-off if the one that it's sent to dies first.
fn excuse_unread_back_offs() {
  now = Clock.monotonic()
  Peers.back_offs.retain((_, asked) => asked.start + 50ms < now)
}

// The fake hosts check their limits and back-offs at each request.
test "however runs overlap and die, each host's limit and back-offs are kept" (
  events: Events,
  troubles: Troubles,
) {
  add_sample_lot()
  for (host, number, trouble) in troubles {
    Peers.replies[(host.name, number)] = reply_for(trouble)
  }

  with_tool(() => {
    var runs: List<HostProcess> = [start_command("L1 {files}")]
    for event in events {
      match event {
        :start => runs.push(start_command("L1 {files}"))
        :wait(tenths) => wait(100ms * tenths)
        :set_date(seconds) => move_clock(1s * seconds)
        :kill_newest => if runs.pop() is some(process) {
          excuse_unread_back_offs()
          process.signal(:kill)
        }
        :power_loss => {
          excuse_unread_back_offs()
          power_loss()
          runs.clear()
        }
      }
    }

    runs.push(start_command("L1 {files}"))
    for process in runs {
      code = process.wait_for_exit(1h)
      expect (code == 0 and process.stdout() == sample_tables)
        or (code == 1 and process.stderr().contains("it answered 404"))
    }
  })
}

test "whatever fails, runs that overlap or follow keep each host's limit" {
  set_time_limit(120s)
  add_sample_lot()
  with_tool(() => {
    outcomes = simulate(() => tasks.map_index(2, _ => run_command("L1 {files}")))
    for outcome in outcomes {
      expect outcome.stdout == if outcome.exit_code == 0 { sample_tables } else { "" }
    }

    expect run_command("L1 {files}") == CommandResult { stdout: sample_tables }
  })
}
