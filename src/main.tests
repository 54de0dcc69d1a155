// Runs the real main against fake hosts, on a simulated machine. The tests here are about what a
// run is given. Those of each other rule have a file in end_to_end/.
import server/scenarios { CommandResult, Peers, run_command, write_file }
import ./samples { sample_product_json }
import ./end_to_end/fake_hosts { Floor, Host, add_pass, add_sample_lot, hosts_json }

with scenarios
with Peers = Floor {}

// ## Running the tool

pub const product_json = `
  {
    "grid": {"min_x": 0, "max_x": 1, "min_y": 0, "max_y": 1},
    "bins": [
      {"bin": 1, "retestable": false},
      {"bin": 2, "retestable": false},
      {"bin": 7, "retestable": true}
    ]
  }
  `

pub const files = "--hosts hosts.json --product product.json"

pub fn with_tool(
  hosts: [Host] = Host.all,
  product: Str = product_json,
  settings: [Str] = ["HOME=/home/ann"],
  scene: fn(),
) {
  listed = hosts_json(hosts.map(host => (host, "{host.name}")))
  scenarios.run(
    main,
    autostart: false,
    settings: settings,
    files: [("hosts.json", listed), ("product.json", product)],
    scene,
  )
}

// Puts a file where a state folder would have to be.
pub fn block_folder(path: Str) { write_file(path, "This is a file, not a folder.\n") }

pub fn failed(code: Int, message: Str) -> CommandResult {
  CommandResult { exit_code: code, stderr: "collect-passes: {message}\n" }
}

// ## The command line

test "the command line" {
  with_tool(() => {
    expect run_command(each("L1", "'' {files}", "L1 --hosts x --product x")).exit_code == 2
    expect run_command("--help").stdout.contains("usage")
  })
}

test "the help describes --skip-unreadable" {
  with_tool(() => {
    expect run_command("--help").stdout.contains("--skip-unreadable  warn of a pass that a host")
  })
}

test "an option that's given two values is a mistake, even if they're the same" {
  (option, more) = each(
    ("--hosts", "--hosts other.json"),
    ("--hosts", "--hosts=hosts.json"),
    ("--product", "--product other.json"),
    ("--product", "--product product.json"),
    ("--state", "--state a --state b"),
    ("--state", "--state state --state=state"),
  )
  add_sample_lot()
  with_tool(product: sample_product_json, () => {
    write_file("other.json", hosts_json([(:fast, "other")]))
    outcome = run_command("L1 {more} {files} {each("", "--summary")}")
    expect outcome.exit_code == 2 and outcome.stdout == "" and outcome.stderr.contains(option)
    expect Peers.arrivals.is_empty()
  })
}

test "a second lot is a mistake, but a flag may be repeated" {
  add_sample_lot()
  with_tool(product: sample_product_json, () => {
    expect run_command("L2 L1 {files}").exit_code == 2 and Peers.arrivals.is_empty()

    flag = each("--summary", "--json", "--skip-unreadable")
    once = run_command("L1 {files} {flag}")
    expect once.stdout != "" and run_command("L1 {flag} {files} {flag}") == once
  })
}

// ## The lot id

test "a lot id that would name another address is a mistake on the command line" {
  with_tool(() => {
    expect run_command("{each("..", "a/../b")} {files}").exit_code == 2
    expect run_command("'A1.2 #?/b' {files}").stderr.contains("no host holds a pass")
  })
}

test "a lot id that could forge a line or clear the screen is a mistake on the command line" {
  lot_id = each("L1\n\nWafer 9: pass 1 from t1", "L1\u{1b}[2J", "L1\u{2028}", "\u{202e}1L")
  Peers.lots = [lot_id]
  add_pass(:fast, 1, 1)
  with_tool(product: sample_product_json, () => {
    outcome =
      run_command("'{lot_id}' {files} {each("", "--json", "--summary", "--summary --json")}")
    expect outcome.exit_code == 2 and outcome.stdout == "" and outcome.stderr.contains("LOT")
    expect Peers.arrivals.is_empty()
  })
}

test "a lot id may have just the characters that a host's name may" (char: Char) {
  lot_id = "L{char}1"
  expect (LotId.of(lot_id) is none) == (hosts_file.HostName.of(lot_id) is none)
}

test "a lot id with spaces, or in any alphabet, is printed as it is" {
  lot_id = each(" ", "Los 7/ü", "批次1")
  Peers.lots = [lot_id]
  add_pass(:fast, 1, 1)
  with_tool(product: sample_product_json, () => {
    outcome = run_command("'{lot_id}' {files} {each("", "--summary")}")
    expect outcome.stdout.starts_with("Lot {lot_id}\n\n")
  })
}

test "a lot id that the HTTP client won't send isn't blamed on a host" {
  with_tool(() => {
    (lot_id, option) = (each("%2e%2e", "a%00", "50%C0"), each("", "--skip-unreadable"))
    outcome = run_command("{lot_id} {files} {option}")
    expect outcome.exit_code == 2 and outcome.stdout == ""
    expect outcome.stderr.contains("don't make a valid address")
  })
}

// ## The two files

test "a mistake in either file stops the run before any request" {
  (file, text, message) = each(
    ("hosts.json", `{"hosts": []}`, "lists no hosts"),
    ("hosts.json", `{"hosts": [{"name": "a", "url": "http://a"}]}`, "limit"),
    ("product.json", `{"bins": []}`, "grid"),
  )
  with_tool(() => {
    write_file(file, text)
    outcome = run_command("L1 {files}")
    expect outcome.exit_code == 2 and outcome.stderr.contains(message)
    expect Peers.arrivals.is_empty()
  })
}

test "a host that's listed twice is a mistake, by its name or by its address" {
  (name, url, message) = each(
    ("t1", "http://127.0.0.1:2", "two hosts are named t1"),
    ("t2", "http://[::ffff:127.0.0.1]:1/api", "hosts t1 and t2 have the same address and port"),
  )
  twice = `
    {"hosts": [
      {"name": "t1", "url": "http://127.0.0.1:1", "limit": {"requests": 20, "per_seconds": 1}},
      {"name": "NAME", "url": "URL", "limit": {"requests": 20, "per_seconds": 1}}]}
    `
  with_tool(() => {
    write_file("hosts.json", twice.replace("NAME", name).replace("URL", url))
    expect run_command("L1 {files}") == failed(2, message)
  })
}

test "a bad value names its key, with or without a summary" {
  (key, valid, bad) = each(
    ("min_yield", "75", "85.125"),
    ("min_yield", "75", "101"),
    ("min_yield", "75", "null"),
    ("min_yield", "75", `"75"`),
    ("dies_per_wafer", "4", "0"),
    ("good", "false", "0"),
    ("name", `"slow"`, `""`),
    ("name", `"slow"`, `"a\nb"`),
  )
  with_tool(product: sample_product_json.replace("{key}\": {valid}", "{key}\": {bad}"), () => {
    outcome = run_command("L1 {files} {each("", "--summary", "--summary --json")}")
    expect outcome.exit_code == 2 and outcome.stdout == "" and outcome.stderr.contains(key)
    expect Peers.arrivals.is_empty()
  })
}
