// A run only asks a host if it can count the request in its state folder.
import file_details
import server/scenarios { Peers, main_host, remove_file, run_command, set_disk_fault, write_file }
import /src/main { block_folder, failed, files, with_tool }
import /src/samples { sample_product_json }
import ./fake_hosts { Floor, add_pass, add_sample_lot, hosts_json, ledger_of }

with scenarios
with Peers = Floor {}

// ## Which folder is used

fn has_folder(path: Str) -> Bool { main_host().edit_disk(disk => disk.is_folder(path)) }

test "the state folder is the one that's given, or else XDG's, or else under HOME" {
  (option, xdg, folder) = each(
    ("--state a/b", "XDG_STATE_HOME=/xdg", "a/b"),
    ("", "XDG_STATE_HOME=/xdg", "/xdg/collect-passes"),
    ("", "XDG_STATE_HOME=", "/home/ann/.local/state/collect-passes"),
    ("", "LANG=C", "/home/ann/.local/state/collect-passes"),
  )
  add_pass(:fast, 1, 1)
  with_tool(settings: ["HOME=/home/ann", xdg], () => {
    expect run_command("L1 {files} {option}").exit_code == 0 and has_folder(folder)
    expect ["a", "/xdg", "/home/ann/.local"].count(path => has_folder(path)) == 1
  })
}

// ## A folder that can't be used

test "without a state folder, no host is asked" {
  (options, message) = each(
    ("--state taken", "state folder taken"),
    ("--json --state taken/counts", "state folder taken/counts"),
    ("--state", "--state"),
    ("", "give a state folder"),
  )
  with_tool(settings: [], () => {
    block_folder("taken")
    outcome = run_command("L1 {files} {options}")
    expect outcome.exit_code == 2 and outcome.stdout == "" and outcome.stderr.contains(message)
    expect Peers.arrivals.is_empty()
  })
}

test "a summary needs a state folder too" {
  with_tool(product: sample_product_json.replace("75", "70.07"), () => {
    block_folder("taken")
    outcome = run_command("L1 {files} --summary --state taken")
    expect outcome.exit_code == 2 and outcome.stdout == "" and outcome.stderr.contains("taken")
  })
}

test "a mistake in either file is reported before one in the state folder" {
  (file, text, message) = each(
    ("hosts.json", `{"hosts": []}`, "lists no hosts"),
    ("product.json", `{"bins": []}`, "grid"),
  )
  with_tool(() => {
    block_folder("taken")
    write_file(file, text)
    outcome = run_command("L1 {files} --state taken")
    expect outcome.exit_code == 2 and outcome.stdout == "" and outcome.stderr.contains(message)
  })
}

test "a host isn't asked if its ledger is damaged, until that's removed" {
  add_pass(:fast, 1, 1)
  with_tool([:fast], () => {
    expect run_command("L1 {files} --state shared").exit_code == 0
    write_file(ledger_of(:fast), each("", "garbage"))
    expect run_command("L1 {files} --state shared {each("", "--skip-unreadable")}")
      == failed(2, "can't use the state folder shared: {ledger_of(:fast)} is damaged")
    expect Peers.arrivals.size == 2

    remove_file(ledger_of(:fast))
    expect run_command("L1 {files} --state shared").exit_code == 0
  })
}

test "no request is sent that can't be saved" {
  add_sample_lot()
  with_tool(() => {
    expect run_command("L1 {files} --state shared").exit_code == 0
    before = Peers.arrivals.size
    set_disk_fault(each(:full, :error))
    outcome = run_command("L1 {files} --state shared")
    expect outcome.exit_code == 2 and outcome.stdout == "" and Peers.arrivals.size == before
    expect outcome.stderr.contains("state folder shared")
  })
}

// ## A hosts file in a state folder

test "a hosts file in a state folder is refused, with the reason" {
  (file, option) = each(
    ("hosts.json", "--state ."),
    ("shared/cfg/hosts.json", "--state shared"),
    ("/xdg/collect-passes/hosts.json", ""),
    ("/xdg/collect-passes/hosts.json", "--state shared"),
    ("/home/ann/.local/state/collect-passes/hosts.json", "--state shared"),
  )
  with_tool(settings: ["HOME=/home/ann", "XDG_STATE_HOME=/xdg"], () => {
    write_file(file, hosts_json([(:fast, "fast")]))
    outcome = run_command("L1 --hosts {file} --product product.json {option}")
    expect outcome.exit_code == 2 and outcome.stdout == "" and Peers.arrivals.is_empty()
    expect outcome.stderr.contains("the hosts file can't be kept in a state folder")
  })
}

// Where a hosts file is, with respect to a folder.
type Place = inside | deeper | linked_from_outside | link_to_outside | in_linked_folder | beside

// Returns the name to give for a hosts file that's been put there.
fn Place.put_hosts(self, folder: Path) -> Text {
  for file in ["{folder}/h.json", "{folder}/a/b/h.json", "{folder}2/h.json", "/etc/cfg/h.json"] {
    write_file(file, hosts_json([(:fast, "fast")]))
  }

  main_host().edit_disk(disk => with Fs, Disk, FileInfo, FileControl = edit disk {
    file_details.make_symlink("{folder}/h.json", "/etc/in.json")
    file_details.make_symlink("/etc/cfg/h.json", "{folder}/out.json")
    file_details.make_symlink("/etc/cfg", "{folder}/cfg")
  })

  match self {
    :inside => "{folder}/h.json"
    :deeper => "{folder}/a/b/h.json"
    :linked_from_outside => "/etc/in.json"
    :link_to_outside => "{folder}/out.json"
    :in_linked_folder => "{folder}/cfg/h.json"
    :beside => "{folder}2/h.json"
  }
}

test "a hosts file is either used, or said to be in a state folder, however it's reached" {
  folders: List<Path> = ["/given", "/xdg/collect-passes", "/home/ann/.local/state/collect-passes"]
  (folder, place) = (folders[each(0..3)], each(Place.all))
  add_pass(:fast, 1, 1)
  with_tool(settings: ["HOME=/home/ann", "XDG_STATE_HOME=/xdg"], () => {
    file = place.put_hosts(folder)
    outcome = run_command("L1 --hosts {file} --product product.json --state /given")
    expect (outcome.exit_code, outcome.stderr.contains("kept in a state folder"))
      == if place is :beside { (0, false) } else { (2, true) }
  })
}

test "a hosts file that's unreadable for another reason isn't put down to a state folder" {
  (file, message) =
    each(("gone.json", "no such file or folder"), ("hosts.json", "access is denied"))
  with_tool(() => {
    main_host().edit_disk(disk => { disk.denied = ["hosts.json"] })
    outcome = run_command("L1 --hosts {file} --product product.json --state shared")
    expect outcome.exit_code == 2 and outcome.stdout == "" and outcome.stderr.contains(message)
    expect not outcome.stderr.contains("state folder")
  })
}
