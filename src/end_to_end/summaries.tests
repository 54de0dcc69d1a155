// With --summary, a run prints each wafer's figures and holds, and exits with 4 if one is held.
import server/scenarios { CommandResult, Peers, run_command, set_peer, start_command, write_file }
import /src/main { failed, files, product_json, with_tool }
import /src/samples { sample_product_json }
import ./fake_hosts { Floor, Host, add_pass }

with scenarios
with Peers = Floor {}

fn add_passing_wafer() {
  add_pass(:fast, 1, 1, "1 7 7 2")
  for host in [Host.fast, :medium] { add_pass(host, 1, 2, ". 1 1 1") }
}

fn add_mixed_lot() {
  add_pass(:fast, 2, 1, "1 3 1 .")
  add_pass(:fast, 2, 2, "2 7 . .")
  add_passing_wafer()
}

const mixed_summary = """
  Lot L1

  wafer  tested  first good  recovered  lost  good  to retest  doubtful  yield  holds
      1       4           1          2     0     3          0         0  75.00  -
      2       3           3          0     1     2          1         1  66.66  die_count, doubtful_die, low_yield
    lot       7           4          2     1     5          1         1  71.42  1 of 2 held

  Final bins: 7
  bin  dies  name
    1     5  prime
    2     1  short
    7     1  -

  """

const mixed_summary_json = `
  {"lot":"L1","wafers":[
  {"wafer":1,"tested":4,"first_good":1,"recovered":2,"lost":0,"good":3,"to_retest":0,"doubtful":0,
  "yield":75.00,"bins":[{"bin":1,"dies":3,"name":"prime"},{"bin":2,"dies":1,"name":"short"}],
  "holds":[]},
  {"wafer":2,"tested":3,"first_good":3,"recovered":0,"lost":1,"good":2,"to_retest":1,"doubtful":1,
  "yield":66.66,"bins":[{"bin":1,"dies":2,"name":"prime"},{"bin":7,"dies":1,"name":null}],
  "holds":["die_count","doubtful_die","low_yield"]}],
  "total":{"tested":7,"first_good":4,"recovered":2,"lost":1,"good":5,"to_retest":1,"doubtful":1,
  "yield":71.42,"bins":[{"bin":1,"dies":5,"name":"prime"},{"bin":2,"dies":1,"name":"short"},
  {"bin":7,"dies":1,"name":null}],"held":1}}
  `

test "a summary with a held wafer is printed whole in either form, and exits with 4" {
  add_mixed_lot()
  with_tool(product: sample_product_json, () => {
    expect run_command("L1 {files} --summary")
      == CommandResult { exit_code: 4, stdout: mixed_summary }
    expect run_command("L1 {files} --summary --json")
      == CommandResult { exit_code: 4, stdout: "{mixed_summary_json.replace("\n", "")}\n" }
  })
}

test "a summary exits with 0 if no wafer is held" {
  (min_yield, code, holds, held) = each(("75", 0, "-", 0), ("75.01", 4, "low_yield", 1))
  add_passing_wafer()
  with_tool(product: sample_product_json.replace("75", min_yield), () => {
    outcome = run_command("L1 {files} --summary")
    expect outcome.exit_code == code and outcome.stderr == ""
    expect outcome.stdout.contains("75.00  {holds}\n")
    expect outcome.stdout.contains("75.00  {held} of 1 held\n")
  })
}

test "a summary still warns of a gap" {
  add_pass(:fast, 3, 2, "9 1 1 3 1")
  add_pass(:slow, 4, 1)
  with_tool(product: sample_product_json, () => {
    outcome = run_command("L1 {files} --summary")
    expect outcome.exit_code == 4 and outcome.stdout.contains("2 of 2 held")
    expect outcome.stderr == "warning: wafer 3 has a pass 2, but no host holds pass 1\n"
  })
}

test "there's no summary if a host fails" {
  add_mixed_lot()
  with_tool(product: sample_product_json, () => {
    set_peer("medium", :status(404))
    outcome = run_command("L1 {files} --summary")
    expect outcome.exit_code == 1 and outcome.stdout == ""
  })
}

test "a summary that's lost exits with 3, even if a wafer is held" {
  add_mixed_lot()
  with_tool(product: sample_product_json, () => {
    process = start_command("L1 {files} --summary")
    process.close_output()
    expect process.wait_for_exit(1m) == 3
  })
}

test "the summary's keys change no map" {
  form = each("", "--json")
  plain = `
    {"grid": {"min_x": 0, "max_x": 3, "min_y": 0, "max_y": 0},
     "bins": [{"bin": 1, "retestable": false}, {"bin": 2, "retestable": false},
              {"bin": 3, "retestable": true}, {"bin": 7, "retestable": true}]}
    `
  add_mixed_lot()
  with_tool(product: sample_product_json, () => {
    outcome = run_command("L1 {files} {form}")
    write_file("product.json", plain)
    expect outcome.exit_code == 0 and outcome == run_command("L1 {files} {form}")
  })
}

test "a summary with no good bin asks no host" {
  with_tool(product: each(product_json, sample_product_json.replace("true", "false")), () => {
    expect run_command("L1 {files} --summary")
      == failed(2, "the product file has no good bin, so there's no yield to summarize")
    expect Peers.arrivals.is_empty()
  })
}

test "whatever fails, a lot with a held wafer never exits with 0" {
  add_mixed_lot()
  with_tool(product: sample_product_json, () => {
    outcome = simulate(() => run_command("L1 {files} --summary"))
    expect outcome.exit_code != 0
    expect outcome.stdout == if outcome.exit_code == 4 { mixed_summary } else { "" }
  })
}
