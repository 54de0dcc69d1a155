// A run prints the merged map of all of a lot's passes, or none.
import json
import server/scenarios { CommandResult, Peers, run_command, set_peer, start_command }
import /src/lot { DieBin, PassCopy, PassId }
import /src/main { failed, files, with_tool }
import ./fake_hosts { Floor, Host, add_pass, add_sample_lot, sample_tables }

with scenarios
with Peers = Floor {}

test "a wafer's passes on three hosts become one map" {
  add_sample_lot()
  with_tool(() => {
    expect run_command("L1 {files}") == CommandResult { stdout: sample_tables }
  })
}

test "there's no map if a host is down" {
  add_sample_lot()
  with_tool(() => {
    set_peer("medium", :status(500))
    expect run_command("L1 {files}")
      == failed(1, "host medium: can't get the list of passes: it answered 500 (tried 4 times)")
  })
}

test "there's no map if two hosts disagree about a pass" {
  add_sample_lot()
  add_pass(:fast, 1, 2, ". 1 / 7")
  with_tool(() => {
    expect run_command("L1 {files}")
      == failed(1, "medium and fast hold different results for pass 2 of wafer 1")
  })
}

test "there's no map of a lot that no host knows" {
  add_sample_lot()
  with_tool(() => {
    expect run_command("L2 {files}") == failed(1, "no host holds a pass for lot L2")
  })
}

test "output that's lost is a failure" {
  add_sample_lot()
  with_tool(() => {
    process = start_command("L1 {files}")
    process.close_output()
    expect process.wait_for_exit(1m) == 3
  })
}

test "whatever fails, the map is the right one or there's none" {
  add_sample_lot()
  with_tool(() => {
    outcome = simulate(() => run_command("L1 {files}"))
    expect outcome.stdout == if outcome.exit_code == 0 { sample_tables } else { "" }
  })
}

// ## A model

type Coordinate = Int where 0 <= it <= 2  // 2 is outside the grid.
type WaferNumber = Int where 1 <= it <= 2
type Number = Int where 1 <= it <= 3

table Bin | number: Int {
  good    | 1
  short   | 2
  contact | 7
  strange | 9
}

data Touch { wafer: WaferNumber, pass: Number, x: Coordinate, y: Coordinate, bin: Bin }
type Touches = List<Touch> where 1 <= it.size <= 60

fn Touch.fields(self) -> Text {
  "\"x\":{@x},\"y\":{@y},\"bin\":{@bin.number},\"pass\":{@pass}"
}

// Follows each die through its passes, as the spec describes, and returns the wafer's three lists.
fn model_lists(touches: [Touch]) -> Text {
  var dies = List<Text>(), refused = List<Text>(), outside = List<Text>()
  for y in 0..=2 {
    for x in 0..=2 {
      var kept: Touch? = none
      for pass in 1..=3 {
        for touch in touches.filter(each => (each.x, each.y, each.pass) == (x, y, pass)) {
          if x == 2 or y == 2 {
            outside.push("\{{touch.fields()}\}")
          } else if kept is some(earlier)
              and not (earlier.bin is :contact and earlier.pass < pass) {
            reason = match earlier.bin {
              :good | :short => "final_bin"
              :contact => "same_pass"
              :strange => "unlisted_bin"
            }

            standing = "\"kept_bin\":{earlier.bin.number},\"kept_pass\":{earlier.pass}"
            refused.push("\{{touch.fields()},{standing},\"reason\":\"{reason}\"\}")
          } else {
            kept = touch
          }
        }
      }

      if kept is some(last) { dies.push("\{{last.fields()}\}") }
    }
  }

  "[{dies.join(",")}] [{refused.join(",")}] [{outside.join(",")}]"
}

test "the result matches a simple model" (touches: Touches, holders: [Host; 6], is_copied: Bool) {
  for (wafer, pass), of_pass in touches.group_by(touch => (touch.wafer, touch.pass)) {
    // `add_pass` can't list a die twice, or list the dies out of order.
    dies = of_pass.map(touch => DieBin { x: touch.x, y: touch.y, bin: touch.bin.number })
    for host in Host.all {
      if host == holders[(wafer - 1) * 3 + pass - 1] or (is_copied and host is :fast) {
        Peers.passes.push(PassCopy { id: PassId { wafer, pass }, host: host.name, dies })
      }
    }
  }

  var expected = List<Text>()
  for wafer in 1..=2 {
    of_wafer = touches.filter(touch => touch.wafer == wafer)
    if not of_wafer.is_empty() { expected.push("{wafer}: {model_lists(of_wafer)}") }
  }

  with_tool(() => {
    outcome = run_command("L1 {files} --json")
    expect outcome.exit_code == 0

    printed = json.parse(outcome.stdout)
    var actual = List<Text>()
    for wafer in printed.at("wafers").items() {
      lists = ["dies", "refused", "outside_grid"].map(name => "{wafer.at(name).json()}")
      actual.push("{wafer.at("wafer").int()}: {lists.join(" ")}")
    }

    expect actual == expected
  })
}
