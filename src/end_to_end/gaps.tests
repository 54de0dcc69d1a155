// A wafer that lacks a pass below its highest still gets a map, and the run says what's missing.
import json
import server/scenarios { Peers, run_command }
import /src/main { files, with_tool }
import ./fake_hosts { Floor, add_pass }

with scenarios
with Peers = Floor {}

test "a gap in the passes gets a warning" {
  add_pass(:fast, 1, 2, "1")
  with_tool(() => {
    outcome = run_command("L1 {files}")
    expect outcome.exit_code == 0 and outcome.stdout.contains("Final bins: 1")
    expect outcome.stderr == "warning: wafer 1 has a pass 2, but no host holds pass 1\n"
  })
}

test "a result with gaps says so in both forms" {
  for pass in [2, 5] { add_pass(:fast, 1, pass, "7") }
  with_tool(() => {
    tables = run_command("L1 {files}")
    expect tables.exit_code == 0
      and tables.stdout.lines()[2..6] == [
        "Wafer 1: pass 2 from fast, pass 5 from fast",
        "Missing: pass 1, passes 3 to 4",
        "",
        "Final bins: 1",
      ]
    expect run_command("L1 {files} --json").stdout
      .contains(`["fast"]}],"missing_passes":[{"first":1,"last":1},{"first":3,"last":4}],"dies":`)
  })
}

test "the warning about a wide gap names all of it" {
  for pass in [1, 5] { add_pass(:fast, 1, pass, "7") }
  with_tool(() => {
    expect run_command("L1 {files}").stderr
      == "warning: wafer 1 has a pass 5, but no host holds passes 2 to 4\n"
  })
}

test "the warnings name each pass that's missing below the last, and no other" (
  is_present: [Bool; 6],
) {
  var missing = List<Int>(), named = List<Int>()
  for i, has_pass in is_present {
    if has_pass { add_pass(:fast, 1, i + 1) } else { missing.push(i + 1) }
  }

  add_pass(:fast, 1, 7)
  with_tool(() => {
    for line in run_command("L1 {files}").stderr.lines() {
      (_, some(gap)) = line.cut_text("no host holds") else panic("each line is about a gap")
      numbers = gap.words().filter_map(word => word.to_int())
      for pass in numbers[0]..=numbers[numbers.size - 1] { named.push(pass) }
    }
  })

  expect named == missing
}

test "each wafer's result names every run of passes that it lacks, and no other" (
  wafers: [[Bool; 5]; 2],
) {
  var expected_json = List<Text>(), expected_lines = List<Text>()
  for at, is_present in wafers {
    var runs = List<List<Int>>()
    for pass in 1..=5 {
      if is_present[pass - 1] {
        add_pass(:fast, at + 1, pass)
      } else if pass == 1 or is_present[pass - 2] {
        runs.push([pass])
      } else {
        runs[runs.size - 1].push(pass)
      }
    }

    add_pass(:fast, at + 1, 6)
    ends = runs.map(passes => (passes[0], passes[passes.size - 1]))
    objects = ends.map(((first, last)) => "\{\"first\":{first},\"last\":{last}\}")
    words = ends.map(((a, b)) => if a == b { "pass {a}" } else { "passes {a} to {b}" })
    expected_json.push("[{objects.join(",")}]")
    expected_lines.push(if runs.is_empty() { "" } else { "Missing: {words.join(", ")}" })
  }

  with_tool(() => {
    sections = run_command("L1 {files}").stdout.split_text("\nWafer ").list()
    expect sections[1..].map(section => "{section.lines()[1]}") == expected_lines

    printed = json.parse(run_command("L1 {files} --json").stdout)
    expect printed.at("wafers").items().map(wafer => "{wafer.at("missing_passes").json()}")
      == expected_json
  })
}
