import ./product { Die }
import ./wafer_map { MappedDie, Refusal, WaferMap }

fn reading(x: Int, y: Int, bin: Int, pass: Int) -> Reading {
  Reading { die: Die { x, y }, bin, pass }
}

fn sample() -> Report {
  kept = reading(-3, 5, 1, 2)
  map = WaferMap {
    dies: Map.of(
      [kept, reading(10, 4, 7, 1)],
      final => (final.die, MappedDie { final, first_bin: 7 }),
    ),
    refused: [Refusal { retest: reading(-3, 5, 8, 3), kept, reason: :final_bin }],
    outside_grid: [reading(99, 0, 6, 1)],
  }

  sources: List<Source> = [Source { pass: 1, hosts: ["a", "b"] }, Source { pass: 2, hosts: ["c"] }]
  Report("L1", [Wafer { number: 4, sources, map }])
}

test "the tables" {
  expect sample().to_tables() == """
    Lot L1

    Wafer 4: pass 1 from a and b, pass 2 from c

    Final bins: 2
     x  y  bin  pass
    10  4    7     1
    -3  5    1     2

    Refused retests: 1
     x  y  bin  pass  kept bin  kept pass  reason
    -3  5    8     3         1          2  the kept bin is final

    Outside the grid: 1
     x  y  bin  pass
    99  0    6     1

    """
}

test "an empty table is just its heading" {
  wafer = Wafer { number: 1, sources: [Source { pass: 1, hosts: ["a"] }], map: WaferMap {} }
  text = Report("L1", [wafer]).to_tables()
  expect text.ends_with("a\n\nFinal bins: 0\n\nRefused retests: 0\n\nOutside the grid: 0\n")
}

test "the JSON" {
  parts: List<Text> = [
    `{"lot":"L1","wafers":[{"wafer":4,`,
    `"passes":[{"pass":1,"hosts":["a","b"]},{"pass":2,"hosts":["c"]}],"missing_passes":[],`,
    `"dies":[{"x":10,"y":4,"bin":7,"pass":1},{"x":-3,"y":5,"bin":1,"pass":2}],`,
    `"refused":[{"x":-3,"y":5,"bin":8,"pass":3,"kept_bin":1,"kept_pass":2,"reason":"final_bin"}],`,
    `"outside_grid":[{"x":99,"y":0,"bin":6,"pass":1}]}]}`,
  ]
  expect sample().to_json() == "{parts.join("")}\n"
}

test explain {
  :final_bin    => "the kept bin is final"
  :unlisted_bin => "the kept bin isn't in the bin table"
  :same_pass    => "the pass had already tested this die"
}

// Returns a section as it would be printed with one space between its columns.
fn plain_section(title: Str, header: Str, rows: List<Text>) -> List<Text> {
  heading: List<Text> = ["", "{title}: {rows.size}"]
  if rows.is_empty() { heading } else { heading + ["{header}"] + rows }
}

fn plain_dies(title: Str, rows: [DieRow]) -> List<Text> {
  plain_section(title, "x y bin pass", rows.map(row => "{row.x} {row.y} {row.bin} {row.pass}"))
}

test "whatever the numbers, each row is one line, with its cells apart and in order" (
  dies: List<DieRow>,
  refused: List<RefusalRow>,
  outside_grid: List<DieRow>,
) {
  refusals = refused.map(row => {
    RefusalRow { x, y, bin, pass, kept_bin, kept_pass, reason } = row
    "{x} {y} {bin} {pass} {kept_bin} {kept_pass} {explain(reason)}"
  })

  passes: List<Source> = [Source { pass: 1, hosts: ["a"] }]
  wafer = WaferReport { wafer: 1, passes, missing_passes: [], dies, refused, outside_grid }
  lines = wafer.to_tables().lines()
  expect lines[2..].map(line => line.words().list().join(" "))
    == plain_dies("Final bins", dies)
      + plain_section("Refused retests", "x y bin pass kept bin kept pass reason", refusals)
      + plain_dies("Outside the grid", outside_grid)
}
