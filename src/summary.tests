import ./samples { sample_product, sample_wafer }

fn summary_of(wafers: [Wafer]) -> Summary { Summary("L1", sample_product(), wafers) }

fn odd_lot() -> Summary {
  summary_of([sample_wafer(3, ["9 1 1 3 1"], first_pass: 2), sample_wafer(4, [""])])
}

test "the tables" {
  expect odd_lot().to_tables() == """
    Lot L1

    wafer  tested  first good  recovered  lost  good  to retest  doubtful  yield  holds
        3       4           3          0     0     3          0         0  75.00  missing_passes, outside_grid, unlisted_bin
        4       0           0          0     0     0          0         0      -  die_count
      lot       4           3          0     0     3          0         0  75.00  2 of 2 held

    Final bins: 4
    bin  dies  name
      1     2  prime
      3     1  slow
      9     1  -

    """
}

test "the JSON" {
  three_good: List<Text> = [
    `"tested":4,"first_good":3,"recovered":0,"lost":0,"good":3,"to_retest":0,"doubtful":0,`,
    `"yield":75.00,"bins":[{"bin":1,"dies":2,"name":"prime"},{"bin":3,"dies":1,"name":"slow"},`,
    `{"bin":9,"dies":1,"name":null}],`,
  ]
  parts: List<Text> = [
    `{"lot":"L1","wafers":[{"wafer":3,`,
    three_good.join(""),
    `"holds":["missing_passes","outside_grid","unlisted_bin"]},`,
    `{"wafer":4,"tested":0,"first_good":0,"recovered":0,"lost":0,"good":0,"to_retest":0,`,
    `"doubtful":0,"yield":null,"bins":[],"holds":["die_count"]}],"total":{`,
    three_good.join(""),
    `"held":2}}`,
  ]
  expect odd_lot().to_json() == "{parts.join("")}\n"
}

test "a lot with no dies has no yield, and no table of bins" {
  empty = summary_of([sample_wafer(4, [""])])
  expect empty.to_tables().ends_with("  0      -  1 of 1 held\n\nFinal bins: 0\n")
  expect empty.to_json().ends_with(`"yield":null,"bins":[],"held":1}}` + "\n")
}

test "a wafer that isn't held has a dash, and a full yield widens its column" {
  perfect = summary_of([sample_wafer(1, ["1 1 1 1"])])
  expect not perfect.has_held_wafer()
  expect perfect.to_tables().lines()[2..5] == [
    "wafer  tested  first good  recovered  lost  good  to retest  doubtful   yield  holds",
    "    1       4           4          0     0     4          0         0  100.00  -",
    "  lot       4           4          0     0     4          0         0  100.00  0 of 1 held",
  ]
}
