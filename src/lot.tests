import ./product { BinRow, Grid }

const sample = Product {
  grid: Grid { min_x: 0, max_x: 9, min_y: 0, max_y: 0 },
  bins: [BinRow { bin: 1, retestable: false }, BinRow { bin: 7, retestable: true }],
}

// Each die is given as its x and its bin.
fn copy_on(host: Str, wafer: Int, pass: PassNumber, dies: [(Int, Int)] = []) -> PassCopy {
  PassCopy {
    id: PassId { wafer, pass },
    host,
    dies: dies.map(((x, bin)) => DieBin { x, y: 0, bin }),
  }
}

test "each wafer is merged from its own passes, whichever hosts hold them" {
  passes: List<PassCopy> = [
    copy_on("a", 10, 2, [(0, 1)]),
    copy_on("a", 9, 1, [(0, 1)]),
    copy_on("b", 10, 1, [(0, 7)]),
  ]
  wafers = assemble(sample, passes)
  expect wafers.map(wafer => wafer.number) == [9, 10]
  expect wafers.map(wafer => wafer.map.dies.values()[0].final.pass) == [1, 2]
  expect wafers.all(wafer => wafer.map.refused.is_empty())
  expect wafers[1].sources == [Source { pass: 1, hosts: ["b"] }, Source { pass: 2, hosts: ["a"] }]
}

test "a pass that two hosts hold is merged once, in whatever order they list its dies" {
  wafers =
    assemble(sample, [copy_on("a", 1, 1, [(0, 1), (1, 7)]), copy_on("b", 1, 1, [(1, 7), (0, 1)])])
  expect wafers[0].sources == [Source { pass: 1, hosts: ["a", "b"] }]
  expect wafers[0].map.dies.size == 2 and wafers[0].map.refused.is_empty()
}

test "copies of a pass that differ are a conflict" {
  dies: List<(Int, Int)> = [(0, 7), (0, 1)]
  different: List<(Int, Int)> = each([(0, 7), (0, 2)], [(0, 1), (0, 7)], [(0, 7)], [])
  passes: List<PassCopy> = [
    copy_on("a", 3, 2, dies),
    copy_on("b", 3, 2, dies),
    copy_on("c", 3, 2, different),
  ]
  expect assemble(sample, passes) fails Conflict { host: "a", other_host: "c", .. }
}

test "gaps in a wafer's pass numbers are found" {
  last = Int.max_value()
  wafers =
    assemble(sample, [2, 3, 5, last].map(pass => copy_on("a", 1, pass)) + [copy_on("a", 2, 1)])
  expect wafers[0].gaps().map(gap => (gap.first, gap.last)) == [(1, 1), (4, 4), (6, last - 1)]
  expect wafers[1].gaps().is_empty()
}

expect assemble(sample, []).is_empty()
