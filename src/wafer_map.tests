import ./product { BinRow }

const good = 1
const contact_fail = 7
const unlisted = 99

const sample = Product {
  grid: Grid { min_x: 0, max_x: 1, min_y: 0, max_y: 0 },
  bins: [BinRow { bin: good, retestable: false }, BinRow { bin: contact_fail, retestable: true }],
}

const origin = Die { x: 0, y: 0 }

fn reading(pass: Int, bin: Int, die: Die = origin) -> Reading { Reading { die, pass, bin } }

test "a retestable bin is replaced until a final one is set" {
  map = merge(sample, [reading(1, contact_fail), reading(2, contact_fail), reading(3, good)])
  recovered = MappedDie { final: reading(3, good), first_bin: contact_fail }
  expect map == WaferMap { dies: Map.of_pairs([(origin, recovered)]) }
}

test "a die's first bin is the one that put it on the map, in whichever pass" {
  product = Product { ..sample, bins: [3, 7].map(bin => BinRow { bin, retestable: true }) }
  other = Die { x: 1, y: 0 }
  readings = [reading(4, 1), reading(3, 7), reading(2, 3), reading(2, 9), reading(4, 7, other)]
  map = merge(product, readings)
  expect map.dies.map((_, shown) => (shown.first_bin, shown.final.bin)) == [(3, 1), (7, 7)]
}

test "a final bin is kept, even against a retest that agrees with it" {
  (kept, retest) = (reading(1, good), reading(2, each(good, contact_fail)))
  map = merge(sample, [kept, retest])
  expect map.dies.get(origin)?.final == kept
  expect map.refused == [Refusal { retest, kept, reason: :final_bin }]
}

test "a bin that the table doesn't list is final" {
  (kept, retest) = (reading(1, unlisted), reading(2, good))
  expect merge(sample, [kept, retest]).refused == [Refusal { retest, kept, reason: :unlisted_bin }]
}

test "a pass can't overwrite its own result" {
  (kept, retest) = (reading(1, contact_fail), reading(1, good))
  expect merge(sample, [kept, retest]).refused == [Refusal { retest, kept, reason: :same_pass }]
}

test "passes are applied by their numbers, and not as they arrive" {
  map = merge(sample, [reading(Int.max_value(), contact_fail), reading(10, good), reading(9, 7)])
  expect map.dies.get(origin)?.final == reading(10, good)
  expect map.refused.map(refusal => refusal.retest.pass) == [Int.max_value()]
}

test "a die outside the grid is rejected each time, and the rest of its pass is merged" {
  stray = Die { x: 2, y: 0 }
  map = merge(sample, [reading(1, good, stray), reading(1, good), reading(2, good, stray)])
  expect map.dies.keys() == [origin] and map.refused.is_empty()
  expect map.outside_grid == [reading(1, good, stray), reading(2, good, stray)]
}

expect merge(sample, []) == WaferMap {}
