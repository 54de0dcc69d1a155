const grid_json = `{"min_x": -1, "max_x": 2, "min_y": 5, "max_y": 6}`

fn read_product(bins: Str, grid: Str = grid_json, more: Str = "") -> Product {
  json.decode<Product>("\{\"grid\": {grid}, \"bins\": {bins}{more}\}")
}

test "the grid includes its edges, and nothing beyond them" {
  grid = read_product("[]").grid
  expect grid.contains(Die { x: each(-1, 2), y: each(5, 6) })
  expect [(-2, 5), (3, 5), (0, 4), (0, 7), (5, 0)].all(((x, y)) => not grid.contains(Die { x, y }))
}

test "only a bin that the table marks is retestable" {
  product = read_product(`[{"bin": 1, "retestable": false}, {"bin": 7, "retestable": true}]`)
  expect product.bin_sets()
    == BinSets { listed: Set.of([1, 7]), retestable: Set.of([7]), good: Set() }
}

test "a bin that's listed twice, or isn't marked either way, is refused" {
  twice = `[{"bin": 1, "retestable": false}, {"bin": 1, "retestable": true}]`
  expect read_product(each(twice, `[{"bin": 1}]`)) fails json.Error { .. }
}

test "a grid whose bounds are swapped is refused" {
  grid = each(grid_json.replace("-1", "3"), grid_json.replace("5", "7"))
  expect read_product("[]", grid) fails json.Error { .. }
}

test "only a bin that the table marks is good, and it may be retestable" {
  bins = `
    [{"bin": 1, "retestable": false, "good": true}, {"bin": 2, "retestable": false},
     {"bin": 3, "retestable": true, "good": true}, {"bin": 7, "retestable": true, "good": false}]
    `
  product = read_product(bins)
  expect product.bin_sets().good == Set.of([1, 3])
}

fn with_bin_key(key: Str, value: Str) -> Product {
  read_product("[\{\"bin\": 1, \"retestable\": false, \"{key}\": {value}\}]")
}

fn with_key(key: Str, value: Str) -> Product { read_product("[]", more: ", \"{key}\": {value}") }

test "a bin is good or not" {
  expect with_bin_key("good", each("1", `"true"`, "null")) fails json.Error {
    path: "bins[0].good",
    ..,
  }
}

test "a bin's name is any text that isn't empty and has no control characters" {
  name = each("prime", " ", "größe 良", "a\u{200f}b")
  expect with_bin_key("name", json.quote(name)).bins[0].name == name

  bad = each(`""`, `"a\tb"`, `"a\n"`, `"\u0000"`, `"\u007f"`, `"\u009b"`, "7", "null")
  expect with_bin_key("name", bad) fails json.Error { path: "bins[0].name", .. }
}

test "min_yield is read exactly" {
  (text, hundredths) = each(
    ("0", 0),
    ("100", 10_000),
    ("100.00", 10_000),
    ("70.07", 7007),
    ("85.1", 8510),
    ("85.120", 8512),
    ("7.5e1", 7500),
  )
  expect with_key("min_yield", text).min_yield?.percent.units == hundredths
}

test "min_yield is from 0 to 100, with two decimals at most" {
  bad = each("-0.01", "100.01", "85.125", "85.000000000000000000001", "1e30", `"75"`, "null")
  expect with_key("min_yield", bad) fails json.Error { path: "min_yield", .. }
}

test "dies_per_wafer is a whole number above 0" {
  expect with_key("dies_per_wafer", "1").dies_per_wafer == 1
  expect with_key("dies_per_wafer", each("0", "-4", "4.5", `"4"`, "null")) fails json.Error {
    path: "dies_per_wafer",
    ..,
  }
}
