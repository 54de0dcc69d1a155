const grid_json = `{"min_x": -1, "max_x": 2, "min_y": 5, "max_y": 6}`

fn read_product(bins: Str, grid: Str = grid_json) -> Product {
  json.decode<Product>("\{\"grid\": {grid}, \"bins\": {bins}\}")
}

test "the grid includes its edges, and nothing beyond them" {
  grid = read_product("[]").grid
  expect grid.contains(Die { x: each(-1, 2), y: each(5, 6) })
  expect [(-2, 5), (3, 5), (0, 4), (0, 7), (5, 0)].all(((x, y)) => not grid.contains(Die { x, y }))
}

test "only a bin that the table marks is retestable" {
  product = read_product(`[{"bin": 1, "retestable": false}, {"bin": 7, "retestable": true}]`)
  expect product.bin_sets() == BinSets { listed: Set.of([1, 7]), retestable: Set.of([7]) }
}

test "a bin that's listed twice, or isn't marked either way, is refused" {
  twice = `[{"bin": 1, "retestable": false}, {"bin": 1, "retestable": true}]`
  expect read_product(each(twice, `[{"bin": 1}]`)) fails json.Error { .. }
}

test "a grid whose bounds are swapped is refused" {
  grid = each(grid_json.replace("-1", "3"), grid_json.replace("5", "7"))
  expect read_product("[]", grid) fails json.Error { .. }
}
