import ./product { MinYield }
import ./samples { sample_product, sample_wafer }

fn holds_of(passes: [Str], product: Product = sample_product(), first_pass: Int = 1) -> List<Hold> {
  wafer = sample_wafer(1, passes, first_pass)
  of_wafer(product, wafer, figures.of_map(product, wafer.map))
}

test "each reason holds a wafer by itself" {
  expect holds_of(["1 1 1 1"], first_pass: 2) == [:missing_passes]
  expect holds_of(["1 1 1 ."]) == [:die_count]
  expect holds_of(["1 1 1 1", ". . . . 1"]) == [:outside_grid]
  expect holds_of(["1 1 1 9"]) == [:unlisted_bin]
  expect holds_of(["1 1 1 1", "2"]) == [:doubtful_die]
  expect holds_of(["1 1 2 7"]) == [:low_yield]
}

test "all the reasons are listed, in order" {
  expect holds_of(["1 9 . . 1", "2"], first_pass: 2)
    == [:missing_passes, :die_count, :outside_grid, :unlisted_bin, :doubtful_die, :low_yield]
}

test "a yield that equals the minimum isn't below it" {
  expect holds_of(["1 1 1 2"]).is_empty()
  stricter = Product { ..sample_product(), min_yield: MinYield { percent: 75.01 } }
  expect holds_of(["1 1 1 2"], stricter) == [:low_yield]
}

test "too many dies hold a wafer too" {
  expect holds_of(["1 1 1 1"], Product { ..sample_product(), dies_per_wafer: 3 }) == [:die_count]
}

test "a limit that isn't given holds nothing, but a wafer with no dies is always held" {
  lenient = Product { ..sample_product(), min_yield: none, dies_per_wafer: none }
  expect holds_of(["2"], lenient).is_empty()
  expect holds_of([""], each(lenient, sample_product())) == [:die_count]
}

test "an unlisted bin that was refused isn't a final bin" {
  expect holds_of(["1 1 1 2", ". . . 9"]).is_empty()
}
