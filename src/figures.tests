import ./samples { sample_product, sample_wafer }

fn figures_of(passes: [Str]) -> Figures { of_map(sample_product(), sample_wafer(1, passes).map) }

fn Figures.counts(self) -> List<Int> {
  [@tested, @first_good, @recovered, @lost, @good, @to_retest, @doubtful]
}

fn Figures.ranking(self) -> List<(Int, Int)> { @bins.map(row => (row.bin, row.dies)) }

test "each die counts by its first bin and its final bin" {
  expect figures_of(["1 7 7 2", ". 1 1 1"]).counts() == [4, 1, 2, 0, 3, 0, 0]
  expect figures_of(["1 3 1 .", "2 7 . ."]).counts() == [3, 3, 0, 1, 2, 1, 1]
}

test "the bins between a die's first and its final one don't count" {
  expect figures_of(["3 7", "7 3", "1 2"]).counts() == [2, 1, 0, 0, 1, 0, 0]
}

test "a good bin isn't to be retested, and an unlisted one is bad" {
  expect figures_of(["3 9"]).counts() == [2, 1, 0, 0, 1, 0, 0]
}

test "a good die is doubtful once, if any refused reading of it is bad" {
  expect figures_of(["1", "2", "9", "1"]).doubtful == 1
  expect figures_of(["1", each("7", "9")]).doubtful == 1
  expect figures_of(["1 2", "3 7"]).doubtful == 0
}

test "a die outside the grid counts for nothing" {
  expect figures_of(["1 2 . . 1 2"]) == figures_of(["1 2"])
}

test "the bins with the most dies come first, and the lower bin in a tie" {
  expect figures_of(["9 7 7 -1"]).ranking() == [(7, 2), (-1, 1), (9, 1)]
  expect figures_of(["9 7 2 1"]).bins.map(row => row.name else "?") == ["prime", "short", "?", "?"]
}

test percentage {
  0, 0            => none
  0, 5            => 0
  2, 3            => 66.66
  29, 100         => 29
  7007, 10_000    => 70.07
  99_999, 100_000 => 99.99
  5, 5            => 100
}

test "a lot's yield comes from its sums, and its bins are ranked again" {
  wafers: List<Figures> = [figures_of(["1"]), figures_of([""]), figures_of(["7 7 1 7", "2 2"])]
  sum = total(sample_product(), wafers)
  expect sum.counts() == [5, 2, 0, 0, 2, 1, 0] and sum.yield == 40
  expect sum.ranking() == [(1, 2), (2, 2), (7, 1)]
}
