// Counts the dies on a wafer's map, and adds up the wafers of a lot.
import json { Json }
import ./product { BinName, Percent, Product }
import ./wafer_map { WaferMap }

pub data BinCount { bin: Int, dies: Int, name: BinName? }
BinCount is Json { writes_null = true }

// README.md says what each figure counts.
pub data Figures {
  tested: Int,
  first_good: Int,
  recovered: Int,
  lost: Int,
  good: Int,
  to_retest: Int,
  doubtful: Int,
  yield: Percent?,
  bins: List<BinCount>,
}

Figures is Json { writes_null = true }

// What the figures need to know about one die on a map.
data Outcome { was_good: Bool, is_good: Bool, is_retestable: Bool, has_bad_refusal: Bool }

fn outcomes(product: Product, map: WaferMap) -> List<Outcome> {
  bins = product.bin_sets()
  bad_refusals = map.refused.filter(refusal => not bins.good.has(refusal.retest.bin))
  disputed = Set.of(bad_refusals.map(refusal => refusal.retest.die))
  map.dies.map((position, die) => Outcome {
    was_good: bins.good.has(die.first_bin),
    is_good: bins.good.has(die.final.bin),
    is_retestable: bins.retestable.has(die.final.bin),
    has_bad_refusal: disputed.has(position),
  })
}

pub fn of_map(product: Product, map: WaferMap) -> Figures {
  var dies_by_bin = Map<Int, Int>()
  for _, die in map.dies { dies_by_bin.get_or_insert(die.final.bin, 0) += 1 }

  dies = outcomes(product, map)
  good = dies.count(die => die.is_good)
  Figures {
    tested: dies.size,
    first_good: dies.count(die => die.was_good),
    recovered: dies.count(die => not die.was_good and die.is_good),
    lost: dies.count(die => die.was_good and not die.is_good),
    good,
    to_retest: dies.count(die => not die.is_good and die.is_retestable),
    doubtful: dies.count(die => die.is_good and die.has_bad_refusal),
    yield: percentage(good, dies.size),
    bins: ranked(product, dies_by_bin),
  }
}

pub fn total(product: Product, wafers: [Figures]) -> Figures {
  var dies_by_bin = Map<Int, Int>()
  for row in wafers.flat_map(wafer => wafer.bins) {
    dies_by_bin.get_or_insert(row.bin, 0) += row.dies
  }

  tested = wafers.sum(wafer => wafer.tested)
  good = wafers.sum(wafer => wafer.good)
  Figures {
    tested,
    first_good: wafers.sum(wafer => wafer.first_good),
    recovered: wafers.sum(wafer => wafer.recovered),
    lost: wafers.sum(wafer => wafer.lost),
    good,
    to_retest: wafers.sum(wafer => wafer.to_retest),
    doubtful: wafers.sum(wafer => wafer.doubtful),
    yield: percentage(good, tested),
    bins: ranked(product, dies_by_bin),
  }
}

// It's rounded down, so that rounding never lifts a wafer to its minimum.
fn percentage(part: Int, whole: Int) -> Percent? {
  require 0 <= part <= whole

  if whole == 0 { none } else { Percent.units(part * 10_000 / whole) }
}

// The bin with the most dies comes first, and the lower bin in a tie.
fn ranked(product: Product, dies_by_bin: Map<Int, Int>) -> List<BinCount> {
  names = product.bin_names()
  rows = dies_by_bin.map((bin, dies) => BinCount { bin, dies, name: names.get(bin) })
  rows.sorted_by(row => (-row.dies, row.bin))
}
