// Counts the dies on a wafer's map, and adds up the wafers of a lot.
import json { Json }
import ./product { BinName, Die, DieCount, Percent, Product }
import ./wafer_map { WaferMap, is_marked_retestable }

pub data BinCount { bin: Int, dies: DieCount, name: BinName? }
BinCount is Json { writes_null = true }

// README.md says what each figure counts.
pub data Figures {
  tested: Int,
  first_good: Int,
  recovered: Int,
  lost: Int,
  good: Int,
  to_retest: Int,
  doubtful: Int,
  yield: Percent?,
  bins: List<BinCount>,
}

Figures is Json { writes_null = true }

// What the figures need to know about one die on a map.
data Outcome { was_good: Bool, is_good: Bool, is_retestable: Bool, has_bad_refusal: Bool }

fn outcomes(product: Product, map: WaferMap) -> List<Outcome> {
  claim result.size == map.dies.size
  claim every i, entry in map.dies.entry_list() {
    result[i].was_good == is_good(product, entry.value.first_bin)
      and result[i].is_good == is_good(product, entry.value.final.bin)
      and result[i].is_retestable == is_marked_retestable(product, entry.value.final.bin)
      and result[i].has_bad_refusal == has_bad_refusal(product, map, entry.key)
  }

  bins = product.bin_sets()
  bad_refusals = map.refused.filter(refusal => not bins.good.has(refusal.retest.bin))
  disputed = Set.of(bad_refusals.map(refusal => refusal.retest.die))
  map.dies.map((position, die) => Outcome {
    was_good: bins.good.has(die.first_bin),
    is_good: bins.good.has(die.final.bin),
    is_retestable: bins.retestable.has(die.final.bin),
    has_bad_refusal: disputed.has(position),
  })
}

pub fn of_map(product: Product, map: WaferMap) -> Figures {
  claim result.describes(product, map)

  // No die is counted twice, or drops out between the first result and the final one.
  claim result.bins.sum(row => row.dies) == map.dies.size
  claim result.first_good + result.recovered - result.lost == result.good

  dies = outcomes(product, map)
  good = dies.count(die => die.is_good)
  prove dies.count(die => die.was_good)
    == map.dies.count((_, die) => is_good(product, die.first_bin))
  prove good == map.dies.count((_, die) => is_good(product, die.final.bin))
  prove dies.count(die => die.is_good and die.has_bad_refusal)
    == map.dies.count((position, die) => {
      is_good(product, die.final.bin) and has_bad_refusal(product, map, position)
    })

  batches = map.dies.map((_, die) => Batch { bin: die.final.bin, dies: 1 })
  prove every bin: Int {
    batched(batches, bin) == map.dies.count((_, die) => die.final.bin == bin)
  }

  Figures {
    tested: dies.size,
    first_good: dies.count(die => die.was_good),
    recovered: dies.count(die => not die.was_good and die.is_good),
    lost: dies.count(die => die.was_good and not die.is_good),
    good,
    to_retest: dies.count(die => not die.is_good and die.is_retestable),
    doubtful: dies.count(die => die.is_good and die.has_bad_refusal),
    yield: percentage(good, dies.size),
    bins: ranked(product, batches),
  }
}

pub fn total(product: Product, wafers: [Figures]) -> Figures {
  claim result.adds_up(wafers)

  rows = wafers.flat_map(wafer => wafer.bins)
  tested = wafers.sum(wafer => wafer.tested)
  good = wafers.sum(wafer => wafer.good)
  Figures {
    tested,
    first_good: wafers.sum(wafer => wafer.first_good),
    recovered: wafers.sum(wafer => wafer.recovered),
    lost: wafers.sum(wafer => wafer.lost),
    good,
    to_retest: wafers.sum(wafer => wafer.to_retest),
    doubtful: wafers.sum(wafer => wafer.doubtful),
    yield: percentage(good, tested),
    bins: ranked(product, rows.map(row => Batch { bin: row.bin, dies: row.dies })),
  }
}

// It's rounded down, so that rounding never lifts a wafer to its minimum.
fn percentage(part: Int, whole: Int) -> Percent? {
  require 0 <= part <= whole
  claim is_share(result, part, whole)

  if whole == 0 { none } else { Percent.units(part * 10_000 / whole) }
}

// Some dies that have the same final bin.
data Batch { bin: Int, dies: DieCount }

// Adds up each bin's batches. The bin with the most dies comes first, and the lower bin in a tie.
fn ranked(product: Product, batches: [Batch]) -> List<BinCount> {
  claim is_ranking(result, bin => batched(batches, bin))
  claim result.sum(row => row.dies) == batches.sum(batch => batch.dies)

  var dies_by_bin = Map<Int, Int>()
  for at, batch in batches {
    invariant every bin: Int { (dies_by_bin.get(bin) else 0) == batched(batches[..at], bin) }
    invariant every _, dies in dies_by_bin { dies > 0 }
    invariant dies_by_bin.values().sum() == batches[..at].sum(each => each.dies)

    dies_by_bin.get_or_insert(batch.bin, 0) += batch.dies
  }

  names = product.bin_names()
  rows = dies_by_bin.map((bin, dies) => BinCount { bin, dies, name: names.get(bin) })
  rows.sorted_by(row => (-row.dies, row.bin))
}

// ## What the figures have to be
// These share no function with the code above, so that one slip can't change both.

pub spec fn Figures.describes(self, product: Product, map: WaferMap) -> Bool {
  dies = map.dies
  @tested == dies.size
    and @first_good == dies.count((_, die) => is_good(product, die.first_bin))
    and @recovered == dies.count((_, die) => {
      not is_good(product, die.first_bin) and is_good(product, die.final.bin)
    })
    and @lost == dies.count((_, die) => {
      is_good(product, die.first_bin) and not is_good(product, die.final.bin)
    })
    and @good == dies.count((_, die) => is_good(product, die.final.bin))
    and @to_retest == dies.count((_, die) => {
      not is_good(product, die.final.bin) and is_marked_retestable(product, die.final.bin)
    })
    and @doubtful == dies.count((position, die) => {
      is_good(product, die.final.bin) and has_bad_refusal(product, map, position)
    })
    and is_share(@yield, @good, @tested)
    and is_ranking(@bins, bin => dies.count((_, die) => die.final.bin == bin))
}

pub spec fn Figures.adds_up(self, wafers: [Figures]) -> Bool {
  @tested == wafers.sum(wafer => wafer.tested)
    and @first_good == wafers.sum(wafer => wafer.first_good)
    and @recovered == wafers.sum(wafer => wafer.recovered)
    and @lost == wafers.sum(wafer => wafer.lost)
    and @good == wafers.sum(wafer => wafer.good)
    and @to_retest == wafers.sum(wafer => wafer.to_retest)
    and @doubtful == wafers.sum(wafer => wafer.doubtful)
    and is_share(@yield, @good, @tested)
    and is_ranking(@bins, bin => dies_in(wafers.flat_map(wafer => wafer.bins), bin))
}

spec fn is_good(product: Product, bin: Int) -> Bool {
  any row in product.bins { row.good and row.bin == bin }
}

spec fn has_bad_refusal(product: Product, map: WaferMap, die: Die) -> Bool {
  any refusal in map.refused {
    refusal.retest.die == die and not is_good(product, refusal.retest.bin)
  }
}

// The yield is never above the exact share, and is less than 0.01 below it.
spec fn is_share(yield: Percent?, good: Int, tested: Int) -> Bool {
  shown = yield else return tested == 0
  shown.units * tested <= 10_000 * good < (shown.units + 1) * tested
}

spec fn batched(batches: [Batch], bin: Int) -> Int {
  batches.sum(batch => if batch.bin == bin { Int(batch.dies) } else { 0 })
}

spec fn dies_in(rows: [BinCount], bin: Int) -> Int {
  rows.sum(row => if row.bin == bin { Int(row.dies) } else { 0 })
}

// There's one row for each bin that has dies, with most dies first, and the lower bin in a tie.
spec fn is_ranking(rows: [BinCount], dies_of: fn(Int) -> Int) -> Bool {
  (every row in rows { row.dies == dies_of(row.bin) })
    and (every bin: Int {
      dies_of(bin) == 0 or any row in rows { row.bin == bin }
    })
    and rows.strictly_sorted((a, b) => a.dies > b.dies or (a.dies == b.dies and a.bin < b.bin))
}
