// Merges one wafer's readings, die by die, into its map.
import ./product { BinSets, Die, Grid, Product }

// The bin that one pass gave one die.
pub data Reading { die: Die, pass: Int, bin: Int }

// Why a retest was refused.
pub type Reason = final_bin | unlisted_bin | same_pass

pub data Refusal { retest: Reading, kept: Reading, reason: Reason }

pub data MappedDie {
  final: Reading,  // the reading that set its final bin
  first_bin: Int,  // the bin that first put it on the map
}

pub data WaferMap {
  dies: Map<Die, MappedDie> = Map(),
  refused: List<Refusal> = [],
  outside_grid: List<Reading> = [],
}

// Returns why `retest` may not replace `kept`, or none if it may.
fn refusal_reason(bins: BinSets, kept: Reading, retest: Reading) -> Reason? {
  if not bins.listed.has(kept.bin) { return :unlisted_bin }
  if not bins.retestable.has(kept.bin) { return :final_bin }
  if retest.pass <= kept.pass { return :same_pass }
  none
}

fn WaferMap.add(edit self, grid: Grid, bins: BinSets, reading: Reading) {
  if not grid.contains(reading.die) { return @outside_grid.push(reading) }

  mapped = @dies.get(reading.die)
  if mapped?.final is some(kept) and refusal_reason(bins, kept, reading) is some(reason) {
    @refused.push(Refusal { retest: reading, kept, reason })
  } else {
    @dies[reading.die] = MappedDie { final: reading, first_bin: mapped?.first_bin else reading.bin }
  }
}

// The readings may come in any order. Those of one pass are applied in the order given.
pub fn merge(product: Product, readings: [Reading]) -> WaferMap {
  spec history = readings.sorted_by(each => each.pass)

  // The map and the two reports are exactly what the rule gives, in pass order.
  claim result.follows_rule(product, history)

  // Nothing is on the map that's outside the grid, or that no pass reported.
  claim every die, shown in result.dies {
    is_on_grid(product, die) and shown.final.die == die and readings.has(shown.final)
  }

  // No tested die is missing from the map.
  claim every each in readings {
    if is_on_grid(product, each.die) { result.dies.has(each.die) }
  }

  // No final result vanishes: it's on the map, or it's reported as a refused retest.
  claim every each in readings {
    if is_on_grid(product, each.die) and not is_marked_retestable(product, each.bin) {
      result.dies.get(each.die)?.final == each
        or result.refused.any(refusal => refusal.retest == each)
    }
  }

  var map = WaferMap {}
  bins = product.bin_sets()
  in_order = readings.sorted_by(each => each.pass)
  for at, reading in in_order {
    invariant every die: Die {
      map.dies.get(die)?.final == standing(product, in_order[..at], die)
    }

    invariant every die: Die {
      map.dies.get(die)?.first_bin == first_bin_in(product, in_order[..at], die)
    }

    invariant map.refused.map(each => (each.retest, each.kept))
      == ignored_retests(product, in_order[..at])
    invariant map.outside_grid == in_order[..at].filter(each => not is_on_grid(product, each.die))
    invariant every refusal in map.refused { has_true_reason(product, refusal) }
    invariant every _, shown in map.dies {
      every later in in_order[at..] { shown.final.pass <= later.pass }
    }

    invariant every die, shown in map.dies {
      is_on_grid(product, die) and shown.final.die == die and readings.has(shown.final)
    }

    invariant every each in in_order[..at] {
      if is_on_grid(product, each.die) { map.dies.has(each.die) }
    }

    invariant every each in in_order[..at] {
      if is_on_grid(product, each.die) and not is_marked_retestable(product, each.bin) {
        map.dies.get(each.die)?.final == each or map.refused.any(refusal => refusal.retest == each)
      }
    }

    spec kept = map.dies.get(reading.die)?.final
    prove kept == standing(product, in_order[..at], reading.die)
    prove if kept is some(earlier) {
      (refusal_reason(bins, earlier, reading) is none) == may_replace(product, earlier, reading)
    }

    prove if kept is some(earlier) and refusal_reason(bins, earlier, reading) is some(reason) {
      has_true_reason(product, Refusal { retest: reading, kept: earlier, reason })
    }

    map.add(product.grid, bins, reading)
  }

  map
}

// ## The rule, in the spec's words
// These share no function with the code above, so that one slip can't change both.

// Whether this is what the rule makes of these readings, taken in the order given.
pub spec fn WaferMap.follows_rule(self, product: Product, history: [Reading]) -> Bool {
  opaque
  (every die: Die { @dies.get(die)?.final == standing(product, history, die) })
    and (every die: Die {
      @dies.get(die)?.first_bin == first_bin_in(product, history, die)
    })
    and @refused.map(each => (each.retest, each.kept)) == ignored_retests(product, history)
    and (every refusal in @refused { has_true_reason(product, refusal) })
    and @outside_grid == history.filter(each => not is_on_grid(product, each.die))
}

spec fn is_on_grid(product: Product, die: Die) -> Bool {
  grid = product.grid
  grid.min_x <= die.x and die.x <= grid.max_x and grid.min_y <= die.y and die.y <= grid.max_y
}

pub spec fn is_marked_retestable(product: Product, bin: Int) -> Bool {
  any row in product.bins { row.retestable and row.bin == bin }
}

spec fn may_replace(product: Product, kept: Reading, retest: Reading) -> Bool {
  retest.pass > kept.pass and is_marked_retestable(product, kept.bin)
}

// At most one reason is true of a refusal, so this settles which is given.
spec fn has_true_reason(product: Product, refusal: Refusal) -> Bool {
  Refusal { retest, kept, reason } = refusal
  is_listed = any row in product.bins { row.bin == kept.bin }
  match reason {
    :unlisted_bin => not is_listed
    :final_bin => is_listed and not is_marked_retestable(product, kept.bin)
    :same_pass => is_marked_retestable(product, kept.bin) and retest.pass == kept.pass
  }
}

// The reading that stands for `die` after all of `history`.
spec fn standing(product: Product, history: [Reading], die: Die) -> Reading? {
  latest = history.last() else return none
  before = standing(product, history[..history.size - 1], die)
  if latest.die != die or not is_on_grid(product, die) { return before }
  if before is some(kept) and not may_replace(product, kept, latest) { kept } else { latest }
}

spec fn first_bin_in(product: Product, history: [Reading], die: Die) -> Int? {
  if is_on_grid(product, die) { history.first_where(each => each.die == die)?.bin } else { none }
}

// Each overwrite that the rule forbids, with the reading that it would have replaced.
spec fn ignored_retests(product: Product, history: [Reading]) -> [(Reading, Reading)] {
  latest = history.last() else return []
  earlier = history[..history.size - 1]
  if standing(product, earlier, latest.die) is some(kept)
      and not may_replace(product, kept, latest) {
    ignored_retests(product, earlier) + [(latest, kept)]
  } else {
    ignored_retests(product, earlier)
  }
}
