// Decides whether a wafer is held, and why.
import ./figures { Figures }
import ./lot { Wafer }
import ./product { Product }

// A wafer's holds are listed in this order.
pub type Hold = missing_passes | die_count | outside_grid | unlisted_bin | doubtful_die | low_yield

// `counted` has the figures of this wafer's map.
pub fn of_wafer(product: Product, wafer: Wafer, counted: Figures) -> List<Hold> {
  claim are_holds_of(result, product, wafer, counted)

  // Rounding never lets a wafer through whose exact share of good dies is too low.
  claim if result.is_empty() and counted.describes(product, wafer.map) {
    counted.tested > 0
      and if product.min_yield is some(least) {
        10_000 * counted.good >= least.percent.units * counted.tested
      }
  }

  Hold.all.filter(hold => hold.applies(product, wafer, counted))
}

fn Hold.applies(self, product: Product, wafer: Wafer, counted: Figures) -> Bool {
  match self {
    :missing_passes => lacks_a_pass(wafer)
    :die_count => counted.tested == 0
      or (product.dies_per_wafer is some(expected) and counted.tested != expected)
    :outside_grid => not wafer.map.outside_grid.is_empty()
    :unlisted_bin => {
      listed = product.bin_sets().listed
      wafer.map.dies.any((_, die) => not listed.has(die.final.bin))
    }
    :doubtful_die => counted.doubtful > 0
    :low_yield =>
      counted.yield is some(actual) and product.min_yield is some(least) and actual < least.percent
  }
}

fn lacks_a_pass(wafer: Wafer) -> Bool {
  claim if wafer.sources.strictly_sorted((a, b) => a.pass < b.pass) {
    result == any pass: Int { lot.is_missing(pass, wafer.sources) }
  }

  gaps = wafer.gaps()
  prove if gaps.size > 0 and wafer.sources.strictly_sorted((a, b) => a.pass < b.pass) {
    lot.is_missing(gaps[0].first, wafer.sources)
  }

  not gaps.is_empty()
}

// ## What the holds have to be
// These share no function with the code above, so that one slip can't change both.

// That's for a wafer whose sources are in order, as a lot's are.
pub spec fn are_holds_of(holds: [Hold], product: Product, wafer: Wafer, counted: Figures) -> Bool {
  (if wafer.sources.strictly_sorted((a, b) => a.pass < b.pass) {
    holds.has(:missing_passes) == (any pass: Int { lot.is_missing(pass, wafer.sources) })
  })
    and holds.has(:die_count)
      == (counted.tested == 0 or (product.dies_per_wafer else counted.tested) != counted.tested)
    and holds.has(:outside_grid) == (wafer.map.outside_grid.size > 0)
    and holds.has(:unlisted_bin) == (any _, die in wafer.map.dies {
      every row in product.bins { row.bin != die.final.bin }
    })
    and holds.has(:doubtful_die) == (counted.doubtful > 0)
    and holds.has(:low_yield) == is_below_minimum(product, counted)
}

spec fn is_below_minimum(product: Product, counted: Figures) -> Bool {
  shown = counted.yield else return false
  least = product.min_yield else return false
  shown.units < least.percent.units
}
