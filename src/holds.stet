// Decides whether a wafer is held, and why.
import ./figures { Figures }
import ./lot { Wafer }
import ./product { Product }

// A wafer's holds are listed in this order.
pub type Hold = missing_passes | die_count | outside_grid | unlisted_bin | doubtful_die | low_yield

// `counted` has the figures of this wafer's map.
pub fn of_wafer(product: Product, wafer: Wafer, counted: Figures) -> List<Hold> {
  Hold.all.filter(hold => hold.applies(product, wafer, counted))
}

fn Hold.applies(self, product: Product, wafer: Wafer, counted: Figures) -> Bool {
  match self {
    :missing_passes => not wafer.gaps().is_empty()
    :die_count => counted.tested == 0
      or (product.dies_per_wafer is some(expected) and counted.tested != expected)
    :outside_grid => not wafer.map.outside_grid.is_empty()
    :unlisted_bin => {
      listed = product.bin_sets().listed
      wafer.map.dies.any((_, die) => not listed.has(die.final.bin))
    }
    :doubtful_die => counted.doubtful > 0
    :low_yield =>
      counted.yield is some(actual) and product.min_yield is some(least) and actual < least.percent
  }
}
