// Merges one wafer's readings, die by die, into its map.
import ./product { Die, Product }

// The bin that one pass gave one die.
pub data Reading { die: Die, pass: Int, bin: Int }

// Why a retest was refused.
pub type Reason = final_bin | unlisted_bin | same_pass

pub data Refusal { retest: Reading, kept: Reading, reason: Reason }

pub data WaferMap {
  dies: Map<Die, Reading> = Map(),  // the reading that set each die's final bin
  refused: List<Refusal> = [],
  outside_grid: List<Reading> = [],
}

// Returns why `retest` may not replace `kept`, or none if it may.
fn refusal_reason(product: Product, kept: Reading, retest: Reading) -> Reason? {
  if not product.lists(kept.bin) { return :unlisted_bin }
  if not product.is_retestable(kept.bin) { return :final_bin }
  if retest.pass <= kept.pass { return :same_pass }
  none
}

fn WaferMap.add(edit self, product: Product, reading: Reading) {
  if not product.grid.contains(reading.die) { return @outside_grid.push(reading) }

  if @dies.get(reading.die) is some(kept)
      and refusal_reason(product, kept, reading) is some(reason) {
    @refused.push(Refusal { retest: reading, kept, reason })
  } else {
    @dies[reading.die] = reading
  }
}

// The readings may come in any order. Those of one pass are applied in the order given.
pub fn merge(product: Product, readings: [Reading]) -> WaferMap {
  var map = WaferMap {}
  for reading in readings.sorted_by(each => each.pass) { map.add(product, reading) }
  map
}
