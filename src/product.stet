// What the product file says about every wafer of a product: its grid and its bin table.
import json { Json }

// A die's position on its wafer.
pub data Die { x: Int, y: Int }

// The bounds are inclusive. They may be negative, since some probers count from a wafer's center.
pub data Grid is Json { min_x: Int, max_x: Int, min_y: Int, max_y: Int }
  where min_x <= max_x, "min_x is above max_x", min_y <= max_y, "min_y is above max_y"

pub data BinRow is Json { bin: Int, retestable: Bool }

// A bin that was listed twice could be both retestable and final.
pub type BinTable = List<BinRow> where lists_each_bin_once(it), "lists a bin twice"

pub data Product is Json { grid: Grid, bins: BinTable }

fn lists_each_bin_once(rows: [BinRow]) -> Bool {
  Set.of(rows.map(row => row.bin)).size == rows.size
}

pub fn Grid.contains(self, die: Die) -> Bool {
  @min_x <= die.x <= @max_x and @min_y <= die.y <= @max_y
}

// The bin table, in a form that's quick to look a bin up in.
pub data BinSets { listed: Set<Int>, retestable: Set<Int> }

pub fn Product.bin_sets(self) -> BinSets {
  BinSets {
    listed: Set.of(@bins.map(row => row.bin)),
    retestable: Set.of(@bins.filter(row => row.retestable).map(row => row.bin)),
  }
}
