// What the product file says about every wafer of a product: its grid, its bin table, and what a
// wafer needs in order to ship.
import json { Json }

// A die's position on its wafer.
pub data Die { x: Int, y: Int }

// The bounds are inclusive. They may be negative, since some probers count from a wafer's center.
pub data Grid is Json { min_x: Int, max_x: Int, min_y: Int, max_y: Int }
  where min_x <= max_x, "min_x is above max_x", min_y <= max_y, "min_y is above max_y"

pub type BinName = Text
  where not it.is_empty(), "can't be empty", not it.has_controls(), "can't have control characters"

pub data BinRow { bin: Int, retestable: Bool, good: Bool = false, name: BinName? = none }
BinRow is Json { null_is_none = false }

// A bin that was listed twice could be both retestable and final.
pub type BinTable = List<BinRow> where lists_each_bin_once(it), "lists a bin twice"

pub type Hundredths = Decimal(2)
pub type Percent = Hundredths where 0 <= it <= 100

pub data MinYield { percent: Percent }

// A bare Percent would also be read from a string, such as "75".
pub MinYield is StandIn {
  rejection = "must be from 0 to 100, with two decimals at most"

  fn stand_in(self) -> json.Number {
    json.Number.of("{@percent}") else panic("a Decimal prints as a JSON number")
  }

  fn from_stand_in(take number: json.Number) -> MinYield? {
    MinYield { percent: try json.try_decode<Percent>(number.source) }
  }
}

pub type DieCount = Int where it >= 1

pub data Product {
  grid: Grid,
  bins: BinTable,
  min_yield: MinYield? = none,
  dies_per_wafer: DieCount? = none,
}

// A null is refused, since it would turn a hold off without a word.
Product is Json { null_is_none = false }

fn lists_each_bin_once(rows: [BinRow]) -> Bool {
  Set.of(rows.map(row => row.bin)).size == rows.size
}

pub fn Grid.contains(self, die: Die) -> Bool {
  @min_x <= die.x <= @max_x and @min_y <= die.y <= @max_y
}

// The bin table, in a form that's quick to look a bin up in.
pub data BinSets { listed: Set<Int>, retestable: Set<Int>, good: Set<Int> }

pub fn Product.bin_sets(self) -> BinSets {
  claim every bin: Int {
    result.listed.has(bin) == any row in @bins { row.bin == bin }
  }

  claim every bin: Int {
    result.retestable.has(bin) == any row in @bins { row.retestable and row.bin == bin }
  }

  claim every bin: Int {
    result.good.has(bin) == any row in @bins { row.good and row.bin == bin }
  }

  BinSets {
    listed: Set.of(@bins.map(row => row.bin)),
    retestable: Set.of(@bins.filter(row => row.retestable).map(row => row.bin)),
    good: Set.of(@bins.filter(row => row.good).map(row => row.bin)),
  }
}

pub fn Product.bin_names(self) -> Map<Int, BinName> {
  Map.of_pairs(@bins.filter_map(row => row.name.map(name => (row.bin, name))))
}
