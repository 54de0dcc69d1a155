// Writes a lot's figures and holds, as tables for people or as JSON.
import format { Flat }
import json { Json }
import unicode { Align }
import ./figures { BinCount, Figures }
import ./holds { Hold }
import ./lot { Wafer }
import ./product { Product }

data WaferSummary is Json { wafer: Int, figures: Flat<Figures>, holds: List<Hold> }
data Total is Json { figures: Flat<Figures>, held: Int }

pub type Summary { lot: Text, wafers: List<WaferSummary>, total: Total }
pub Summary is Json

pub fn Summary.new(lot_id: Str, product: Product, wafers: [Wafer]) -> Summary {
  claim result.sums_up(lot_id, product, wafers)
  claim result.has_held_wafer() == result.lists_a_hold()

  rows = wafers.map(wafer => WaferSummary(product, wafer))
  total = Total {
    figures: Flat(figures.total(product, rows.map(row => row.figures.value))),
    held: rows.count(row => not row.holds.is_empty()),
  }

  Summary { lot: lot_id, wafers: rows, total }
}

fn WaferSummary.new(product: Product, wafer: Wafer) -> WaferSummary {
  claim result.sums_up(product, wafer)

  counted = figures.of_map(product, wafer.map)
  reasons = holds.of_wafer(product, wafer, counted)
  WaferSummary { wafer: wafer.number, figures: Flat(counted), holds: reasons }
}

pub fn Summary.has_held_wafer(self) -> Bool { @total.held > 0 }

pub fn Summary.to_json(self) -> Text { "{json.encode(self)}\n" }

const wafer_columns: List<Text> = [
  "wafer", "tested", "first good", "recovered", "lost", "good", "to retest", "doubtful", "yield",
  "holds",
]

const bin_columns: List<Text> = ["bin", "dies", "name"]

pub fn Summary.to_tables(self) -> Text {
  whole = @total.figures.value
  lot_row = cells("lot", whole, "{@total.held} of {@wafers.size} held")
  wafers = lay_out(wafer_columns, @wafers.map(wafer => wafer.cells()) + [lot_row])
  bins = lay_out(bin_columns, whole.bins.map(row => bin_cells(row)))
  "Lot {@lot}\n\n{wafers}\nFinal bins: {whole.tested}\n{bins}"
}

// Only the last column has words, so it's the only one that's aligned left.
fn lay_out(columns: List<Text>, rows: List<List<Text>>) -> Text {
  if rows.is_empty() { return "" }
  unicode.format_table([columns] + rows, List.filled(columns.size - 1, Align.right))
}

fn WaferSummary.cells(self) -> List<Text> {
  reasons = if @holds.is_empty() { "-" } else { @holds.map(hold => hold.name).join(", ") }
  cells("{@wafer}", @figures.value, reasons)
}

fn cells(label: Text, counted: Figures, verdict: Text) -> List<Text> {
  Figures { tested, first_good, recovered, lost, good, to_retest, doubtful, yield, .. } = counted
  counts = [tested, first_good, recovered, lost, good, to_retest, doubtful].map(count => "{count}")
  [label] + counts + [if yield is some(percent) { "{percent}" } else { "-" }, verdict]
}

fn bin_cells(row: BinCount) -> List<Text> { ["{row.bin}", "{row.dies}", row.name else "-"] }

// ## What a summary has to say

pub spec fn Summary.sums_up(self, lot_id: Str, product: Product, wafers: [Wafer]) -> Bool {
  @lot == lot_id
    and @wafers.size == wafers.size
    and (every i, wafer in wafers { @wafers[i].sums_up(product, wafer) })
    and @total.figures.value.adds_up(@wafers.map(row => row.figures.value))
    and @total.held == @wafers.count(row => row.holds.size > 0)
}

spec fn WaferSummary.sums_up(self, product: Product, wafer: Wafer) -> Bool {
  opaque
  @wafer == wafer.number
    and @figures.value.describes(product, wafer.map)
    and holds.are_holds_of(@holds, product, wafer, @figures.value)
}

pub spec fn Summary.lists_a_hold(self) -> Bool {
  any row in @wafers { row.holds.size > 0 }
}
