// Writes a lot's result, as tables for people or as JSON.
import json { Json }
import unicode
import ./lot { Gap, Source, Wafer }
import ./wafer_map { Reading, Reason, Refusal }

data DieRow is Json { x: Int, y: Int, bin: Int, pass: Int }

data RefusalRow is Json {
  x: Int,
  y: Int,
  bin: Int,
  pass: Int,
  kept_bin: Int,
  kept_pass: Int,
  reason: Reason,
}

data WaferReport is Json {
  wafer: Int,
  passes: List<Source>,
  missing_passes: List<Gap>,
  dies: List<DieRow>,
  refused: List<RefusalRow>,
  outside_grid: List<DieRow>,
}

pub type Report { lot: Text, wafers: List<WaferReport> }
pub Report is Json

pub fn Report.new(lot_id: Str, wafers: [Wafer]) -> Report {
  // No row is lost, doubled or changed.
  claim result.shows(lot_id, wafers)

  Report { lot: lot_id, wafers: wafers.map(wafer => WaferReport(wafer)) }
}

// Each list goes row by row across the wafer, and by pass within a die.
fn WaferReport.new(wafer: Wafer) -> WaferReport {
  claim result.shows(wafer)

  refused = wafer.map.refused.map(refusal => {
    DieRow { x, y, bin, pass } = DieRow(refusal.retest)
    (kept_bin, kept_pass) = (refusal.kept.bin, refusal.kept.pass)
    RefusalRow { x, y, bin, pass, kept_bin, kept_pass, reason: refusal.reason }
  })

  WaferReport {
    wafer: wafer.number,
    passes: wafer.sources,
    missing_passes: wafer.gaps(),
    dies: die_rows(wafer.map.dies.map((_, die) => die.final)),
    refused: refused.sorted_by(row => (row.y, row.x)),
    outside_grid: die_rows(wafer.map.outside_grid),
  }
}

fn DieRow.new(reading: Reading) -> DieRow {
  DieRow { x: reading.die.x, y: reading.die.y, bin: reading.bin, pass: reading.pass }
}

fn die_rows(readings: [Reading]) -> List<DieRow> {
  readings.map(reading => DieRow(reading)).sorted_by(row => (row.y, row.x))
}

pub fn Report.to_json(self) -> Text {
  claim json.means(result, self)

  "{json.encode(self)}\n"
}

pub fn Report.to_tables(self) -> Text {
  claim result == "Lot {@lot}\n" + @wafers.flat_map(wafer => wafer.to_tables().bytes)

  var text = "Lot {@lot}\n"
  for wafer in @wafers { text.add(wafer.to_tables()) }
  text
}

const die_columns: List<Text> = ["x", "y", "bin", "pass"]
const refusal_columns: List<Text> = ["x", "y", "bin", "pass", "kept bin", "kept pass", "reason"]

fn WaferReport.to_tables(self) -> Text {
  // The text ends with three sections, each of which has the cells of its own list's rows.
  claim any section(title, _, rows) returned dies {
    title == "Final bins"
      and are_die_cells(rows, @dies)
      and any section(second_title, _, second_rows) returned refused {
        second_title == "Refused retests"
          and are_refusal_cells(second_rows, @refused)
          and any section(third_title, _, third_rows) returned outside {
            third_title == "Outside the grid"
              and are_die_cells(third_rows, @outside_grid)
              and result.ends_with(dies + refused + outside)
          }
      }
  }

  passes = @passes.map(source => "pass {source.pass} from {source.hosts.join(" and ")}")
  "\nWafer {@wafer}: {passes.join(", ")}\n"
    + missing_line(@missing_passes)
    + section("Final bins", die_columns, @dies.map(row => row.cells()))
    + section("Refused retests", refusal_columns, @refused.map(row => row.cells()))
    + section("Outside the grid", die_columns, @outside_grid.map(row => row.cells()))
}

fn missing_line(gaps: [Gap]) -> Text {
  if gaps.is_empty() { "" } else { "Missing: {gaps.map(gap => "{gap}").join(", ")}\n" }
}

fn section(title: Str, columns: List<Text>, take rows: List<List<Text>>) -> Text {
  claim if old rows.is_empty() {
    result == "\n{title}: 0\n"
  } else {
    any unicode.format_table(cells, _) returned lines {
      cells == [columns] + old rows and result == "\n{title}: {old rows.size}\n{lines}"
    }
  }

  heading = "\n{title}: {rows.size}\n"
  if rows.is_empty() { return heading }

  rows.insert(0, columns)
  alignments = columns.map(name => if name == "reason" { unicode.Align.left } else { :right })
  heading + unicode.format_table(rows, alignments)
}

fn DieRow.cells(self) -> List<Text> { [@x, @y, @bin, @pass].map(number => "{number}") }

fn RefusalRow.cells(self) -> List<Text> {
  [@x, @y, @bin, @pass, @kept_bin, @kept_pass].map(number => "{number}") + [explain(@reason)]
}

table explain(reason: Reason) -> Text {
  :final_bin    => "the kept bin is final"
  :unlisted_bin => "the kept bin isn't in the bin table"
  :same_pass    => "the pass had already tested this die"
}

// ## What a report has to show
// These share no function with the code above, so that one slip can't change both.

pub spec fn Report.shows(self, lot_id: Str, wafers: [Wafer]) -> Bool {
  @lot == lot_id
    and @wafers.size == wafers.size
    and every i, wafer in wafers { @wafers[i].shows(wafer) }
}

spec fn WaferReport.shows(self, wafer: Wafer) -> Bool {
  opaque
  @wafer == wafer.number
    and @passes == wafer.sources
    and lot.are_gaps_of(@missing_passes, wafer.sources)
    and is_permutation(@dies, wafer.map.dies.entry_list().map(entry => row_of(entry.value.final)))
    and is_permutation(@refused, wafer.map.refused.map(refusal => row_of_refusal(refusal)))
    and is_permutation(@outside_grid, wafer.map.outside_grid.map(reading => row_of(reading)))
}

spec fn row_of(reading: Reading) -> DieRow {
  Reading { die, pass, bin } = reading
  DieRow { x: die.x, y: die.y, bin, pass }
}

spec fn row_of_refusal(refusal: Refusal) -> RefusalRow {
  Refusal { retest, kept, reason } = refusal
  RefusalRow {
    x: retest.die.x,
    y: retest.die.y,
    bin: retest.bin,
    pass: retest.pass,
    kept_bin: kept.bin,
    kept_pass: kept.pass,
    reason,
  }
}

spec fn are_die_cells(cells: [List<Text>], rows: [DieRow]) -> Bool {
  cells.size == rows.size and every i, row in rows {
    cells[i].size == 4 and begins_with_numbers(cells[i], [row.x, row.y, row.bin, row.pass])
  }
}

spec fn are_refusal_cells(cells: [List<Text>], rows: [RefusalRow]) -> Bool {
  cells.size == rows.size and every i, row in rows {
    cells[i].size == 7
      and begins_with_numbers(cells[i], [
        row.x,
        row.y,
        row.bin,
        row.pass,
        row.kept_bin,
        row.kept_pass,
      ])
      and cells[i][6] == words_for(row.reason)
  }
}

spec fn words_for(reason: Reason) -> Text {
  match reason {
    :final_bin => "the kept bin is final"
    :unlisted_bin => "the kept bin isn't in the bin table"
    :same_pass => "the pass had already tested this die"
  }
}

spec fn begins_with_numbers(cells: [Text], numbers: [Int]) -> Bool {
  numbers.size <= cells.size and every i, number in numbers { cells[i] == signed_decimal(number) }
}
