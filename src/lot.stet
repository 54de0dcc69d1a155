// Sorts the passes from all hosts into wafers, and merges each wafer.
import json { Json }
import system { unquoted_line }
import ./product { Die, Product }
import ./wafer_map { Reading, WaferMap }

// Each wafer's passes are numbered from 1, across all hosts.
pub type PassNumber = Int where it >= 1

pub data PassId is Json { wafer: Int, pass: PassNumber }
pub data DieBin is Json { x: Int, y: Int, bin: Int }

// A pass, as one host holds it.
pub data HeldPass { id: PassId, host: Text, dies: List<DieBin> }

// The hosts that hold a pass. There's more than one if it was copied.
pub data Source is Json { pass: PassNumber, hosts: List<Text> }

pub data Wafer { number: Int, sources: List<Source>, map: WaferMap }

// Two hosts hold different results for one pass, and nothing says which is right.
pub data Conflict { id: PassId, host: Text, other_host: Text }

pub Conflict is Shown {
  fn text(self) -> LogLine {
    hosts = unquoted_line("{@host} and {@other_host}")
    "{hosts} hold different results for pass {@id.pass} of wafer {@id.wafer}"
  }
}

// Returns the wafers in order of their numbers.
pub fn assemble(product: Product, take passes: List<HeldPass>) -> List<Wafer> {
  passes.sort_by(held => (held.id.wafer, held.id.pass))
  passes.chunks_by(held => held.id.wafer).map(of_wafer => assemble_wafer(product, of_wafer))
}

fn assemble_wafer(product: Product, passes: [HeldPass]) -> Wafer {
  var sources = List<Source>(), readings = List<Reading>()
  for copies in passes.chunks_by(held => held.id.pass) {
    first = copies[0]
    if copies[1..].first_where(other => not first.agrees_with(other)) is some(other) {
      fail Conflict { id: first.id, host: first.host, other_host: other.host }
    }

    pass = first.id.pass
    sources.push(Source { pass, hosts: copies.map(held => held.host) })
    for tested in first.dies {
      readings.push(Reading { die: Die { x: tested.x, y: tested.y }, pass, bin: tested.bin })
    }
  }

  Wafer { number: passes[0].id.wafer, sources, map: wafer_map.merge(product, readings) }
}

// Hosts may list the dies in different orders. The sort is stable, so the order of one die's
// readings still counts, as it does in the merge.
fn HeldPass.agrees_with(self, other: HeldPass) -> Bool {
  @dies.sorted_by(die => (die.x, die.y)) == other.dies.sorted_by(die => (die.x, die.y))
}

// Returns the passes whose previous pass no host holds.
pub fn Wafer.passes_after_gaps(self) -> List<PassNumber> {
  var passes = List<PassNumber>(), previous = 0
  for source in @sources {
    if source.pass - 1 != previous { passes.push(source.pass) }
    previous = source.pass
  }

  passes
}
