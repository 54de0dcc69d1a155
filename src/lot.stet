// Sorts the passes from all hosts into wafers, and merges each wafer.
part proofs/lot

import json { Json }
import system { unquoted_line }
import ./product { Die, Product }
import ./wafer_map { Reading, WaferMap }

// Each wafer's passes are numbered from 1, across all hosts.
pub type PassNumber = Int where it >= 1

pub data PassId is Json { wafer: Int, pass: PassNumber }
pub data DieBin is Json { x: Int, y: Int, bin: Int }

// One host's copy of a pass.
pub data PassCopy { id: PassId, host: Text, dies: List<DieBin> }

// The hosts that hold a pass. There's more than one if it was copied.
pub data Source is Json { pass: PassNumber, hosts: List<Text> }

pub data Wafer { number: Int, sources: List<Source>, map: WaferMap }

// Two hosts hold different results for one pass, and nothing says which is right.
pub data Conflict { id: PassId, host: Text, other_host: Text }

pub Conflict is Shown {
  fn text(self) -> LogLine {
    hosts = unquoted_line("{@host} and {@other_host}")
    "{hosts} hold different results for pass {@id.pass} of wafer {@id.wafer}"
  }
}

// Returns the wafers in order of their numbers.
pub fn assemble(product: Product, take passes: List<PassCopy>) -> List<Wafer> {
  // Every pass reaches its own wafer's merge exactly once.
  claim if succeeds { is_lot_of(result, product, old passes) }

  // It only fails if the two hosts that it names hold different copies of that pass.
  claim if fails Conflict(conflict) { conflict.is_among(old passes) }

  passes.sort_by(pass_copy => (pass_copy.id.wafer, pass_copy.id.pass))
  by_wafer = passes.chunks_by(pass_copy => pass_copy.id.wafer)
  proof runs_are_wafers(passes)
  spec given = old passes
  wafers = by_wafer.map(of_wafer => {
    proof conflicts_carry_over(of_wafer, given)
    assemble_wafer(product, of_wafer)
  })

  proof wafers_make_lot(wafers, product, passes, old passes)
  wafers
}

fn assemble_wafer(product: Product, passes: [PassCopy]) -> Wafer {
  proved require is_one_wafer_in_order(passes)
  claim if succeeds {
    result.number == passes[0].id.wafer and result.is_made_from(product, passes)
  }

  claim if fails Conflict(conflict) { conflict.is_among(passes) }

  var sources = List<Source>(), readings = List<Reading>()
  by_pass = passes.chunks_by(pass_copy => Int(pass_copy.id.pass))
  for at, copies in by_pass {
    invariant readings == by_pass[..at].flat_map(each => first_readings(each))

    first = copies[0]
    if copies[1..].first_where(other => not first.agrees_with(other)) is some(other) {
      fail Conflict { id: first.id, host: first.host, other_host: other.host }
    }

    pass = first.id.pass
    sources.push(Source { pass, hosts: copies.map(pass_copy => pass_copy.host) })
    spec earlier = readings
    for done, tested in first.dies {
      invariant readings == earlier + first.readings()[..done]

      readings.push(Reading { die: Die { x: tested.x, y: tested.y }, pass, bin: tested.bin })
    }
  }

  proof runs_are_passes(passes)
  proof readings_are_in_order(by_pass)
  wafer = Wafer { number: passes[0].id.wafer, sources, map: wafer_map.merge(product, readings) }
  proof passes_make_wafer(wafer, product, passes, by_pass)
  wafer
}

// Hosts may list the dies in different orders. The sort is stable, so the order of one die's
// readings still counts, as it does in the merge.
fn PassCopy.agrees_with(self, other: PassCopy) -> Bool {
  claim if result { @has_same_results(other) }
  claim if @dies == other.dies { result }

  by_position(@dies) == by_position(other.dies)
}

fn by_position(dies: [DieBin]) -> List<DieBin> {
  claim is_permutation(result, dies)
  claim every die: Die { first_at(result, die) == first_at(dies, die) }

  dies.sorted_by(die => (die.x, die.y))
}

// Passes that no host holds, though one holds the pass after `last`.
pub data Gap is Json { first: Int, last: Int }

pub Gap is Shown {
  fn text(self) -> LogLine {
    if @first == @last { "pass {@last}" } else { "passes {@first} to {@last}" }
  }
}

pub fn Wafer.gaps(self) -> List<Gap> {
  claim are_gaps_of(result, @sources)
  claim every gap in result { gap.first <= gap.last }

  var gaps = List<Gap>(), previous = 0
  for source in @sources {
    if source.pass - 1 > previous {
      gaps.push(Gap { first: previous + 1, last: source.pass - 1 })
    }

    previous = source.pass
  }

  gaps
}

// ## What the wafers have to be

// There's one wafer for each number that a pass has, in order, and no other.
pub spec fn is_lot_of(wafers: [Wafer], product: Product, passes: [PassCopy]) -> Bool {
  wafers.strictly_sorted((a, b) => a.number < b.number)
    and (every pass_copy in passes {
      any wafer in wafers { wafer.number == pass_copy.id.wafer }
    })
    and every wafer in wafers { wafer.is_made_from(product, passes) }
}

// The wafer's sources list each of its passes once, in order, with the hosts that hold it. Its map
// is the merge of one whole copy of each, and of nothing else. The other copies have the same
// results.
spec fn Wafer.is_made_from(self, product: Product, passes: [PassCopy]) -> Bool {
  opaque
  not @sources.is_empty()
    and @sources.strictly_sorted((a, b) => a.pass < b.pass)
    and (every pass_copy in passes {
      if pass_copy.id.wafer == @number {
        any source in @sources {
          source.pass == pass_copy.id.pass and source.hosts.has(pass_copy.host)
        }
      }
    })
    and (every source in @sources {
      not source.hosts.is_empty() and every host in source.hosts {
        any pass_copy in passes {
          pass_copy.is_pass(@number, source.pass) and pass_copy.host == host
        }
      }
    })
    and (every pass_copy in passes {
      if pass_copy.id.wafer == @number {
        first_copy(passes, @number, pass_copy.id.pass) is some(merged)
          and merged.has_same_results(pass_copy)
      }
    })
    and @map.follows_rule(product, history(passes, @number, @sources))
}

// The gaps hold every number below the highest pass that no source has, and no other. That's for
// sources that are in order, as a lot's are.
pub spec fn are_gaps_of(gaps: [Gap], sources: [Source]) -> Bool {
  if sources.strictly_sorted((a, b) => a.pass < b.pass) {
    every pass: Int {
      (any gap in gaps { gap.first <= pass <= gap.last }) == is_missing(pass, sources)
    }
  }
}

pub spec fn is_missing(pass: Int, sources: [Source]) -> Bool {
  pass >= 1
    and (every source in sources { source.pass != pass })
    and any source in sources { source.pass > pass }
}

spec fn history(passes: [PassCopy], wafer: Int, sources: [Source]) -> [Reading] {
  sources.flat_map(source => readings_in(passes, wafer, source.pass))
}

spec fn readings_in(passes: [PassCopy], wafer: Int, pass: Int) -> [Reading] {
  if first_copy(passes, wafer, pass) is some(pass_copy) { pass_copy.readings() } else { [] }
}

spec fn first_copy(passes: [PassCopy], wafer: Int, pass: Int) -> PassCopy? {
  passes.first_where(pass_copy => pass_copy.is_pass(wafer, pass))
}

spec fn PassCopy.is_pass(self, wafer: Int, pass: Int) -> Bool {
  @id.wafer == wafer and @id.pass == pass
}

spec fn PassCopy.readings(self) -> [Reading] {
  @dies.map(each => Reading { die: Die { x: each.x, y: each.y }, pass: @id.pass, bin: each.bin })
}

// They have the same readings, and if they list a die twice, the same one comes first.
spec fn PassCopy.has_same_results(self, other: PassCopy) -> Bool {
  opaque
  is_permutation(@dies, other.dies)
    and every die: Die { first_at(@dies, die) == first_at(other.dies, die) }
}

spec fn first_at(dies: [DieBin], die: Die) -> DieBin? {
  dies.first_where(each => each.x == die.x and each.y == die.y)
}

spec fn Conflict.is_among(self, passes: [PassCopy]) -> Bool {
  opaque
  any one in passes {
    one.id == @id and one.host == @host and any other in passes {
      other.id == @id and other.host == @other_host and other.dies != one.dies
    }
  }
}
