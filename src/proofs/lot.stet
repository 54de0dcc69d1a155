// Lemmas for lot.stet's claims.
part of lot

spec fn is_ascending<T: Exact>(items: [T], key: fn(T) -> Int) -> Bool {
  every j in 0..items.size {
    every i in 0..j { key(items[i]) <= key(items[j]) }
  }
}

// In a sorted list, each run of one key holds all the items that have that key.
proof fn runs_are_groups<T: Exact>(items: [T], key: fn(T) -> Int) {
  require is_ascending(items, key)
  decreases items.size

  spec runs = items.chunks_by(key)
  claim every run in runs {
    identical(run, items.filter(item => key(item) == key(run[0])))
  }

  claim every j in 0..runs.size {
    every i in 0..j { key(runs[i][0]) < key(runs[j][0]) }
  }

  claim every item in items {
    any run in runs { key(run[0]) == key(item) }
  }

  if items.size > 0 {
    (front, rest) = (items[..runs[0].size], items[runs[0].size..])
    runs_are_groups(rest, key)
    prove identical(runs, [front] + rest.chunks_by(key))
    prove every item in front { key(item) == key(items[0]) }
    prove every item in rest { key(item) > key(items[0]) }
    prove every run in runs {
      identical(run, items.filter(item => key(item) == key(run[0])))
    } by {
      // The first run takes all of `front` and none of `rest`, and the others take none of `front`.
      filter_join(front, rest, item => key(item) == key(run[0]))
      if key(run[0]) == key(items[0]) {
        filter_all(front, item => key(item) == key(run[0]))
        filter_none(rest, item => key(item) == key(run[0]))
      }
    }
  }
}

// What's true of a wafer and its own passes is true of it and the whole lot's.
proof fn ignores_other_wafers(wafer: Wafer, product: Product, passes: [PassCopy]) {
  spec own = passes.filter(pass_copy => pass_copy.id.wafer == wafer.number)

  require wafer.is_made_from(product, own)

  claim wafer.is_made_from(product, passes)

  prove every pass: Int {
    first_copy(own, wafer.number, pass) == first_copy(passes, wafer.number, pass)
  }

  prove history(own, wafer.number, wafer.sources) == history(passes, wafer.number, wafer.sources)
}

// A stable sort leaves the same copy of each pass first.
proof fn ignores_order(wafer: Wafer, product: Product, sorted: [PassCopy], passes: [PassCopy]) {
  require wafer.is_made_from(product, sorted), is_permutation(sorted, passes)
  require every wafer_number: Int {
    every pass: Int {
      first_copy(sorted, wafer_number, pass) == first_copy(passes, wafer_number, pass)
    }
  }

  claim wafer.is_made_from(product, passes)

  prove history(sorted, wafer.number, wafer.sources) == history(passes, wafer.number, wafer.sources)
}

// One wafer from each run of the sorted passes makes the whole lot.
proof fn wafers_make_lot(
  wafers: [Wafer],
  product: Product,
  sorted: [PassCopy],
  passes: [PassCopy],
) {
  spec groups = sorted.chunks_by(pass_copy => pass_copy.id.wafer)

  require is_ascending(sorted, pass_copy => pass_copy.id.wafer), is_permutation(sorted, passes)
  require every wafer_number: Int {
    every pass: Int {
      first_copy(sorted, wafer_number, pass) == first_copy(passes, wafer_number, pass)
    }
  }

  require wafers.size == groups.size
  require every i, wafer in wafers {
    wafer.number == groups[i][0].id.wafer and wafer.is_made_from(product, groups[i])
  }

  claim is_lot_of(wafers, product, passes)

  runs_are_groups(sorted, pass_copy => pass_copy.id.wafer)
  prove every wafer in wafers { wafer.is_made_from(product, sorted) } by {
    ignores_other_wafers(wafer, product, sorted)
  }

  prove every wafer in wafers { wafer.is_made_from(product, passes) } by {
    ignores_order(wafer, product, sorted, passes)
  }
}

spec fn is_one_wafer_in_order(passes: [PassCopy]) -> Bool {
  not passes.is_empty()
    and is_ascending(passes, pass_copy => pass_copy.id.pass)
    and every pass_copy in passes { pass_copy.id.wafer == passes[0].id.wafer }
}

// Each group is the copies of one pass, which agree, and has its own source.
spec fn describes(sources: [Source], groups: [[PassCopy]]) -> Bool {
  sources.size == groups.size and every i, copies in groups {
    copies.size > 0
      and sources[i].pass == copies[0].id.pass
      and sources[i].hosts == copies.map(pass_copy => pass_copy.host)
      and every pass_copy in copies { copies[0].has_same_results(pass_copy) }
  }
}

spec fn first_readings(copies: [PassCopy]) -> [Reading] {
  if copies.size == 0 { [] } else { copies[0].readings() }
}

// Once the passes are sorted, each wafer's run is in pass order.
proof fn runs_are_wafers(passes: [PassCopy]) {
  require passes.sorted(
    (a, b) => a.id.wafer < b.id.wafer or (a.id.wafer == b.id.wafer and a.id.pass < b.id.pass)
  )
  decreases passes.size

  spec groups = passes.chunks_by(pass_copy => pass_copy.id.wafer)
  claim every group in groups { is_one_wafer_in_order(group) }

  if passes.size > 0 { runs_are_wafers(passes[groups[0].size..]) }
}

spec fn pass_of(copies: [PassCopy]) -> Int {
  if copies.size == 0 { 0 } else { copies[0].id.pass }
}

// The readings are already in pass order, so the merge's sort leaves them as they are.
proof fn readings_are_in_order(groups: [[PassCopy]]) {
  require is_ascending(groups, copies => pass_of(copies))
  decreases groups.size

  spec readings = groups.flat_map(each => first_readings(each))
  claim is_ascending(readings, each => each.pass)
  claim every each in readings {
    groups.size > 0 and each.pass <= pass_of(groups[groups.size - 1])
  }

  if groups.last() is some(latest) {
    earlier = groups[..groups.size - 1]
    readings_are_in_order(earlier)
  }
}

// `copies` are all the copies of one of the wafer's passes, beginning with the one that's merged.
spec fn are_all_copies(copies: [PassCopy], passes: [PassCopy], wafer: Int) -> Bool {
  opaque
  copies.size > 0
    and first_copy(passes, wafer, pass_of(copies)) == copies[0]
    and (every pass_copy in copies {
      passes.has(pass_copy) and pass_copy.is_pass(wafer, pass_of(copies))
    })
    and every pass_copy in passes {
      if pass_copy.id.pass == pass_of(copies) { copies.has(pass_copy) }
    }
}

proof fn filter_gives_all_copies(copies: [PassCopy], passes: [PassCopy], wafer: Int, pass: Int) {
  require copies.size > 0, identical(copies, passes.filter(pass_copy => pass_copy.id.pass == pass))
  require every pass_copy in passes { pass_copy.id.wafer == wafer }
  claim are_all_copies(copies, passes, wafer)
}

spec fn are_passes_of(groups: [[PassCopy]], passes: [PassCopy], wafer: Int) -> Bool {
  groups.size > 0
    and groups.strictly_sorted((a, b) => pass_of(a) < pass_of(b))
    and (every copies in groups { are_all_copies(copies, passes, wafer) })
    and every pass_copy in passes {
      any copies in groups { pass_of(copies) == pass_copy.id.pass }
    }
}

// Each run of a wafer's passes is all the copies of one pass.
proof fn runs_are_passes(passes: [PassCopy]) {
  require is_one_wafer_in_order(passes)

  spec groups = passes.chunks_by(pass_copy => Int(pass_copy.id.pass))
  claim are_passes_of(groups, passes, passes[0].id.wafer)

  runs_are_groups(passes, pass_copy => Int(pass_copy.id.pass))

  prove every copies in groups { are_all_copies(copies, passes, passes[0].id.wafer) } by {
    pass = copies[0].id.pass
    filter_gives_all_copies(copies, passes, passes[0].id.wafer, pass)
  }
}

// One source and one merged copy from each run make the whole wafer.
proof fn passes_make_wafer(
  wafer: Wafer,
  product: Product,
  passes: [PassCopy],
  groups: [[PassCopy]],
) {
  require are_passes_of(groups, passes, wafer.number), describes(wafer.sources, groups)
  require wafer.map.follows_rule(product, groups.flat_map(each => first_readings(each)))
  claim wafer.is_made_from(product, passes)

  (number, sources) = (wafer.number, wafer.sources)
  prove every i, source in sources {
    source.pass == pass_of(groups[i]) and are_all_copies(groups[i], passes, number)
  }

  flat_map_same(
    sources,
    source => readings_in(passes, number, source.pass),
    groups,
    each => first_readings(each),
  )
  prove sources.strictly_sorted((a, b) => a.pass < b.pass)
  prove every pass_copy in passes {
    (any source in sources {
      source.pass == pass_copy.id.pass and source.hosts.has(pass_copy.host)
    })
      and first_copy(passes, number, pass_copy.id.pass) is some(merged)
      and merged.has_same_results(pass_copy)
  } by {
    if groups.find_where(copies => pass_of(copies) == pass_copy.id.pass) is some(i) {
      prove groups[i].has(pass_copy)
    }
  }
}

// A conflict in one wafer's passes is a conflict in the lot's.
proof fn conflicts_carry_over(few: [PassCopy], whole: [PassCopy]) {
  require every pass_copy in few { whole.has(pass_copy) }
  claim every conflict: Conflict {
    if conflict.is_among(few) { conflict.is_among(whole) }
  }
}
