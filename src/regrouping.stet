// Groups a sample's threads afresh. It may leave some of its design's shafts and lifts unused, and
// others may only differ outside it.
import ./columns { Band, Columns }
import ./factors { Factorizer, Factors }
import ./matrix
import ./packed { Packed }
import ./sequence { Part, threads_of }
import ./threads { Threads }

// It only weaves one end for each shaft that's used, and one pick for each lift.
pub fn regroup(take design: Packed) -> Packed {
  // No crossing changes.
  claim result.warp().size == (old design).warp().size
  claim result.weft().size == (old design).weft().size
  claim every x in 0..result.warp().size {
    every y in 0..result.weft().size { result.at(x, y) == (old design).at(x, y) }
  }

  // Two threads share a shaft or a lift exactly when they're identical within the sample.
  claim before Packed.of(found) { found.is_grouped_exactly() }

  ends = usage_of(design.outline.warp, design.outline.shafts)
  picks = usage_of(design.outline.weft, design.outline.lifts)
  woven = Columns.new(design.crossings.with_rows(ends.groups), Threads.of(picks.groups))
  Packed.of(factorize(woven).spread(ends.order, picks.order))
}

// The groups that a sequence uses, as they first appear, and each thread's position among those.
type Usage { groups: List<Size>, order: List<Size> }

fn usage_of(parts: [Part], group_count: Size) -> Usage {
  claim factors.uses_all(result.order, result.groups.size)
  claim result.order.size == threads_of(parts).size
  claim every i, position in result.order { result.groups[position] == threads_of(parts)[i] }

  threads = sequence.expand(parts)
  var groups = List<Size>(), order = List<Size>()
  var positions: List<Size?> = List.filled(group_count, none)
  for i in 0..threads.size() {
    // Each thread so far has its own group's position.
    invariant every k, known in order { groups[known] == threads.at(k) }
    invariant every seen, place in positions {
      if place is some(known) { groups.get(known) == seen }
    }

    group = threads.get(i)
    position = positions[group] else groups.size
    if position == groups.size { groups.push(group) }
    positions[group] = position
    order.push(position)
  }

  Usage { groups, order }
}

fn factorize(take rows: Columns) -> Factors {
  claim result.warp.size() == old rows.width() and result.weft.size() == old rows.height()
  claim every x in 0..result.warp.size() {
    every y in 0..result.weft.size() { result.at(x, y) == (old rows).at(x, y) }
  }

  claim result.is_grouped_exactly()

  var design = Factorizer.new(rows.width()), band = Band.new()
  for y in 0..rows.height() {
    invariant rows.may_use(band) and design.ends() == rows.width() and design.picks() == y
    invariant every done in 0..y {
      every x in 0..rows.width() { matrix.is_set(design.pick(done), x) == rows.at(x, done) }
    }

    rows.reach(y, edit band)
    design.add_pick(rows.row(y, band))
  }

  design.finish()
}
