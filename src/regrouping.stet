// Groups a sample's threads afresh. It may leave some of its design's shafts and lifts unused, and
// others may only differ outside it.
import ./columns { Band, Columns }
import ./factors { Factorizer, Factors }
import ./packed { Packed }
import ./sequence { Part }
import ./threads { Threads }

// It only weaves one end for each shaft that's used, and one pick for each lift.
pub fn regroup(take design: Packed) -> Packed {
  ends = usage_of(design.outline.warp, design.outline.shafts)
  picks = usage_of(design.outline.weft, design.outline.lifts)
  woven = Columns.new(design.crossings.with_rows(ends.groups), Threads.of(picks.groups))
  Packed.of(factorize(woven).spread(ends.order, picks.order))
}

// The groups that a sequence uses, as they first appear, and each thread's position among those.
type Usage { groups: List<Size>, order: List<Size> }

fn usage_of(parts: [Part], group_count: Size) -> Usage {
  threads = sequence.expand(parts)
  var groups = List<Size>(), order = List<Size>()
  var positions: List<Size?> = List.filled(group_count, none)
  for i in 0..threads.size() {
    group = threads.get(i)
    position = positions[group] else groups.size
    if position == groups.size { groups.push(group) }
    positions[group] = position
    order.push(position)
  }

  Usage { groups, order }
}

fn factorize(take rows: Columns) -> Factors {
  var design = Factorizer.new(rows.width()), band = Band.new()
  for y in 0..rows.height() {
    rows.reach(y, edit band)
    design.add_pick(rows.row(y, band))
  }

  design.finish()
}
