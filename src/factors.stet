// Reduces a design to its distinct threads, and rebuilds it from them.
//
// A design has a column for each lengthwise thread, or *end*, and a row for each crosswise one, or
// *pick*. A bit is set where the end lies on top. A group of identical ends is a *shaft*, and a
// group of identical picks is a *lift*.
import ./groups { Groups }
import ./matrix { Matrix }

// The crossing of end x and pick y is in the table's row `warp[x]`, at column `weft[y]`.
pub data Factors {
  crossings: Matrix,  // a row for each shaft, and a column for each lift
  warp: List<Size>,   // the shaft of each end
  weft: List<Size>,   // the lift of each pick
}

// Takes a design one pick at a time, and keeps only the distinct ones.
pub type Factorizer { lifts: Groups, weft: List<Size> }

pub fn Factorizer.new(ends: Size) -> Factorizer { Factorizer { lifts: Groups.new(ends), weft: [] } }

pub fn Factorizer.add_pick(edit self, row: [u64]) { @weft.push(@lifts.add(row)) }

// Two ends that agree in every distinct pick agree in the whole design, so only those picks have to
// be transposed.
pub fn Factorizer.finish(take self) -> Factors {
  Factorizer { lifts, weft } = take self
  ends = into_columns(lifts)
  var shafts = Groups.new(ends.width)
  warp = List.filled_by(ends.height, x => shafts.add(ends.row(x)))
  Factors { crossings: shafts.into_distinct(), warp, weft }
}

// This owns the groups so that their rows are freed as soon as they've been transposed.
fn into_columns(take groups: Groups) -> Matrix { groups.distinct.transposed() }

// Calls `visit` with each row of the design, in order.
pub fn Factors.each_pick<E>(self, visit: fn([u64]) fails E) {
  lifts = @crossings.rows_as_columns(@warp)
  for lift in @weft { visit(lifts.row(lift)) }
}
