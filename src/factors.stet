// Reduces a design to its distinct threads.
//
// A design has a column for each lengthwise thread, or *end*, and a row for each crosswise one, or
// *pick*. A bit is set where the end lies on top. A group of identical ends is a *shaft*, and a
// group of identical picks is a *lift*.
import ./groups { Groups }
import ./matrix { Matrix }
import ./threads { Threads }
import ./transposition

// The crossing of end x and pick y is in the table's row `warp[x]`, at column `weft[y]`.
pub data Factors {
  crossings: Matrix,  // a row for each shaft, and a column for each lift
  warp: Threads,      // the shaft of each end
  weft: Threads,      // the lift of each pick
}

// Takes a design one pick at a time, and keeps only the distinct ones.
pub type Factorizer { lifts: Groups, weft: Threads }
  claim every y in 0..@weft.size() { @weft.get(y) < @lifts.distinct.height() }

pub fn Factorizer.new(ends: Size) -> Factorizer {
  Factorizer { lifts: Groups.new(ends), weft: Threads.new() }
}

pub fn Factorizer.add_pick(edit self, row: [u8]) {
  // The new pick's lift has exactly its crossings, and the earlier picks keep theirs.
  claim @weft.size() == old @weft.size() + 1 and @pick(old @weft.size()) == row
  claim every y in 0..old @weft.size() { @pick(y) == (old self).pick(y) }

  @weft.push(@lifts.add(row))
}

spec fn Factorizer.pick(self, y: Int) -> [u8] { @lifts.distinct.row(@weft.get(y)) }

// Two picks share a lift exactly when they're identical.
pub proof fn picks_are_grouped_exactly(factorizer: Factorizer, a: Size, b: Size) {
  require a < factorizer.weft.size(), b < factorizer.weft.size()

  claim (factorizer.weft.get(a) == factorizer.weft.get(b))
    == (factorizer.pick(a) == factorizer.pick(b))
}

// Two ends that agree in every distinct pick agree in the whole design, so only those picks have to
// be transposed.
pub fn Factorizer.finish(take self) -> Factors {
  Factorizer { lifts, weft } = take self
  (crossings, warp) = group_ends(into_columns(lifts))
  Factors { crossings, warp: Threads.of(warp), weft }
}

// Takes a row for each end, and returns the distinct rows and the shaft of each end.
fn group_ends(ends: Matrix) -> (Matrix, List<Size>) {
  // Each end's shaft has exactly its crossings.
  claim result.1.size == ends.height()
  claim every x, shaft in result.1 {
    shaft < result.0.height() and result.0.row(shaft) == ends.row(x)
  }

  // Two ends share a shaft exactly when they're identical, and no shaft is left empty.
  claim every a, shaft in result.1 {
    every b, other in result.1 { (shaft == other) == (ends.row(a) == ends.row(b)) }
  }

  claim every shaft in 0..result.0.height() { result.1.has(shaft) }

  var shafts = Groups.new(ends.width), warp = List<Size>()
  for x in 0..ends.height() { warp.push(shafts.add(ends.row(x))) }

  (shafts.into_distinct(), warp)
}

// This owns the groups so that their rows are freed as soon as they've been transposed.
fn into_columns(take groups: Groups) -> Matrix { transposition.transposed(groups.distinct) }
