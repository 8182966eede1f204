// Reduces a design to its distinct threads.
//
// A design has a column for each lengthwise thread, or *end*, and a row for each crosswise one, or
// *pick*. A bit is set where the end lies on top. A group of identical ends is a *shaft*, and a
// group of identical picks is a *lift*.
import ./groups { Groups }
import ./matrix { Matrix }
import ./shafts
import ./threads { Threads }

// The crossing table has a row for each shaft, which is column `first_ends[shaft]` of `lifts`.
pub data Factors {
  lifts: Matrix,        // the distinct picks
  first_ends: Threads,  // the first end on each shaft
  warp: Threads,        // the shaft of each end
  weft: Threads,        // the lift of each pick
}

// Takes a design one pick at a time, and keeps only the distinct ones.
pub type Factorizer { lifts: Groups, weft: Threads }
  tested claim every y in 0..@weft.size() { @weft.get(y) < @lifts.distinct.height() }

pub fn Factorizer.new(ends: Size) -> Factorizer {
  Factorizer { lifts: Groups.new(ends), weft: Threads.new() }
}

pub fn Factorizer.add_pick(edit self, row: [u8]) {
  // The new pick's lift has exactly its crossings, and the earlier picks keep theirs.
  tested claim @weft.size() == old @weft.size() + 1 and @pick(old @weft.size()) == row
  tested claim every y in 0..old @weft.size() { @pick(y) == (old self).pick(y) }

  @weft.push(@lifts.add(row))
}

pub fn Factorizer.ends(self) -> Size { @lifts.distinct.width }
pub fn Factorizer.kept_size(self) -> Int { @lifts.distinct.height() * matrix.size_for(@ends()) }
pub fn Factorizer.reserve(edit self, picks: Size) { @weft.reserve(picks) }
pub fn Factorizer.picks(self) -> Size { @weft.size() }

// Picks that were looked up without changing a Factorizer, so that several cores can share it. The
// lifts that it didn't have are `fresh`, and are numbered from `known_count`.
pub type Batch { known_count: Size, max_size: Size, fresh: Groups, weft: Threads }
  tested claim every y in 0..@weft.size() { @weft.get(y) < @known_count + @fresh.distinct.height() }

pub fn Factorizer.new_batch(self, max_size: Size) -> Batch {
  var weft = Threads.new()
  weft.reserve(max_size)
  Batch { known_count: @lifts.distinct.height(), max_size, fresh: Groups.new(@ends()), weft }
}

pub fn Batch.size(self) -> Size { @weft.size() }

// Adds rows that lie one after another. `known` is the Factorizer that made the batch.
pub simd fn Batch.add_picks(edit self, rows: [u8], known: Factorizer) {
  size = matrix.size_for(known.ends())
  var lifts = List.filled(rows.size / size, Size(0)), y: Size = 0
  var last_seen = [0; 256]  // for each lift's lowest byte, the pick at which it was last looked up
  while y < lifts.size {
    row = rows.chunk(y, size)
    guess = if y < 2 { -1 } else { 2 * lifts[y - 1] - lifts[y - 2] }
    lift = if 0 <= guess < @known_count and known.lifts.distinct.row(guess) == row {
      guess  // Lifts often go up or down in steps, and this saves hashing the row.
    } else {
      hash = groups.hash_of(row)
      known.lifts.find(row, hash) else @add_fresh(row, hash, y)
    }

    lifts[y] = lift
    earlier = replace(edit last_seen[lift % 256], y)
    y += 1

    // In a repeat, the next rows are those that followed this one before.
    if earlier < y - 1 and lifts[earlier] == lift {
      count = rows[y * size..].common_prefix(rows[(earlier + 1) * size..]).size / size
      for i in 0..count { lifts[y + i] = lifts[earlier + 1 + i] }
      y += count
    }
  }

  @weft.extend(lifts)
}

fn Batch.add_fresh(edit self, row: [u8], hash: u64, y: Size) -> Size {
  proved require hash == groups.hash_of(row)

  if @fresh.distinct.height() == 0 { @fresh.reserve(@max_size - @size() - y) }
  @known_count + @fresh.add_hashed(row, hash)
}

pub fn Factorizer.add_batch(edit self, take batch: Batch) {
  require batch.known_count <= @lifts.distinct.height()

  Batch { known_count, fresh, weft, .. } = take batch
  fresh_lifts = @lifts.merge(fresh)
  if fresh_lifts.is_empty() { return @weft.append(weft) }

  var lifts = weft.list()
  for edit lift in lifts {
    if lift >= known_count { lift = fresh_lifts[lift - known_count] }
  }

  @weft.extend(lifts)
}

spec fn Factorizer.pick(self, y: Int) -> [u8] { @lifts.distinct.row(@weft.get(y)) }

// Two ends that agree in every distinct pick agree in the whole design, so only those picks have to
// be transposed.
pub fn Factorizer.finish(take self) -> Factors {
  Factorizer { lifts, weft } = take self
  var first_ends = Threads.new(), warp = Threads.new()
  for x, first in shafts.first_alike(lifts.distinct) {
    warp.push(if first == x { first_ends.size() } else { warp.get(first) })
    if first == x { first_ends.push(x) }
  }

  Factors { lifts: lifts.into_distinct(), first_ends, warp, weft }
}
