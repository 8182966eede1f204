// Reduces a design to its distinct threads.
//
// A design has a column for each lengthwise thread, or *end*, and a row for each crosswise one, or
// *pick*. A bit is set where the end lies on top. A group of identical ends is a *shaft*, and a
// group of identical picks is a *lift*.
import ./groups { Groups }
import ./matrix { Matrix }
import ./shafts
import ./threads { Threads }

// The crossing table has a row for each shaft, which is column `first_ends[shaft]` of `lifts`.
pub data Factors {
  lifts: Matrix,        // the distinct picks
  first_ends: Threads,  // the first end on each shaft
  warp: Threads,        // the shaft of each end
  weft: Threads,        // the lift of each pick
}

// Takes a design one pick at a time, and keeps only the distinct ones.
pub type Factorizer { lifts: Groups, weft: Threads }
  claim every y in 0..@weft.size() { @weft.at(y) < @lifts.distinct.height() }

// The crossings of the lift that this pick was given.
pub spec fn Factorizer.pick(self, y: Int) -> [u8] {
  require 0 <= y < @picks()

  @lifts.distinct.row(@weft.at(y))
}

// Two picks share a lift exactly when they're identical.
pub proof fn picks_are_grouped_exactly(design: Factorizer, a: Size, b: Size) {
  require a < design.picks(), b < design.picks()

  claim (design.weft.at(a) == design.weft.at(b)) == (design.pick(a) == design.pick(b))
}

pub fn Factorizer.new(ends: Size) -> Factorizer {
  claim result.ends() == ends and result.picks() == 0

  Factorizer { lifts: Groups.new(ends), weft: Threads.new() }
}

pub fn Factorizer.add_pick(edit self, row: [u8]) {
  // The new pick's lift has exactly its crossings, and the earlier picks keep theirs.
  claim @picks() == old @picks() + 1 and @pick(old @picks()) == row
  claim every y in 0..old @picks() { @pick(y) == (old self).pick(y) }

  @weft.push(@lifts.add(row))
}

pub fn Factorizer.ends(self) -> Size { @lifts.distinct.width }
pub fn Factorizer.kept_size(self) -> Int { @lifts.distinct.height() * matrix.size_for(@ends()) }
pub fn Factorizer.reserve(edit self, picks: Size) { @weft.reserve(picks) }
pub fn Factorizer.picks(self) -> Size { @weft.size() }

// Picks that were looked up without changing a Factorizer, so that several cores can share it. The
// lifts that it didn't have are `fresh`, and are numbered from `known_count`.
pub type Batch {
  known: ProofOnly<Matrix>,  // the lifts that it had
  known_count: Size,
  max_size: Size,
  fresh: Groups,
  weft: Threads,
}
  claim @known_count == @known.height()
  claim every y in 0..@weft.size() { @weft.at(y) < @known_count + @fresh.distinct.height() }

// Whether this Factorizer has just the lifts that the batch was started with.
pub spec fn Batch.is_for(self, maker: Factorizer) -> Bool {
  identical(@known, maker.lifts.distinct)
}

// Whether the batch's numbers for the known lifts mean the same here.
pub spec fn Factorizer.knows(self, batch: Batch) -> Bool {
  @lifts.distinct.starts_with(batch.known)
}

// Whether this has all the lifts of an earlier Factorizer, with the same numbers.
pub spec fn Factorizer.continues(self, earlier: Factorizer) -> Bool {
  @lifts.distinct.starts_with(earlier.lifts.distinct)
}

// The crossings of the lift that this pick was given.
pub spec fn Batch.pick(self, y: Int) -> [u8] {
  require 0 <= y < @size()

  @crossings(@weft.at(y))
}

spec fn Batch.crossings(self, lift: Int) -> [u8] {
  require 0 <= lift < @known_count + @fresh.distinct.height()

  if lift < @known_count { @known.row(lift) } else { @fresh.distinct.row(lift - @known_count) }
}

spec fn Batch.is_lift_for(self, lift: Int, row: [u8]) -> Bool {
  0 <= lift < @known_count + @fresh.distinct.height() and @crossings(lift) == row
}

pub fn Factorizer.new_batch(self, max_size: Size) -> Batch {
  claim result.is_for(self) and result.size() == 0

  var weft = Threads.new()
  weft.reserve(max_size)
  Batch {
    known: proof_only(@lifts.distinct),
    known_count: @lifts.distinct.height(),
    max_size,
    fresh: Groups.new(@ends()),
    weft,
  }
}

pub fn Batch.size(self) -> Size { @weft.size() }

// Adds rows that lie one after another. `known` is the Factorizer that made the batch.
pub simd fn Batch.add_picks(edit self, rows: [u8], known: Factorizer) {
  spec row_size = matrix.size_for(known.ends())
  proved require @is_for(known)

  // Each new pick's lift has exactly its crossings, and the earlier picks keep theirs.
  claim @size() == old @size() + rows.size / row_size
  claim every i in 0..rows.size / row_size { @pick(old @size() + i) == rows.chunk(i, row_size) }
  claim every i in 0..old @size() { @pick(i) == (old self).pick(i) }
  claim @is_for(known)

  size = matrix.size_for(known.ends())
  var lifts = List.filled(rows.size / size, Size(0)), y: Size = 0
  var last_seen = [0; 256]  // for each lift's lowest byte, the pick at which it was last looked up
  while y < lifts.size {
    invariant y <= lifts.size and lifts.size == rows.size / size
    invariant identical(@known, old @known) and @weft == old @weft
    invariant @fresh.distinct.starts_with(old @fresh.distinct)
    invariant every i in 0..y { @is_lift_for(lifts[i], rows.chunk(i, size)) }

    row = rows.chunk(y, size)
    guess = if y < 2 { -1 } else { 2 * lifts[y - 1] - lifts[y - 2] }
    lift = if 0 <= guess < @known_count and known.lifts.distinct.row(guess) == row {
      guess  // Lifts often go up or down in steps, and this saves hashing the row.
    } else {
      hash = groups.hash_of(row)
      known.lifts.find(row, hash) else @add_fresh(row, hash, y)
    }

    prove @is_lift_for(lift, row)
    prove every i in 0..y { @is_lift_for(lifts[i], rows.chunk(i, size)) }
    lifts[y] = lift
    earlier = replace(edit last_seen[lift % 256], y)
    y += 1

    // In a repeat, the next rows are those that followed this one before.
    if earlier < y - 1 and lifts[earlier] == lift {
      count = matching_rows(rows, size, y, earlier + 1)
      for i in 0..count {
        invariant every j in 0..y + i { @is_lift_for(lifts[j], rows.chunk(j, size)) }

        lifts[y + i] = lifts[earlier + 1 + i]
      }

      y += count
    }
  }

  @weft.extend(lifts)
}

// Returns how many rows match, from rows `a` and `b` on.
inline fn matching_rows(rows: [u8], size: Size, a: Size, b: Size) -> Size {
  require size > 0

  claim max(a, b) + result <= rows.size / size
  claim every i in 0..result { rows.chunk(a + i, size) == rows.chunk(b + i, size) }

  rows[a * size..].common_prefix(rows[b * size..]).size / size
}

fn Batch.add_fresh(edit self, row: [u8], hash: u64, y: Size) -> Size {
  proved require hash == groups.hash_of(row)

  claim @is_lift_for(result, row) and @fresh.distinct.starts_with(old @fresh.distinct)
  claim identical(self, Batch { ..old self, fresh: @fresh })

  if @fresh.distinct.height() == 0 { @fresh.reserve(@max_size - @size() - y) }
  @known_count + @fresh.add_hashed(row, hash)
}

pub fn Factorizer.add_batch(edit self, take batch: Batch) {
  require batch.known_count <= @lifts.distinct.height()
  proved require @knows(batch)

  // Each new pick's lift has exactly its crossings, and the earlier picks keep theirs.
  claim @picks() == old @picks() + old batch.size()
  claim every y in 0..old batch.size() { @pick(old @picks() + y) == (old batch).pick(y) }
  claim every y in 0..old @picks() { @pick(y) == (old self).pick(y) }
  claim @continues(old self)

  Batch { known_count, fresh, weft, .. } = take batch
  fresh_lifts = @lifts.merge(fresh)
  if fresh_lifts.is_empty() { return @weft.append(weft) }

  var lifts = weft.list()
  for edit lift in lifts {
    if lift >= known_count { lift = fresh_lifts[lift - known_count] }
  }

  @weft.extend(lifts)
}

// Two ends that agree in every distinct pick agree in the whole design, so only those picks have to
// be transposed.
pub fn Factorizer.finish(take self) -> Factors {
  Factorizer { lifts, weft } = take self
  var first_ends = Threads.new(), warp = Threads.new()
  for x, first in shafts.first_alike(lifts.distinct) {
    warp.push(if first == x { first_ends.size() } else { warp.get(first) })
    if first == x { first_ends.push(x) }
  }

  Factors { lifts: lifts.into_distinct(), first_ends, warp, weft }
}
