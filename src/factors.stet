// Reduces a design to its distinct threads.
//
// A design has a column for each lengthwise thread, or *end*, and a row for each crosswise one, or
// *pick*. A bit is set where the end lies on top. A group of identical ends is a *shaft*, and a
// group of identical picks is a *lift*.
part proofs/factors

import ./columns { Columns }
import ./groups { Groups }
import ./matrix { Matrix }
import ./shafts
import ./threads { Threads }

// The crossing table has a row for each shaft, which is column `first_ends[shaft]` of `lifts`. That
// needn't have a column for an end that's like an earlier one.
pub type Factors {
  pub readonly lifts: Matrix,        // the distinct picks
  pub readonly first_ends: Threads,  // the column of the first end on each shaft
  pub readonly warp: Threads,        // the shaft of each end
  pub readonly weft: Threads,        // the lift of each pick
}
  claim @first_ends.size() <= @warp.size() and @lifts.height() <= @weft.size()
  claim @warp.is_below(@first_ends.size()) and @weft.is_below(@lifts.height())
  claim @first_ends.is_below(@lifts.width)

  // No shaft is left empty, and no lift unused.
  claim every shaft in 0..@first_ends.size() { @warp.has(shaft) }
  claim every lift in 0..@lifts.height() { @weft.has(lift) }

pub spec fn Factors.has_crossings(self) -> Bool { @warp.size() > 0 and @weft.size() > 0 }

pub spec fn Factors.crossing(self, shaft: Int, lift: Int) -> Bool {
  @lifts.at(@first_ends.at(shaft), lift)
}

// What the crossing table has for end x's shaft and pick y's lift.
pub spec fn Factors.at(self, x: Int, y: Int) -> Bool { @crossing(@warp.at(x), @weft.at(y)) }

// Whether two threads share a shaft or a lift exactly when they're identical.
pub spec fn Factors.is_grouped_exactly(self) -> Bool {
  (every a in 0..@warp.size() {
    every b in 0..@warp.size() { (@warp.at(a) == @warp.at(b)) == @are_ends_alike(a, b) }
  })
    and every a in 0..@weft.size() {
      every b in 0..@weft.size() { (@weft.at(a) == @weft.at(b)) == @are_picks_alike(a, b) }
    }
}

spec fn Factors.are_ends_alike(self, a: Int, b: Int) -> Bool {
  every y in 0..@weft.size() { @at(a, y) == @at(b, y) }
}

spec fn Factors.are_picks_alike(self, a: Int, b: Int) -> Bool {
  every x in 0..@warp.size() { @at(x, a) == @at(x, b) }
}

// Returns the crossing table, with a row for each shaft.
pub fn Factors.into_table(take self) -> Columns {
  Factors { lifts, first_ends, .. } = take self
  Columns.new(lifts, first_ends)
}

// Returns the design whose end x is this one's `ends[x]`, and whose pick y is its `picks[y]`.
pub fn Factors.spread(take self, ends: [Size], picks: [Size]) -> Factors {
  proved require uses_all(ends, @warp.size()), uses_all(picks, @weft.size())

  claim result.warp.size() == ends.size and result.weft.size() == picks.size
  claim every x, end in ends {
    every y, pick in picks { result.at(x, y) == (old self).at(end, pick) }
  }

  claim if (old self).is_grouped_exactly() { result.is_grouped_exactly() } by {
    spreading_keeps_groups(old self, result, ends, picks)
  }

  Factors { lifts, first_ends, warp, weft } = take self
  Factors { lifts, first_ends, warp: in_order(warp, ends), weft: in_order(weft, picks) }
}

// Whether the order has each number below `count`, and no other.
pub spec fn uses_all(order: [Size], count: Int) -> Bool {
  count <= order.size
    and (every number in order { number < count })
    and every number in 0..count { order.has(number) }
}

fn in_order(threads: Threads, order: [Size]) -> Threads {
  proved require uses_all(order, threads.size())

  claim result.size() == order.size and every k, i in order { result.at(k) == threads.at(i) }
  claim every i in 0..threads.size() { result.has(threads.at(i)) }

  Threads.of(order.map(i => threads.get(i)))
}

// Takes a design one pick at a time, and keeps only the distinct ones.
pub type Factorizer { lifts: Groups, weft: Threads }
  claim @weft.is_below(@lifts.distinct.height()) and @lifts.distinct.height() <= @weft.size()
  claim every lift in 0..@lifts.distinct.height() { @weft.has(lift) }

// The crossings of the lift that this pick was given.
pub spec fn Factorizer.pick(self, y: Int) -> [u8] {
  require 0 <= y < @picks()

  @lifts.distinct.row(@weft.at(y))
}

// Whether end x lies on top of pick y.
pub spec fn Factorizer.at(self, x: Int, y: Int) -> Bool {
  0 <= y < @picks() and matrix.is_set(@pick(y), x)
}

// Two picks share a lift exactly when they're identical.
pub proof fn picks_are_grouped_exactly(design: Factorizer, a: Size, b: Size) {
  require a < design.picks(), b < design.picks()

  claim (design.weft.at(a) == design.weft.at(b)) == (design.pick(a) == design.pick(b))

  // That goes by their crossings alone, and not by any padding.
  claim (design.weft.at(a) == design.weft.at(b))
    == every x in 0..design.ends() { design.at(x, a) == design.at(x, b) }

  if every x in 0..design.ends() { design.at(x, a) == design.at(x, b) } {
    matrix.same_row(design.pick(a), design.pick(b), design.ends())
  }
}

pub fn Factorizer.new(ends: Size) -> Factorizer {
  claim result.ends() == ends and result.picks() == 0

  Factorizer { lifts: Groups.new(ends), weft: Threads.new() }
}

pub fn Factorizer.add_pick(edit self, row: [u8]) {
  // The new pick's lift has exactly its crossings, and the earlier picks keep theirs.
  claim @picks() == old @picks() + 1 and @pick(old @picks()) == row
  claim every y in 0..old @picks() { @pick(y) == (old self).pick(y) }

  @weft.push(@lifts.add(row))
}

pub fn Factorizer.ends(self) -> Size { @lifts.distinct.width }
pub fn Factorizer.kept_size(self) -> Int { @lifts.distinct.height() * matrix.size_for(@ends()) }
pub fn Factorizer.reserve(edit self, picks: Size) { @weft.reserve(picks) }
pub fn Factorizer.picks(self) -> Size { @weft.size() }

// Picks that were looked up without changing a Factorizer, so that several cores can share it. The
// lifts that it didn't have are `fresh`, and are numbered from `known_count`.
pub type Batch {
  known: ProofOnly<Matrix>,  // the lifts that it had
  known_count: Size,
  max_size: Size,
  fresh: Groups,
  weft: Threads,
}
  claim @known_count == @known.height()
  claim @weft.is_below(@known_count + @fresh.distinct.height())
  claim @fresh.distinct.height() <= @weft.size()
  claim every lift in @known_count..@known_count + @fresh.distinct.height() { @weft.has(lift) }

// Whether this Factorizer has just the lifts that the batch was started with.
pub spec fn Batch.is_for(self, maker: Factorizer) -> Bool {
  identical(@known, maker.lifts.distinct)
}

// Whether the batch's numbers for the known lifts mean the same here.
pub spec fn Factorizer.knows(self, batch: Batch) -> Bool {
  @lifts.distinct.starts_with(batch.known)
}

// Whether this has all the lifts of an earlier Factorizer, with the same numbers.
pub spec fn Factorizer.continues(self, earlier: Factorizer) -> Bool {
  @lifts.distinct.starts_with(earlier.lifts.distinct)
}

// The crossings of the lift that this pick was given.
pub spec fn Batch.pick(self, y: Int) -> [u8] {
  require 0 <= y < @size()

  @crossings(@weft.at(y))
}

spec fn Batch.crossings(self, lift: Int) -> [u8] {
  require 0 <= lift < @known_count + @fresh.distinct.height()

  if lift < @known_count { @known.row(lift) } else { @fresh.distinct.row(lift - @known_count) }
}

spec fn Batch.is_lift_for(self, lift: Int, row: [u8]) -> Bool {
  0 <= lift < @known_count + @fresh.distinct.height() and @crossings(lift) == row
}

pub fn Factorizer.new_batch(self, max_size: Size) -> Batch {
  claim result.is_for(self) and result.size() == 0

  var weft = Threads.new()
  weft.reserve(max_size)
  Batch {
    known: proof_only(@lifts.distinct),
    known_count: @lifts.distinct.height(),
    max_size,
    fresh: Groups.new(@ends()),
    weft,
  }
}

pub fn Batch.size(self) -> Size { @weft.size() }

// Adds rows that lie one after another. `known` is the Factorizer that made the batch.
pub simd fn Batch.add_picks(edit self, rows: [u8], known: Factorizer) {
  spec row_size = matrix.size_for(known.ends())
  proved require @is_for(known)

  // Each new pick's lift has exactly its crossings, and the earlier picks keep theirs.
  claim @size() == old @size() + rows.size / row_size
  claim every i in 0..rows.size / row_size { @pick(old @size() + i) == rows.chunk(i, row_size) }
  claim every i in 0..old @size() { @pick(i) == (old self).pick(i) }
  claim @is_for(known)

  size = matrix.size_for(known.ends())
  var lifts = List.filled(rows.size / size, Size(0)), y: Size = 0
  var last_seen = [0; 256]  // for each lift's lowest byte, the pick at which it was last looked up
  while y < lifts.size {
    invariant y <= lifts.size and lifts.size == rows.size / size
    invariant @fresh.distinct.starts_with(old @fresh.distinct)
    invariant every i in 0..y { @is_lift_for(lifts[i], rows.chunk(i, size)) }
    invariant @fresh.distinct.height() <= @weft.size() + y
    invariant every fresh in @known_count + old @fresh.distinct.height()
        ..@known_count + @fresh.distinct.height() {
      any i in 0..y { lifts[i] == fresh }
    }

    row = rows.chunk(y, size)
    guess = if y < 2 { -1 } else { 2 * lifts[y - 1] - lifts[y - 2] }
    lift = if 0 <= guess < @known_count and known.lifts.distinct.row(guess) == row {
      guess  // Lifts often go up or down in steps, and this saves hashing the row.
    } else {
      hash = groups.hash_of(row)
      room = @max_size - @weft.size() - y
      known.lifts.find(row, hash) else (@known_count + add_fresh(edit @fresh, row, hash, room))
    }

    prove @is_lift_for(lift, row)
    lifts[y] = lift
    earlier = replace(edit last_seen[lift % 256], y)
    y += 1

    // In a repeat, the next rows are those that followed this one before.
    if earlier < y - 1 and lifts[earlier] == lift {
      count = matching_rows(rows, size, y, earlier + 1)
      for i in 0..count {
        invariant every j in 0..y + i { @is_lift_for(lifts[j], rows.chunk(j, size)) }

        lifts[y + i] = lifts[earlier + 1 + i]
      }

      y += count
    }
  }

  @weft.extend(lifts)
}

// Returns how many rows match, from rows `a` and `b` on.
inline fn matching_rows(rows: [u8], size: Size, a: Size, b: Size) -> Size {
  require size > 0

  claim max(a, b) + result <= rows.size / size
  claim every i in 0..result { rows.chunk(a + i, size) == rows.chunk(b + i, size) }

  rows[a * size..].common_prefix(rows[b * size..]).size / size
}

// `room` is how many more picks the batch may get.
fn add_fresh(edit fresh: Groups, row: [u8], hash: u64, room: Size) -> Size {
  proved require hash == groups.hash_of(row)

  claim result < fresh.distinct.height() and fresh.distinct.row(result) == row
  claim fresh.distinct.starts_with(old fresh.distinct)
  claim fresh.distinct.height()
    == max(old fresh.distinct.height(), result + 1)
    <= old fresh.distinct.height() + 1

  if fresh.distinct.height() == 0 { fresh.reserve(room) }
  fresh.add_hashed(row, hash)
}

// The Factorizer may keep all the room that `add_fresh` made, so this gives back what's unused,
// unless that's too little to be worth a copy.
pub fn Batch.shrink(edit self) {
  claim identical(self, old self)

  if 8 * @fresh.distinct.height() <= 7 * @max_size { @fresh.shrink() }
}

pub fn Factorizer.add_batch(edit self, take batch: Batch) {
  require batch.known_count <= @lifts.distinct.height()
  proved require @knows(batch)

  // Each new pick's lift has exactly its crossings, and the earlier picks keep theirs.
  claim @picks() == old @picks() + old batch.size()
  claim every y in 0..old batch.size() { @pick(old @picks() + y) == (old batch).pick(y) }
  claim every y in 0..old @picks() { @pick(y) == (old self).pick(y) }
  claim @continues(old self)

  Batch { known_count, fresh, weft, .. } = take batch
  fresh_lifts = @lifts.merge(fresh)
  if fresh_lifts.is_empty() { return @weft.append(weft) }

  var lifts = weft.list()
  for edit lift in lifts {
    if lift >= known_count { lift = fresh_lifts[lift - known_count] }
  }

  @weft.extend(lifts)
  prove every y in 0..weft.size() {
    @weft.at(old @picks() + y)
      == if weft.at(y) < known_count { weft.at(y) } else { fresh_lifts[weft.at(y) - known_count] }
  }

  prove every i, lift in fresh_lifts { @weft.has(lift) } by { prove weft.has(known_count + i) }
  prove every lift in 0..old @lifts.distinct.height() { @weft.has(lift) } by {
    prove (old @weft).has(lift)
  }
}

// Two ends that agree in every distinct pick agree in the whole design, so only those picks have to
// be transposed.
pub fn Factorizer.finish(take self) -> Factors {
  spec design = old self
  spec ends = old @ends()
  spec picks = old @picks()

  // Each end's shaft and each pick's lift have exactly its crossings.
  claim result.warp.size() == ends and result.weft.size() == picks
  claim every x in 0..ends {
    every y in 0..picks { result.at(x, y) == design.at(x, y) }
  }

  // Two threads share a shaft or a lift exactly when they're identical across the whole design.
  claim every a in 0..ends {
    every b in 0..ends {
      (result.warp.at(a) == result.warp.at(b))
        == every y in 0..picks { design.at(a, y) == design.at(b, y) }
    }
  } by {
    distinct_picks_decide(design, a, b)
  }

  claim every a in 0..picks {
    every b in 0..picks {
      (result.weft.at(a) == result.weft.at(b))
        == every x in 0..ends { design.at(x, a) == design.at(x, b) }
    }
  } by {
    picks_are_grouped_exactly(design, a, b)
  }

  // The same holds by the result's own crossings, for a caller that no longer has the design.
  claim result.is_grouped_exactly() by { finishing_groups_exactly(design, result) }

  Factorizer { lifts, weft } = take self
  (first_ends, warp) = number_shafts(shafts.first_alike(lifts.distinct))

  // A shaft's first end can stand for all of its ends.
  prove every x in 0..ends {
    shafts.are_alike(lifts.distinct, first_ends.at(warp.at(x)), x)
  }

  Factors { lifts: lifts.into_distinct(), first_ends, warp, weft }
}

// Takes the first end that's like each one. Returns each shaft's first end, and each end's shaft.
fn number_shafts(firsts: [Size]) -> (Threads, Threads) {
  proved require every x, first in firsts { first <= x and firsts[first] == first }

  claim result.1.size() == firsts.size and is_numbering(result.0, result.1, firsts)

  var first_ends = Threads.new(), warp = Threads.new()
  for x, first in firsts {
    invariant warp.size() == x and is_numbering(first_ends, warp, firsts)

    warp.push(if first == x { first_ends.size() } else { warp.get(first) })
    if first == x { first_ends.push(x) }
  }

  (first_ends, warp)
}

spec fn is_numbering(first_ends: Threads, warp: Threads, firsts: [Size]) -> Bool {
  first_ends.size() <= warp.size() <= firsts.size
    and warp.is_below(first_ends.size())
    and (every x in 0..warp.size() { first_ends.at(warp.at(x)) == firsts[x] })
    and every shaft in 0..first_ends.size() {
      first_ends.at(shaft) < warp.size() and warp.at(first_ends.at(shaft)) == shaft
    }
}

proof fn distinct_picks_decide(design: Factorizer, a: Int, b: Int) {
  claim shafts.are_alike(design.lifts.distinct, a, b)
    == every y in 0..design.picks() { design.at(a, y) == design.at(b, y) }

  lifts = design.lifts.distinct

  if every y in 0..design.picks() { design.at(a, y) == design.at(b, y) } {
    prove every lift in 0..lifts.height() { lifts.at(a, lift) == lifts.at(b, lift) } by {
      prove design.weft.has(lift)
    }
  }
}
