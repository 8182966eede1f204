// Finds the factors of the cloth that a loom weaves, without weaving all of it.
import ./factors { Factorizer, Factors }
import ./lists { Lists, Ties, is_tied }
import ./matrix

// An end moves at a pick if their lists have a number in common. That's a shaft, or else a treadle.
pub data Draft { ends: Lists, picks: Lists, is_rising: Bool }

// Whether end x lies on top of pick y.
pub spec fn Draft.at(self, x: Int, y: Int) -> Bool {
  0 <= x < @ends.size()
    and 0 <= y < @picks.size()
    and @is_rising == meet(@ends.get(x), @picks.get(y))
}

spec fn meet(a: [Size], b: [Size]) -> Bool {
  any number in a { b.has(number) }
}

// It lists either each pick's shafts or each end's treadles, whichever is less work. The other may
// take as much as the whole grid.
pub fn Draft.of_treadling(
  take threading: Lists,
  tieup: Ties,
  take treadling: Lists,
  is_rising: Bool,
) -> Draft {
  // An end moves if any of the pick's treadles is tied to any of its shafts.
  claim result.ends.size() == old threading.size() and result.picks.size() == old treadling.size()
  claim every x in 0..result.ends.size() {
    every y in 0..result.picks.size() {
      result.at(x, y)
        == (is_rising == any treadle in (old treadling).get(y) {
          any shaft in (old threading).get(x) { is_tied(tieup, treadle, shaft) }
        })
    }
  }

  treadles = lists.inverse(tieup)
  if threading.cost_through(treadles) < treadling.cost_through(tieup) {
    Draft { ends: threading.through(treadles), picks: treadling, is_rising }
  } else {
    Draft { ends: threading, picks: treadling.through(tieup), is_rising }
  }
}

pub fn Draft.factors(take self) -> Factors {
  // They have exactly the cloth's crossings, with no shaft or lift to spare.
  claim result.warp.size() == old @ends.size() and result.weft.size() == old @picks.size()
  claim every x in 0..result.warp.size() {
    every y in 0..result.weft.size() { result.at(x, y) == (old self).at(x, y) }
  }

  claim result.is_grouped_exactly()

  draft = (take self).without_idle_numbers()
  draft.weave_distinct().finish().spread(draft.ends.order, draft.picks.order)
}

// A shaft that never moves or has no ends does nothing, but could make far more lists distinct.
fn Draft.without_idle_numbers(take self) -> Draft {
  claim result.ends.size() == old @ends.size() and result.picks.size() == old @picks.size()
  claim every x in 0..result.ends.size() {
    every y in 0..result.picks.size() { result.at(x, y) == (old self).at(x, y) }
  }

  (threaded, moved) = (@ends.numbers(), @picks.numbers())
  if threaded == moved { return self }

  working = tie_to_themselves(threaded.intersection(moved))
  Draft { ends: @ends.through(working), picks: @picks.through(working), is_rising: @is_rising }
}

fn tie_to_themselves(numbers: Set<Size>) -> Ties {
  claim every a: Size {
    every b: Size { is_tied(result, a, b) == (a == b and numbers.has(a)) }
  }

  var ties: Ties = Map()
  for number in numbers { ties[number] = [number] }
  ties
}

// Weaves one end and one pick for each of their distinct lists.
fn Draft.weave_distinct(self) -> Factorizer {
  claim result.ends() == @ends.distinct.size and result.picks() == @picks.distinct.size
  claim every x in 0..result.ends() {
    every y in 0..result.picks() { result.at(x, y) == @distinct_at(x, y) }
  }

  width = @ends.distinct.size
  columns = @ends.positions()
  var cloth = Factorizer.new(width)
  for y in 0..@picks.distinct.size {
    invariant cloth.ends() == width and cloth.picks() == y
    invariant every done in 0..y {
      every x in 0..width { matrix.is_set(cloth.pick(done), x) == @distinct_at(x, done) }
    }

    var row = moved_columns(@picks.distinct.key_at(y), columns, width)
    prove every x in 0..width {
      matrix.is_set(row, x) == meet(@ends.distinct.key_at(x), @picks.distinct.key_at(y))
    }

    if not @is_rising { invert(edit row) }
    matrix.clear_padding(edit row, width)
    cloth.add_pick(row)
  }

  cloth
}

spec fn Draft.distinct_at(self, x: Int, y: Int) -> Bool {
  0 <= x < @ends.distinct.size
    and 0 <= y < @picks.distinct.size
    and @is_rising == meet(@ends.distinct.key_at(x), @picks.distinct.key_at(y))
}

fn moved_columns(numbers: [Size], columns: Ties, width: Size) -> List<u8> {
  claim result.size == matrix.size_for(width)
  claim every x in 0..width {
    matrix.is_set(result, x) == any number in numbers { is_tied(columns, number, x) }
  }

  var row = List.filled(matrix.size_for(width), u8(0))
  for number in numbers {
    if columns.get(number) is some(moved) { set_columns(edit row, moved) }
  }

  row
}

fn set_columns(edit row: [u8], columns: [Size]) {
  claim every x: Size {
    matrix.is_set(row, x) == (matrix.is_set(old row, x) or columns.has(x))
  }

  for x in columns { row[x / 8] |= matrix.column_bit(x) }
}

fn invert(edit row: [u8]) {
  claim every x in 0..8 * row.size { matrix.is_set(row, x) != matrix.is_set(old row, x) }

  for edit byte in row { byte = ~byte }
}
