// Finds the factors of the cloth that a loom weaves, without weaving all of it.
import ./factors { Factorizer, Factors }
import ./lists { Lists, Ties }
import ./matrix

// An end moves at a pick if their lists have a number in common. That's a shaft, or else a treadle.
pub data Draft { ends: Lists, picks: Lists, is_rising: Bool }

// It lists either each pick's shafts or each end's treadles, whichever is less work. The other may
// take as much as the whole grid.
pub fn Draft.of_treadling(
  take threading: Lists,
  tieup: Ties,
  take treadling: Lists,
  is_rising: Bool,
) -> Draft {
  treadles = lists.inverse(tieup)
  if threading.cost_through(treadles) < treadling.cost_through(tieup) {
    Draft { ends: threading.through(treadles), picks: treadling, is_rising }
  } else {
    Draft { ends: threading, picks: treadling.through(tieup), is_rising }
  }
}

pub fn Draft.factors(take self) -> Factors {
  draft = (take self).without_idle_numbers()
  draft.weave_sample().finish().spread(draft.ends.order, draft.picks.order)
}

// A shaft that never moves or has no ends does nothing, but could make the sample far larger.
fn Draft.without_idle_numbers(take self) -> Draft {
  (threaded, moved) = (@ends.numbers(), @picks.numbers())
  if threaded == moved { return self }

  var working: Ties = Map()
  for number in threaded.intersection(moved) { working[number] = [number] }
  Draft { ends: @ends.through(working), picks: @picks.through(working), is_rising: @is_rising }
}

// Weaves one end and one pick for each of their distinct lists.
fn Draft.weave_sample(self) -> Factorizer {
  width = @ends.distinct.size
  var numbers: Ties = Map(), sample = Factorizer.new(width)
  for x in 0..width { numbers[x] = @ends.distinct.key_at(x) }

  columns = lists.inverse(numbers)
  for y in 0..@picks.distinct.size {
    var row = moved_columns(@picks.distinct.key_at(y), columns, width)
    if not @is_rising { invert(edit row) }
    matrix.clear_padding(edit row, width)
    sample.add_pick(row)
  }

  sample
}

fn moved_columns(numbers: [Size], columns: Ties, width: Size) -> List<u8> {
  var row = List.filled(matrix.size_for(width), u8(0))
  for number in numbers {
    if columns.get(number) is some(moved) { set_columns(edit row, moved) }
  }

  row
}

fn set_columns(edit row: [u8], columns: [Size]) {
  for x in columns { row[x / 8] |= matrix.column_bit(x) }
}

fn invert(edit row: [u8]) {
  for edit byte in row { byte = ~byte }
}
