// Why splitting by one block after another leaves just the identical ends together.
part of shafts

// Whether each end names the first of its group.
spec fn are_firsts(firsts: [Size]) -> Bool {
  every x, first in firsts { first <= x and firsts[first] == first }
}

// Whether two columns agree in the blocks from `start` up to `end`.
spec fn agree(rows: Matrix, a: Int, b: Int, start: Int, end: Int) -> Bool {
  every y in start * block_height..end * block_height { rows.at(a, y) == rows.at(b, y) }
}

// Whether two ends are together exactly when they agree in those blocks.
spec fn is_grouping(firsts: [Size], rows: Matrix, start: Int, end: Int) -> Bool {
  firsts.size == rows.width and are_firsts(firsts) and every a in 0..firsts.size {
    every b in 0..firsts.size { (firsts[a] == firsts[b]) == agree(rows, a, b, start, end) }
  }
}

spec fn key_of(keys: [u8], size: Int, x: Int) -> [u8] {
  if 0 <= x * size <= x * size + size <= keys.size { keys[x * size..x * size + size] } else { [] }
}

spec fn have_one_key(keys: [u8], size: Int, a: Int, b: Int) -> Bool {
  key_of(keys, size, a) == key_of(keys, size, b)
}

spec fn is_key_of(distinct: Matrix, number: Size, keys: [u8], size: Int, x: Int) -> Bool {
  number < distinct.height() and distinct.row(number) == key_of(keys, size, x)
}

// Whether two ends are together exactly when they were before, and have the same key.
spec fn is_split(firsts: [Size], before: [Size], keys: [u8], size: Int) -> Bool {
  firsts.size == before.size and are_firsts(firsts) and every a in 0..firsts.size {
    every b in 0..firsts.size {
      (firsts[a] == firsts[b]) == (before[a] == before[b] and have_one_key(keys, size, a, b))
    }
  }
}

// Whether two ends have the same key exactly when they agree in these blocks.
spec fn are_keys(keys: [u8], size: Int, rows: Matrix, start: Int, end: Int) -> Bool {
  every a in 0..rows.width {
    every b in 0..rows.width {
      have_one_key(keys, size, a, b) == agree(rows, a, b, start, end)
    }
  }
}

proof fn firsts_are_keys(keys: [u8], firsts: [Size], rows: Matrix, start: Int, end: Int) {
  require is_grouping(firsts, rows, start, end)
  require every x, first in firsts { has_le64(keys, 8 * x, u64(first)) }

  claim are_keys(keys, 8, rows, start, end)
}

proof fn columns_are_keys(keys: [u8], rows: Matrix, area: Area, block: Int) {
  size = matrix.size_for(area.bottom - area.top)

  require area.left == 0,
    area.top == block * block_height,
    area.bottom == min(area.top + block_height, rows.height())
  require every x in 0..rows.width { transposition.has_column(keys, rows, area, x, size) }

  claim are_keys(keys, size, rows, block, block + 1)

  prove every a in 0..rows.width {
    every b in 0..rows.width {
      have_one_key(keys, size, a, b) == agree(rows, a, b, block, block + 1)
    }
  } by {
    column_is_key(keys, rows, area, a)
    column_is_key(keys, rows, area, b)
    if agree(rows, a, b, block, block + 1) {
      matrix.same_bits(key_of(keys, size, a), key_of(keys, size, b))
    }
  }
}

proof fn column_is_key(keys: [u8], rows: Matrix, area: Area, x: Int) {
  size = matrix.size_for(area.bottom - area.top)
  key = key_of(keys, size, x)

  require area.left == 0, transposition.has_column(keys, rows, area, x, size)

  claim key.size == size
  claim every y in 0..8 * size {
    matrix.is_set(key, y) == (area.top + y < area.bottom and rows.at(x, area.top + y))
  }
}
