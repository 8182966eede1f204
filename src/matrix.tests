import ./fixtures { grid_of, noise }

test "the first column is the first byte's highest bit" {
  expect grid_of(10, 1, (x, _) => x == 0 or x == 9).row(0) == [0x80, 0x40]
}

// Most of the other tests rely on this comparison.
test "matrices differ if any crossing or either side does" {
  blank = grid_of(9, 2, (_, _) => false)
  (flaw_x, flaw_y) = (each(0..9), each(0..2))
  expect blank != grid_of(9, 2, (x, y) => x == flaw_x and y == flaw_y)
  expect blank != grid_of(10, 2, (_, _) => false) and blank != grid_of(9, 3, (_, _) => false)
}

test "with_rows matches a plain version" (width: u8, picks: List<u8>, seed: u64) {
  grid = noise(width, 7, seed)
  rows: List<Size> = picks.map(pick => Size(pick % 7))
  expect grid.with_rows(rows) == grid_of(width, rows.size, (x, y) => grid.bit(x, rows[y]))
}

test "a row comes back from its bytes, whatever their padding" (seed: u64) {
  for width in 1..=130 {
    grid = noise(width, 1, seed)
    var row = copy grid.row(0)
    if width % 8 > 0 { row[width / 8] |= u8(0xff) >> (width % 8) }

    clear_padding(edit row, width)
    expect row == grid.row(0)
  }
}

test "rows keep their bytes when they fill several blocks" {
  size = each(block_size / 2, block_size + 1)
  var grid = Matrix.new(8 * size)
  for y in 0..3 { grid.push(List.filled(size, u8(y))) }
  for y in 0..3 { expect grid.row(y) == List.filled(size, u8(y)) }
}

test is_row {
  [], 0     => true
  [0x80], 1 => true
  [0x40], 1 => false
  [1], 8    => true
  [1], 9    => false
  [0, 0], 8 => false
}
