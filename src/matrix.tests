import ./samples { grid_of, noise }

fn plain_rows_as_columns(grid: Matrix, rows: [Size]) -> Matrix {
  grid_of(rows.size, grid.width, (x, y) => grid.bit(y, rows[x]))
}

test "a transposition, worked by hand" {
  var grid = Matrix.new(3)
  grid.push([u64(0b110) << 61])
  grid.push([u64(0b011) << 61])
  expect grid.transposed()
    == Matrix { width: 2, height: 3, words: [u64(0b10) << 62, u64(0b11) << 62, u64(0b01) << 62] }
}

test "rows_as_columns matches a plain version" (width: u8, picks: List<u8>, seed: u64) {
  grid = noise(width, 7, seed)
  rows: List<Size> = picks.map(pick => Size(pick % 7))
  expect grid.rows_as_columns(rows) == plain_rows_as_columns(grid, rows)
}

test "transposition at the edges of words and tiles" {
  (width, height) =
    each((0, 5), (5, 0), (1, 1), (63, 65), (64, 64), (1025, 3), (3, 1025), (513, 577))
  grid = noise(width, height, 1)
  expect grid.transposed() == grid_of(height, width, (x, y) => grid.bit(y, x))
}

test is_row {
  [], 0             => true
  [u64(1) << 63], 1 => true
  [u64(1) << 62], 1 => false
  [1], 64           => true
  [1], 65           => false
  [0, 0], 64        => false
}
