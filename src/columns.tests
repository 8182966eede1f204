import random
import ./fixtures { grid_of, matrix_of, noise }

fn check(source: Matrix, order: [Size]) {
  columns = Columns.new(source, Threads.of(order))
  plain = grid_of(source.height(), order.size, (x, y) => source.bit(order[y], x))
  expect matrix_of(columns) == plain

  size = matrix.size_for(plain.width)
  var out = List.filled(size * (order.size - 1), u8(0)), band = Band.new()
  columns.copy_rows(1, edit out, edit band)
  for y in 1..order.size { expect out.chunk(y - 1, size) == plain.row(y) }
}

test "a few columns in any order match a plain version" (height: u16, picks: List<u8>, seed: u64) {
  check(noise(7, 1 + height % 300, seed), [Size(3)] + picks.map(pick => Size(pick % 7)))
}

test "columns of several bands match a plain version" {
  (count, jumps_per_1000) = each((1100, 0), (1100, 20), (2000, 1000), (2200, 20))
  var rng = random.new(1)
  order = List.filled_by(count, y => {
    Size(if rng.below(1000) < jumps_per_1000 { rng.below(1100) } else { y * 1100 / count })
  })

  check(noise(1100, 11, 1), order)
}

test "only a column that's needed after a later band is kept" {
  columns = Columns.new(noise(1100, 8, 1), Threads.of([0, 7, 0, 600, 7, 601, 1099]))
  expect columns.kept.size == 1 + short_row_size and columns.starts[7] == 0
  expect List.filled_by(7, y => columns.end_of_band(y) else 0) == [3, 3, 3, 6, 6, 6, 7]
}
