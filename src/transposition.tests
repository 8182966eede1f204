import ./fixtures { drawn, grid_of, noise }

fn transposed(source: Matrix) -> Matrix {
  (width, height) = (source.height(), source.width)
  size = matrix.size_for(width)
  var bytes = List.filled(height * size, u8(0)), result = Matrix.new(width)
  transpose(source, Area { left: 0, right: height, top: 0, bottom: width }, edit bytes)
  for y in 0..height { result.push(bytes.chunk(y, size)) }
  result
}

test "a transposition, worked by hand" {
  expect transposed(drawn(["##.", ".##"])) == drawn(["#.", "##", ".#"])
}

test "transposition at the edges of words and tiles" {
  (width, height) =
    each((0, 5), (5, 0), (1, 1), (63, 65), (64, 64), (1025, 3), (3, 1025), (513, 577))
  grid = noise(width, height, 1)
  expect transposed(grid) == grid_of(height, width, (x, y) => grid.bit(y, x))
}

test "any area matches a plain version" (left: u8, width: u8, top: u8, height: u8, seed: u64) {
  (x0, y0) = (8 * (left % 4), top % 16)
  area = Area { left: x0, right: Int(x0) + width, top: y0, bottom: Int(y0) + height % 80 }
  grid = noise(area.right + 9, area.bottom + 3, seed)
  plain = grid_of(height % 80, width, (x, y) => grid.bit(x0 + y, y0 + x))
  size = matrix.size_for(plain.width)
  var out = List.filled(size * width, u8(255))
  transpose(grid, area, edit out)
  for y in 0..Int(width) { expect out.chunk(y, size) == plain.row(y) }
}
