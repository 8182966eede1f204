// Grids for the other tests.
import random
import ./factors { Factorizer, Factors }
import ./matrix { Matrix }

// Builds a matrix one bit at a time.
pub fn grid_of(width: Size, height: Size, is_set: fn(Size, Size) -> Bool) -> Matrix {
  var grid = Matrix.new(width)
  for y in 0..height {
    var row = List.filled((width + 63) / 64, u64(0))
    for x in 0..width {
      if is_set(x, y) { row[x / 64] |= u64(1) << (63 - x % 64) }
    }

    grid.push(row)
  }

  grid
}

pub fn noise(width: Size, height: Size, seed: u64) -> Matrix {
  var rng = random.new(seed)
  grid_of(width, height, (_, _) => rng.below(2) == 1)
}

// Each line is a pick, with # where the end is on top.
pub fn drawn(lines: [Str]) -> Matrix {
  grid_of(lines[0].size, lines.size, (x, y) => lines[y][x] == '#')
}

pub fn factorize(design: Matrix) -> Factors {
  var factorizer = Factorizer.new(design.width)
  for y in 0..design.height { factorizer.add_pick(design.row(y)) }
  factorizer.finish()
}

pub fn rebuild(factors: Factors) -> Matrix {
  var design = Matrix.new(factors.warp.size)
  factors.each_pick(row => design.push(row))
  design
}
