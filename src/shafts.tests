import random
import ./fixtures { drawn, grid_of, noise }

fn plain_first_alike(rows: Matrix) -> List<Size> {
  columns = List.filled_by(rows.width, x => List.filled_by(rows.height(), y => rows.bit(x, y)))
  columns.map(column => Size(columns.find(column) else panic("it's one of them")))
}

test "a grouping, worked by hand" {
  expect first_alike(drawn(["##..#", ".##.#", "..##."])) == [0, 1, 2, 3, 1]
}

test "ends that only differ in a few rows match a plain version" (
  blocks: u8,
  flaws: u8,
  seed: u64,
) {
  var rng = random.new(seed)
  height = 1 + rng.below(block_height) + block_height * Int(blocks % 6)

  // Each flaw turns over a random set of ends in one row.
  flaw_rows = List.filled_by(flaws % 6, _ => rng.below(height))
  turned = noise(13, flaw_rows.size, seed)
  rows = grid_of(13, height, (x, y) => {
    ((x + y) % 2 == 0) != (flaw_rows.find(y) is some(flaw) and turned.bit(x, flaw))
  })

  expect first_alike(rows) == plain_first_alike(rows)
}

test "one crossing at the edge of any block sets an end apart" {
  flaw_y = each(0, 511, 512, 1023, 1024, 2047, 2048, 2559, 2560)
  expect first_alike(grid_of(3, 2561, (x, y) => x == 1 and y == flaw_y)) == [0, 1, 0]
}

test "ends that are all different early stay apart" {
  rows = grid_of(4, 4100, (x, y) => x == y)
  expect first_alike(rows) == [0, 1, 2, 3]
}
