import ./fixtures { drawn, factorize, grid_of, noise, rebuild, table_of }

// Checks the spec's rules one crossing at a time.
fn check_rules(design: Matrix) {
  found = factorize(design)
  crossings = table_of(found)
  expect rebuild(found) == design

  ends = List.filled_by(design.width, x => List.filled_by(design.height(), y => design.bit(x, y)))
  picks = List.filled_by(design.height(), y => List.filled_by(design.width, x => design.bit(x, y)))
  check_groups(ends, found.warp.list(), crossings.height())
  check_groups(picks, found.weft.list(), crossings.width)
  for x, shaft in found.warp.list() {
    for y, lift in found.weft.list() { expect crossings.bit(lift, shaft) == design.bit(x, y) }
  }
}

fn check_groups(threads: [List<Bool>], groups: [Size], group_count: Size) {
  expect groups.size == threads.size
  expect Set.of(groups).size == group_count
  for a in 0..threads.size {
    // They're numbered as they first appear.
    expect groups[a] <= (groups[..a].max() else -1) + 1
    for b in 0..a {
      expect (groups[a] == groups[b]) == (threads[a] == threads[b])
    }
  }
}

test "a point twill, worked by hand" {
  found = factorize(drawn(["##..#", ".##.#", "##..#", "..##."]))
  expect table_of(found) == drawn(["#..", "##.", ".##", "..#"])
  expect found == Factors {
    lifts: drawn(["##..#", ".##.#", "..##."]),
    first_ends: Threads.of([0, 1, 2, 3]),
    warp: Threads.of([0, 1, 2, 3, 1]),
    weft: Threads.of([0, 1, 0, 2]),
  }
}

test "the rules hold for every design of up to 3 by 3" {
  for width in 1..=3 {
    for height in 1..=3 {
      for bits in 0..1 << (width * height) {
        check_rules(grid_of(width, height, (x, y) => ((bits >> (y * width + x)) & 1) == 1))
      }
    }
  }
}

test "the rules hold for designs with many identical threads" (width: u8, height: u8, seed: u64) {
  small = noise(6, 5, seed)
  check_rules(grid_of(1 + width % 140, 1 + height % 70, (x, y) => small.bit(x * x % 6, y * y % 5)))
}

test "one wrong crossing in a plain weave gets a shaft and a lift of its own" {
  (flaw_x, flaw_y) = each((0, 0), (63, 5), (64, 64), (511, 1), (512, 68), (599, 69))
  design = grid_of(600, 70, (x, y) => ((x + y) % 2 == 0) != (x == flaw_x and y == flaw_y))
  found = factorize(design)
  expect found.first_ends.size() == 3 and found.lifts.height() == 3
  expect rebuild(found) == design
}

test "a design that's spread has the factors of the larger grid" (seed: u64) {
  small = noise(4, 3, seed)
  ends: List<Size> = [0, 0, 1, 2, 1, 3, 0, 3, 2]
  picks: List<Size> = [0, 1, 0, 2, 2, 1]
  spread = factorize(small).spread(ends, picks)
  whole = factorize(grid_of(ends.size, picks.size, (x, y) => small.bit(ends[x], picks[y])))
  expect spread.warp == whole.warp and spread.weft == whole.weft
  expect table_of(spread) == table_of(whole)
}
