import ./fixtures { each_sequence, patterned }

fn reversals_of(threads: [Size]) -> List<(Int, Int)> {
  var found = List<(Int, Int)>()
  each_reversal(threads, (start, end) => found.push((start, end)))
  found
}

// Tries each start for each middle, the longest stretch first.
fn plain_reversals(threads: [Size]) -> List<(Int, Int)> {
  var found = List<(Int, Int)>()
  for middle in 1..2 * threads.size {
    var start = max(0, middle - threads.size)
    while threads[start..middle - start] != threads[start..middle - start].reversed() { start += 1 }
    found.push((start, middle - start))
  }

  found
}

test "a mirror and a point, worked by hand" {
  expect reversals_of([0, 1, 1, 0, 1]).filter(((start, end)) => end - start > 1) == [(0, 4), (2, 5)]
}

test "every short sequence matches a plain version" {
  for length in 0..=10 {
    each_sequence(length, 2, threads => {
      expect reversals_of(threads) == plain_reversals(threads)
    })
  }
}

test "patterned sequences match a plain version" (length: u8, seed: u64) {
  threads = patterned(length, 3, seed)
  expect reversals_of(threads) == plain_reversals(threads)
}
