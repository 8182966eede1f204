import ./fixtures { each_sequence, patterned }

fn plain_period(threads: [Size]) -> Size {
  for period in 1..threads.size {
    if threads[period..] == threads[..threads.size - period] { return period }
  }

  threads.size
}

fn plain_runs(threads: [Size]) -> List<Run> {
  var runs = List<Run>()
  for start in 0..threads.size {
    for period in 1..=(threads.size - start) / 2 {
      if start > 0 and threads[start - 1] == threads[start - 1 + period] { continue }
      var end = start + period
      while end < threads.size and threads[end] == threads[end - period] { end += 1 }
      if end - start >= 2 * period and plain_period(threads[start..end]) == period {
        runs.push(Run { start, end, period })
      }
    }
  }

  runs
}

fn check(threads: [Size]) {
  expect shortest_period(threads) == plain_period(threads)
  expect find_runs(threads).sorted_by(run => (run.start, run.period)) == plain_runs(threads)
}

test "a run keeps its incomplete repeat" {
  expect find_runs([9, 0, 1, 2, 0, 1, 2, 0, 8]) == [Run { start: 1, end: 8, period: 3 }]
  expect shortest_period([0, 1, 2, 3, 0, 1]) == 4
}

test "every short sequence matches the plain versions" {
  for length in 0..=11 { each_sequence(length, 2, check) }
  each_sequence(7, 3, check)
}

test "patterned sequences match the plain versions" (length: u8, groups: u8, seed: u64) {
  check(patterned(length, 2 + groups % 3, seed))
}
