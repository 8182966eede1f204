import ./fixtures { patterned }

fn has_its_shape(threads: [Size], candidate: Candidate) -> Bool {
  stretch = threads[candidate.start..candidate.end]
  match candidate.shape {
    :straight => [1, -1].any(
      step => stretch == List.filled_by(stretch.size, i => max(0, stretch[0] + step * i))
    )
    :repeat(period) => stretch == List.filled_by(stretch.size, i => stretch[i % period])
    :reversal => stretch == stretch.reversed()
  }
}

test "a point draw is a reversal and two straights" {
  expect find([0, 1, 2, 3, 4, 3, 2, 1, 0], 8) == [
    Candidate { start: 0, end: 9, shape: :reversal },
    Candidate { start: 0, end: 5, shape: :straight },
    Candidate { start: 4, end: 9, shape: :straight },
  ]
}

test "a plain weave with an edge thread is one repeat, and none of its reversals" {
  threads = List.filled_by(1000, i => Size(if i == 0 { 5 } else { i % 2 }))
  expect find(threads, 3) == [Candidate { start: 1, end: 1000, shape: :repeat(2) }]
}

test "a repeat that's too short to save anything is left out" { expect find([7, 2, 2, 5], 3) == [] }

test "a candidate has its shape, and keeps it when it's cut" (length: u8, seed: u64, cut: u8) {
  threads = patterned(1 + Int(length), 8, seed)
  for candidate in find(threads, 3) {
    expect has_its_shape(threads, candidate)
    if candidate.within(candidate.start + cut % 3, candidate.end - cut / 3 % 3) is some(rest) {
      expect has_its_shape(threads, rest)
    }
  }
}
