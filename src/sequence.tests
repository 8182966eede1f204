import random
import ./fixtures { listed, nested_parts, repeat, reversal }

fn check(part: Part, text: Str, threads: [Size]) {
  expect notation([part]) == text
  expect expand([part]) == Threads.of(threads)
  expect length_of([part]) == threads.size
}

test "each kind of part, worked by hand" {
  check(listed([2, 0, 0]), "3 1 1", [2, 0, 0])
  check(:straight(1, 3), "2-4", [1, 2, 3])
  check(:straight(3, 0), "4-1", [3, 2, 1, 0])
  check(repeat([listed([0, 1])], 6), "(1 2)x3", [0, 1, 0, 1, 0, 1])
  check(reversal([:straight(0, 2)], :mirror), "mirror(1-3)", [0, 1, 2, 2, 1, 0])
  check(reversal([:straight(0, 2)], :point), "point(1-3)", [0, 1, 2, 1, 0])
}

test "an incomplete repeat stays incomplete" {
  check(repeat([:straight(0, 2)], 8), "(1-3)x2+2", [0, 1, 2, 0, 1, 2, 0, 1])
}

test "parts nest, and each reaches back only to its own start" {
  inner: Part = repeat([listed([0]), reversal([listed([1, 2])], :point)], 6)
  check(reversal([listed([7]), inner], :mirror), "mirror(8 (1 point(2 3))x1+2)", [
    7, 0, 1, 2, 1, 0, 1, 1, 0, 1, 2, 1, 0, 7,
  ])
}

test "threads of more than a byte" {
  check(repeat([reversal([:straight(255, 256)], :mirror)], 5), "(mirror(256-257))x1+1", [
    255, 256, 256, 255, 255,
  ])
}

test "any stretch of threads is that of the whole sequence" (seed: u64) {
  var rng = random.new(seed)
  parts = nested_parts(3, 300, edit rng)
  whole = expand(parts).list()
  for start in 0..=whole.size {
    end = start + rng.below(whole.size - start + 1)
    expect threads_between(parts, start, end) == whole[start..end]
  }
}

test "a stretch may start and stop anywhere around a turn or an incomplete repeat" {
  inner = repeat([listed([0]), reversal([:straight(3, 1)], each(Turn.all))], 17)
  parts: List<Part> = [listed([9]), reversal([listed([7]), inner], each(Turn.all)), listed([8])]
  whole = expand(parts).list()
  for end in 0..=whole.size {
    for start in 0..=end {
      expect threads_between(parts, start, end) == whole[start..end]
    }
  }
}

test "a stretch is found among more threads than memory can hold" {
  var part = repeat([:straight(0, 2)], 1 << 20)
  for _ in 0..30 { part = reversal([part], :mirror) }
  parts = [repeat([part], 1 << 56)]
  expect threads_between(parts, (1 << 55) - 3, (1 << 55) + 2) == [2, 1, 0, 0, 1]
  expect threads_between(parts, (1 << 56) - 4, 1 << 56) == [0, 2, 1, 0]
}
