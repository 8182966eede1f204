import ./samples { listed, repeat, reversal }

fn check(part: Part, text: Str, threads: [Size]) {
  expect notation([part]) == text
  expect expand([part]) == Threads.of(threads)
  expect length_of([part]) == threads.size
}

test "each kind of part, worked by hand" {
  check(listed([2, 0, 0]), "3 1 1", [2, 0, 0])
  check(:straight(1, 3), "2-4", [1, 2, 3])
  check(:straight(3, 0), "4-1", [3, 2, 1, 0])
  check(repeat([listed([0, 1])], 6), "(1 2)x3", [0, 1, 0, 1, 0, 1])
  check(reversal([:straight(0, 2)], :mirror), "mirror(1-3)", [0, 1, 2, 2, 1, 0])
  check(reversal([:straight(0, 2)], :point), "point(1-3)", [0, 1, 2, 1, 0])
}

test "an incomplete repeat stays incomplete" {
  check(repeat([:straight(0, 2)], 8), "(1-3)x2+2", [0, 1, 2, 0, 1, 2, 0, 1])
}

test "parts nest, and each reaches back only to its own start" {
  inner: Part = repeat([listed([0]), reversal([listed([1, 2])], :point)], 6)
  check(reversal([listed([7]), inner], :mirror), "mirror(8 (1 point(2 3))x1+2)", [
    7, 0, 1, 2, 1, 0, 1, 1, 0, 1, 2, 1, 0, 7,
  ])
}

test "threads of more than a byte" {
  check(repeat([reversal([:straight(255, 256)], :mirror)], 5), "(mirror(256-257))x1+1", [
    255, 256, 256, 255, 255,
  ])
}
