test "threads come back, whatever their sizes" (numbers: List<(u32, u8)>) {
  threads: List<Size> = numbers.map(((high, shift)) => Size((Int(high) << 24) >> (shift % 57)))
  var pushed = Threads.new()
  for thread in threads { pushed.push(thread) }

  expect pushed.list() == threads
  expect pushed == Threads.of(threads)

  var joined = pushed.part(0, threads.size / 2)
  expect joined == Threads.of(threads[..threads.size / 2])
  joined.append(pushed.part(threads.size / 2, threads.size))
  expect joined == pushed
}

test "there are only as many planes as the highest thread needs" {
  expect Threads.of([]).planes == [[]]
  expect Threads.of([3, 255]).planes == [[3, 255]]
  expect Threads.of([3, 256]).planes == [[3, 0], [0, 1]]
  expect Threads.of([1 << 56]).list() == [1 << 56]
}
