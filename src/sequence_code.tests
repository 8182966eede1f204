import ./fixtures { listed, repeat, reversal }

fn encoded(parts: [Part], group_count: Size) -> List<u8> {
  var out = Writer.new()
  write(edit out, parts, group_count)
  out.finish()
}

fn decoded(bytes: [u8], length: Size, group_count: Size) -> List<Part> {
  var input = Reader.new(bytes)
  read_sequence(edit input, length, group_count)
}

// It stands for 3 + 2 * 10 threads, in 5 groups.
fn every_kind() -> List<Part> {
  [listed([4, 0, 2]), reversal([repeat([reversal([:straight(3, 1)], :point)], 10)], :mirror)]
}

test "the code, worked by hand" {
  // One part, a repeat, of 6 threads. Its body is one part, a straight, from 0 to 3.
  expect encoded([repeat([:straight(0, 3)], 6)], 4) == [0b1_10_00110, 0b1_01_00_11_0]
}

test "reading undoes writing" {
  expect decoded(encoded(every_kind(), 5), 23, 5) == every_kind()
}

test "counts and threads of every width come back" {
  for width in 1..=56 {
    largest: Size = (1 << width) - 1
    parts: List<Part> = [listed([largest]), repeat([listed([0])], largest)]
    expect decoded(encoded(parts, largest + 1), largest + 1, largest + 1) == parts
  }
}

test "parts that are too long, too short or cut off are refused" {
  bytes = encoded(every_kind(), 5)
  expect decoded(bytes, each(0, 3, 22, 24), 5) fails Malformed {}
  for size in 0..bytes.size { expect decoded(bytes[..size], 23, 5) fails Malformed {} }
}

test "a group that doesn't exist is refused" {
  expect decoded(encoded([listed([3])], 4), 1, 3) fails Malformed {}
  expect decoded(encoded([:straight(0, 3)], 4), 4, 3) fails Malformed {}
}

test "a repeat that's shorter than its body is refused" {
  // `write` can't be given one. These are repeats of 3 threads, whose bodies are 1-3 and 1-4.
  expect decoded([0b1_10_011_1_0, 0b1_00_10_000], 3, 4) == [repeat([:straight(0, 2)], 3)]
  expect decoded([0b1_10_011_1_0, 0b1_00_11_000], 3, 4) fails Malformed {}
}

test "a count that's too large for a Size is refused" {
  var out = Writer.new()
  for _ in 0..each(56, 57, 64) { out.put(0, 1) }
  for _ in 0..129 { out.put(1, 1) }
  expect decoded(out.finish(), 1, 1) fails Malformed {}
}

test "lists may be nested 200 deep, and no deeper" {
  var parts: List<Part> = [listed([0])]
  for _ in 1..200 { parts = [reversal(parts, :point)] }
  expect decoded(encoded(parts, 1), 1, 1) == parts

  var out = Writer.new()
  out.put(0b1_11_1, 4)  // One part, a reversal, which is a point.
  write(edit out, parts, 1)
  expect decoded(out.finish(), 1, 1) fails Malformed {}
}

test "endless nesting is refused" {
  // Each four bits are a list whose one part is a point.
  expect decoded(List.filled(100_000, u8(0xff)), 1, 1) fails Malformed {}
}

test "whatever is accepted expands to its length, in groups that exist" (bytes: List<u8>) {
  for length in 1..40 {
    parts = decoded(bytes, length, 3) catch _ { continue }
    threads = sequence.expand(parts).list()
    expect threads.size == length and threads.all(thread => thread < 3)
  }
}

// Returns the bits that the reader takes for a part, without the one for its list's count.
fn measured_bits(part: Part) -> Int {
  bytes = encoded([part], 5)
  var input = Reader.new(bytes)
  _ = read_sequence(edit input, sequence.length_of([part]), 5)
  input.position - 1
}

test "the sizes that the packer goes by are the real ones" (n: u8) {
  length: Size = 1 + Int(n)
  body: Part = listed(List.filled(length, Size(4)))
  expect measured_bits(body) == listed_bits(length, 3)
  expect measured_bits(:straight(0, 4)) == straight_bits(3)
  expect measured_bits(repeat([body], 3 * length)) == repeat_bits(length, 3 * length, 3)
  expect measured_bits(reversal([body], :point)) == reversal_bits(length, 3)
}
