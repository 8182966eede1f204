import random
import ./bit_stream { Reader, Writer }
import ./fixtures { each_sequence, patterned, striped }
import ./plain_packer

// These number the groups from 1, as the notation does.
fn up(first: Size, last: Size) -> List<Size> { List.filled_by(last - first + 1, i => first + i) }
fn down(first: Size, last: Size) -> List<Size> { up(last, first).reversed() }

fn packed(threads: [Size]) -> Text {
  sequence.notation(pack(Threads.of(threads.map(thread => Size(thread - 1))), threads.max() else 0))
}

fn packed_size(threads: [Size], group_count: Size) -> Size {
  var out = Writer.new()
  sequence_code.write(edit out, pack(Threads.of(threads), group_count), group_count)
  out.finish().size
}

test "a straight draw, with and without an incomplete repeat" {
  expect packed(up(1, 8).repeat(50)) == "(1-8)x50"
  expect packed(up(1, 8).repeat(50) + up(1, 3)) == "(1-8)x50+3"
  expect packed(up(1, 4).repeat(2) + up(1, 2)) == "(1-4)x2+2"
}

test "a large repeat that doesn't fit twice" {
  expect packed(up(1, 500) + up(1, 300)) == "(1-500)x1+300"
}

test "reversals inside a repeat" {
  expect packed((up(1, 8) + down(8, 1)).repeat(20)) == "(mirror(1-8))x20"
  expect packed((up(1, 8) + down(7, 2)).repeat(20)) == "(1 point(2-8))x20"
}

test "repeats inside repeats" {
  stripes = up(1, 4).repeat(10) + up(5, 8).repeat(6)
  check = stripes.repeat(3) + up(9, 12).repeat(5)
  expect packed(check.repeat(7)) == "(((1-4)x10 (5-8)x6)x3 (9-12)x5)x7"
}

test "a mirrored border is stored once, though the ground between is longer" {
  border = up(3, 10).repeat(5)
  expect packed(border + up(1, 2).repeat(500) + up(1, 1) + border.reversed())
    == "point((3-10)x5 (1-2)x250+1)"
}

test "a flaw breaks a repeat only where it is" {
  expect packed(up(1, 8).repeat(30) + up(9, 9) + up(3, 8) + up(1, 8).repeat(5) + up(1, 2))
    == "(1-8)x30 9 (3-8 1 2)x6"
}

test "threads with no pattern are listed" {
  expect packed([1, 3, 2, 2, 4, 1]) == "1 3 2 2 4 1"
  expect pack(Threads.new(), 0) == []
}

test "random threads take hardly more than their own bits" {
  width = each(1, 2, 5)
  var rng = random.new(1)
  threads = List.filled_by(8000, _ => Size(rng.below(1 << width)))
  expect packed_size(threads, 1 << width) <= 1010 * width
}

// With wide threads even the shortest candidates are worthwhile, so they overlap the most.
test "every short sequence comes back" {
  for length in 1..=10 {
    each_sequence(length, 2, threads => {
      expect sequence.expand(pack_stretch(Threads.of(threads), 40)).list() == threads
    })
  }
}

test "patterned sequences come back through their code" (length: u16, groups: u8, seed: u64) {
  group_count: Size = 2 + groups % 12
  threads = patterned(1 + length % 2000, group_count, seed)
  var out = Writer.new()
  sequence_code.write(edit out, pack(Threads.of(threads), group_count), group_count)
  code = out.finish()
  var input = Reader.new(code)
  expect sequence.expand(sequence_code.read_sequence(edit input, threads.size, group_count))
    == Threads.of(threads)
}

test "the parts are the plain packer's" (length: u16, motif: u8, seed: u64, is_striped: Bool) {
  (size, group_count) = (1 + length % 3000, [2, 5, 64, 300][Int(seed % 4)])
  threads = if is_striped {
    striped(size, group_count, 1 + Int(motif), seed)
  } else {
    patterned(size, group_count, seed)
  }

  width = sequence_code.thread_bits(group_count)
  expect pack(Threads.of(threads), group_count) == plain_packer.pack_stretch(threads, width)
}

test "a long sequence's parts are the plain packer's" {
  threads = striped(70_000, 64, 120, 1)
  expect pack(Threads.of(threads), 64) == plain_packer.pack_stretch(threads, 6)
}
