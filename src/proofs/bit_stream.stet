// How the bits of words and of bytes line up.
part of bit_stream

// Whether it has an earlier writer's bits, and then the lowest `width` of a word's.
spec fn Writer.adds(self, before: Writer, word: u64, width: Int) -> Bool {
  @size() == before.size() + width and every i in 0..@size() {
    @bit(i) == if i < before.size() { before.bit(i) } else { Int(has_bit(word, @size() - 1 - i)) }
  }
}

proof fn adds_number(out: Writer, before: Writer, number: Size, width: Int, data: [u8]) {
  require 0 <= width <= max_width,
    number < 1 << width,
    out.adds(before, u64(number), width),
    out.begins(data)

  claim before.begins(data) and spells(data, before.size(), number, width)
}

// Bytes that are taken from the top of a word's lowest `count` bits have those bits, in order.
proof fn adds_bytes(bytes: [u8], before: [u8], word: u64, count: Int) {
  require 0 < count < 64,
    before.size <= bytes.size <= before.size + 4,
    bytes[..before.size] == before
  require every k in 0..bytes.size - before.size {
    bytes[before.size + k] == u8.wrap((word <<% (64 - count)) >> (56 - 8 * k))
  }

  claim every i in 0..8 * before.size { bit_at(bytes, i) == bit_at(before, i) }
  claim every i in 8 * before.size..8 * bytes.size {
    bit_at(bytes, i) == Int(has_bit(word, 8 * before.size + count - 1 - i))
  } by {
    bit_of_byte(bytes[i / 8], word, count, i / 8 - before.size, i % 8)
  }
}

proof fn bit_of_byte(byte: u8, word: u64, count: Int, k: Int, i: Int) {
  require 0 < count < 64,
    0 <= k < 4,
    0 <= i < 8,
    byte == u8.wrap((word <<% (64 - count)) >> (56 - 8 * k))

  claim Int(byte >> (7 - i)) % 2 == Int(has_bit(word, count - 1 - 8 * k - i))
}

proof fn reads_number(data: [u8], at: Int, number: Int, width: Int) {
  require spells(data, at, number, width)

  claim (bits.peek_at(data, at) >> 1) >> (63 - width) == number

  word = bits.peek_at(data, at)
  prove every k in 0..64 {
    has_bit((word >> 1) >> (63 - width), k) == has_bit(u64(number), k)
  }
}

proof fn reads_zeros(data: [u8], at: Int, count: Int) {
  require count < max_width, spells(data, at, 0, count), bit_at(data, at + count) == 1

  claim bits.peek_at(data, at).leading_zeros() == count

  word = bits.peek_at(data, at)

  counts_zeros(word, count)
}

proof fn counts_zeros(word: u64, count: Int) {
  require 0 <= count < 64, every i in 0..64 { i > count or has_bit(word, 63 - i) == (i == count) }

  claim word.leading_zeros() == count
}

// Two numbers can be written as one.
pub proof fn spells_both(
  data: [u8],
  at: Int,
  high: u64,
  high_width: Int,
  low: u64,
  low_width: Int,
) {
  require 0 <= high_width <= max_width,
    0 <= low_width <= max_width,
    high < 1 << high_width,
    low < 1 << low_width
  require spells(data, at, Int((high <<% low_width) | low), high_width + low_width)

  claim spells(data, at, Int(high), high_width)
    and spells(data, at + high_width, Int(low), low_width)

  prove every k in 0..64 {
    has_bit((high <<% low_width) | low, k)
      == if k < low_width { has_bit(low, k) } else { has_bit(high, k - low_width) }
  }
}
