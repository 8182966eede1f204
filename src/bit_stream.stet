// Writes and reads numbers of a few bits, highest first.
//
// cursor/bits does the same, but its writer has no claims, so nothing could be proved to read back.
must only panic explicitly

part proofs/bit_stream

import cursor/bits { bit_at }

// The most bits that a Size needs.
pub const max_width = 57

pub type CutShort {}

// Whether the `width` bits from bit `at` on are this number.
pub spec fn spells(data: [u8], at: Int, number: Int, width: Int) -> Bool {
  0 <= width <= max_width
    and 0 <= number < 1 << width
    and 0 <= at <= 8 * data.size - width
    and every i in at..at + width {
      bit_at(data, i) == Int(has_bit(u64(number), at + width - 1 - i))
    }
}

// The last `pending` bits are still the lowest of `word`.
pub type Writer { bytes: List<u8>, word: u64 = 0, pending: Int = 0 } where 0 <= pending < 32

// How many bits it has.
pub spec fn Writer.size(self) -> Int { 8 * @bytes.size + @pending }

spec fn Writer.bit(self, i: Int) -> Int {
  if i < 8 * @bytes.size { bit_at(@bytes, i) } else { Int(has_bit(@word, @size() - 1 - i)) }
}

// Whether `data` begins with all that has been written. A claim about every such `data` stays true
// whatever is written later.
pub spec fn Writer.begins(self, data: [u8]) -> Bool {
  opaque

  @size() <= 8 * data.size and every i in 0..@size() { bit_at(data, i) == @bit(i) }
}

pub fn Writer.new() -> Writer {
  claim result.size() == 0

  Writer { bytes: [] }
}

// Writes the lowest bits of a number.
pub inline fn Writer.put(edit self, number: Int, width: Int) {
  require 0 <= width <= max_width

  claim @size() == old @size() + width
  claim every data: List<u8> {
    if @begins(data) and 0 <= number < 1 << width {
      (old self).begins(data) and spells(data, old @size(), number, width)
    }
  } by {
    adds_number(self, old self, number, width, data)
  }

  word = u64.wrap(number) & ((u64(1) << width) - 1)
  if width > 32 { @put_lowest(word >> 32, width - 32) }
  @put_lowest(word & 0xffff_ffff, min(width, 32))
}

inline fn Writer.put_lowest(edit self, word: u64, width: Int) {
  require 0 <= width <= 32
  proved require word < 1 << width

  claim @adds(old self, word, width)

  count = @pending + width
  @word = (@word <<% width) | word
  prove every k in 0..64 {
    has_bit(@word, k) == if k < width { has_bit(word, k) } else { has_bit(old @word, k - width) }
  }

  if count >= 32 { put_word(edit @bytes, @word, count) }
  @pending = count % 32
}

// Adds the highest 32 of a word's lowest `count` bits.
inline fn put_word(edit bytes: List<u8>, word: u64, count: Int) {
  require 32 <= count < 64

  claim bytes.size == old bytes.size + 4
  claim every i in 0..8 * bytes.size {
    bit_at(bytes, i)
      == if i < 8 * old bytes.size {
        bit_at(old bytes, i)
      } else {
        Int(has_bit(word, 8 * old bytes.size + count - 1 - i))
      }
  }

  bytes.put_be32(u32.wrap(word >> (count - 32)))
  prove every k in 0..4 {
    bytes[old bytes.size + k] == u8.wrap((word <<% (64 - count)) >> (56 - 8 * k))
  }

  proof adds_bytes(bytes, old bytes, word, count)
}

// Fills the last byte with zeros.
pub fn Writer.finish(take self) -> List<u8> {
  claim result.size == (old @size() + 7) / 8
  claim every data: List<u8> {
    if result.is_prefix_of(data) { (old self).begins(data) }
  }

  (word, pending) = (@word, @pending)
  var bytes = take @bytes
  for k in 0..(pending + 7) / 8 {
    bytes.push(u8.wrap((word <<% (64 - pending)) >> (56 - 8 * k)))
  }

  proof if pending > 0 { adds_bytes(bytes, old @bytes, word, pending) }
  bytes
}

// `position` is how many bits have been read.
pub type Reader { pub readonly data: [u8], pub readonly position: Int = 0 }
  where 0 <= position <= 8 * data.size
  claim every method { @data == old @data }

pub fn Reader.new(data: [u8]) -> Reader { Reader { data } }

pub inline fn Reader.remaining(self) -> Int { 8 * @data.size - @position }

pub inline fn Reader.number(edit self, width: Int) -> Int fails CutShort {
  require 0 <= width <= max_width

  claim if succeeds {
    0 <= result < 1 << width and @position == old @position + width
  }

  claim every number: Int {
    if spells(@data, old @position, number, width) { succeeds and result == number }
  } by {
    reads_number(@data, old @position, number, width)
  }

  if width > @remaining() { fail CutShort {} }
  word = bits.peek_at(@data, @position)
  @position += width
  Int((word >> 1) >> (63 - width))
}

// Moves up to the next set bit, and returns how many zeros it passed. It stops after `max_width`.
pub inline fn Reader.zeros(edit self) -> Int fails CutShort {
  claim if succeeds {
    0 <= result <= max_width and @position == old @position + result
  }

  claim every count in 0..max_width {
    if spells(@data, old @position, 0, count) and bit_at(@data, old @position + count) == 1 {
      succeeds and result == count
    }
  } by {
    reads_zeros(@data, old @position, count)
  }

  count = min(bits.peek_at(@data, @position).leading_zeros(), max_width)
  if count > @remaining() { fail CutShort {} }
  @position += count
  count
}
