// What a tile holds at each stage of its transposition.
part of transposition

spec fn byte_in(word: u64, i: Int) -> u8 {
  require 0 <= i < 8

  u8.wrap(word >> (8 * i))
}

// Row y's bytes from `at` on, or none if it's below the area.
spec fn line_of(source: Matrix, at: Int, y: Int, bottom: Int) -> [u8] {
  if 0 <= y < min(bottom, source.height()) and 0 <= at <= matrix.size_for(source.width) {
    source.row(y)[at..]
  } else {
    []
  }
}

// Whether the words have the first of these bytes, and zeros if there aren't enough.
spec fn has_line(words: [u64; line_words], bytes: [u8]) -> Bool {
  every k in 0..line_words {
    every i in 0..8 { byte_in(words[k], i) == (bytes.get(8 * k + i) else 0) }
  }
}

// Whether the squares have their first `count` rows.
spec fn is_loaded(
  squares: Squares,
  source: Matrix,
  at: Int,
  top: Int,
  bottom: Int,
  count: Int,
) -> Bool {
  every i in 0..min(count, 64) {
    has_line(squares[i ^ 7], line_of(source, at, top + i, bottom))
  }
}

proof fn one_more_row(
  before: Squares,
  squares: Squares,
  source: Matrix,
  at: Int,
  top: Int,
  bottom: Int,
  i: Int,
) {
  require 0 <= i < 64, is_loaded(before, source, at, top, bottom, i)
  require has_line(squares[i ^ 7], line_of(source, at, top + i, bottom))
  require every j in 0..64 { j == i ^ 7 or squares[j] == before[j] }

  claim is_loaded(squares, source, at, top, bottom, i + 1)

  prove every j in 0..i { 0 <= j ^ 7 < 64 and j ^ 7 != i ^ 7 }
}

// Whether this is row `a` of the squares, once their blocks of 8 by 8 bits have traded places.
spec fn has_bytes_turned(row: [u64; line_words], squares: Squares, a: Int) -> Bool {
  0 <= a < 64 and every k in 0..line_words {
    every b in 0..64 {
      has_bit(row[k], b) == has_bit(squares[b / 8 * 8 + a % 8][k], a / 8 * 8 + b % 8)
    }
  }
}

// Whether this is row `a` of the squares, once each of those blocks has been transposed.
spec fn has_bits_turned(row: [u64; line_words], squares: Squares, a: Int) -> Bool {
  0 <= a < 64 and every k in 0..line_words {
    every b in 0..64 {
      has_bit(row[k], b) == has_bit(squares[a / 8 * 8 + b % 8][k], b / 8 * 8 + a % 8)
    }
  }
}

// Whether the squares have a word for each column from `left` on, with its 64 bits from `top` on.
spec fn is_turned(squares: Squares, source: Matrix, left: Int, top: Int, bottom: Int) -> Bool {
  every x in 0..tile_size {
    every y in 0..64 {
      has_bit(squares[(x % 64) ^ 7][x / 64], y ^ 7)
        == (top + y < bottom and source.at(left + x, top + y))
    }
  }
}

spec fn are_transposed(squares: Squares, before: Squares) -> Bool {
  every k in 0..line_words {
    every a in 0..64 {
      every b in 0..64 { has_bit(squares[a][k], b) == has_bit(before[b][k], a) }
    }
  }
}

proof fn transposed_bit(squares: Squares, before: Squares, k: Int, a: Int, b: Int) {
  require are_transposed(squares, before), 0 <= k < line_words, 0 <= a < 64, 0 <= b < 64

  claim has_bit(squares[a][k], b) == has_bit(before[b][k], a)
}

proof fn turns(
  loaded: Squares,
  squares: Squares,
  source: Matrix,
  left: Int,
  top: Int,
  bottom: Int,
) {
  require 0 <= left <= source.width,
    left % 8 == 0,
    is_loaded(loaded, source, left / 8, top, bottom, 64)
  require are_transposed(squares, loaded)

  claim is_turned(squares, source, left, top, bottom)

  prove every x in 0..tile_size {
    every y in 0..64 {
      has_bit(squares[(x % 64) ^ 7][x / 64], y ^ 7)
        == (top + y < bottom and source.at(left + x, top + y))
    }
  } by {
    line = line_of(source, left / 8, top + y, bottom)
    transposed_bit(squares, loaded, x / 64, (x % 64) ^ 7, y ^ 7)
    loaded_bit(loaded[y ^ 7], line, x)
  }
}

proof fn loaded_bit(words: [u64; line_words], line: [u8], x: Int) {
  require has_line(words, line), 0 <= x < tile_size

  claim has_bit(words[x / 64], (x % 64) ^ 7) == matrix.is_set(line, x)

  prove has_bit(words[x / 64], (x % 64) ^ 7)
    == has_bit(byte_in(words[x / 64], x % 64 / 8), 7 - x % 8) by bits
}

proof fn turned_byte(
  squares: Squares,
  source: Matrix,
  left: Int,
  top: Int,
  bottom: Int,
  x: Int,
  i: Int,
) {
  require is_turned(squares, source, left, top, bottom), 0 <= x < tile_size, 0 <= i < 8

  claim byte_in(squares[(x % 64) ^ 7][x / 64], i)
    == column_byte(source, left + x, top + 8 * i, bottom)

  word = squares[(x % 64) ^ 7][x / 64]
  prove every k in 0..8 {
    has_bit(byte_in(word, i), 7 - k) == has_bit(word, (8 * i + k) ^ 7)
  }

  matrix.same_byte(byte_in(word, i), column_byte(source, left + x, top + 8 * i, bottom))
}
