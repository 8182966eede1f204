// Transposes a matrix of bits, a tile at a time, so that it reads and writes whole cache lines.
part proofs/transposition

import cpu/simd512
import ./matrix { Matrix }

const line_size = 64  // the bytes in a cache line
const line_words = line_size / 8
pub const tile_size = 8 * line_size

// 64 rows of one cache line each, which is eight squares of 64 by 64 bits side by side. The words
// are little-endian, so column x is bit `x ^ 7`, and to match that, row y is at `y ^ 7`.
type Squares = [[u64; line_words]; 64]

// Columns from `left` up to `right`, of the rows from `top` up to `bottom`.
pub data Area { left: Size, right: Size, top: Size, bottom: Size }
  where left % 8 == 0 and left <= right and top <= bottom

// Column x's eight bits from row `top` on, the highest first, with zeros from row `bottom` on.
pub spec fn column_byte(source: Matrix, x: Int, top: Int, bottom: Int) -> u8 {
  opaque

  claim every k in 0..8 {
    has_bit(result, 7 - k) == (top + k < bottom and source.at(x, top + k))
  }

  var byte = u8(0)
  for k in 0..8 {
    if top + k < bottom and source.at(x, top + k) { byte |= u8(128) >> k }
  }

  byte
}

// Whether the first `size` bytes are done, in the row for the area's column x.
pub spec fn has_column(out: [u8], source: Matrix, area: Area, x: Int, size: Int) -> Bool {
  start = x * matrix.size_for(area.bottom - area.top)
  0 <= start <= out.size - size and every i in 0..size {
    out[start + i] == column_byte(source, area.left + x, area.top + 8 * i, area.bottom)
  }
}

// Fills `out` with a row for each column of the area.
pub simd fn transpose(source: Matrix, area: Area, edit out: [u8]) {
  require area.right <= source.width, area.bottom <= source.height()
  require out.size == (area.right - area.left) * matrix.size_for(area.bottom - area.top)

  claim every x in 0..area.right - area.left {
    has_column(out, source, area, x, matrix.size_for(area.bottom - area.top))
  }

  simd512.enable()
  stride = matrix.size_for(area.bottom - area.top)
  var tile: [Squares; line_words] = [[[0; line_words]; 64]; line_words]
  for top in area.top..area.bottom by tile_size {
    invariant (top - area.top) % tile_size == 0

    at = (top - area.top) / 8
    size = min(line_size, stride - at)
    for left in area.left..area.right by tile_size {
      // The columns to the left have this tile's bytes too, and the others only those above it.
      invariant every x in 0..area.right - area.left {
        has_column(out, source, area, x, if x < left - area.left { at + size } else { at })
      }

      for word in 0..(size + 7) / 8 {
        invariant every done in 0..word {
          is_turned(tile[done], source, left, top + 64 * done, area.bottom)
        }

        load_squares(source, left / 8, top + 64 * word, area.bottom, edit tile[word])
        spec loaded = tile[word]
        transpose_squares(edit tile[word])
        proof turns(loaded, tile[word], source, left, top + 64 * word, area.bottom)
      }

      for x in 0..min(tile_size, area.right - left) {
        invariant every column in 0..area.right - area.left {
          has_column(
            out,
            source,
            area,
            column,
            if column < left - area.left + x { at + size } else { at },
          )
        }

        start = (left - area.left + x) * stride + at
        store_line(tile, x, edit out[start..start + size])
        prove every i in 0..size {
          out[start + i] == column_byte(source, left + x, top + 8 * i, area.bottom)
        } by {
          turned_byte(tile[i / 8], source, left, top + 64 * (i / 8), area.bottom, x, i % 8)
        }
      }
    }
  }
}

// Copies a cache line from each of 64 rows, with zeros for whatever is outside the area.
inline fn load_squares(source: Matrix, at: Size, top: Size, bottom: Size, edit squares: Squares) {
  claim is_loaded(squares, source, at, top, bottom, 64)

  count = min(64, bottom - top)
  for i in 0..count {
    // The processor can't foresee these reads, which straddle two lines of another row each time.
    if source.width > tile_size and top + 64 + i < bottom {
      later = source.row(top + 64 + i)
      later.prefetch(at)
      later.prefetch(at + line_size - 1)
    }

    spec before = squares
    load_line(source.row(top + i)[at..], edit squares[i ^ 7])
    proof one_more_row(before, squares, source, at, top, bottom, i)
  }

  for i in count..64 {
    spec before = squares
    squares[i ^ 7] = [0; line_words]
    proof one_more_row(before, squares, source, at, top, bottom, i)
  }
}

inline fn load_line(bytes: [u8], edit words: [u64; line_words]) {
  claim has_line(words, bytes)

  if bytes.size >= line_size {
    for k in 0..line_words { words[k] = bytes.load_le64(8 * k) }
  } else {
    words = [0; line_words]
    for k in 0..(bytes.size + 7) / 8 { words[k] = bytes[8 * k..].load_le64_padded() }
  }
}

// Copies what was column x of the tile, or as much of it as fits.
inline fn store_line(tile: [Squares; line_words], x: Size, edit line: [u8]) {
  require x < tile_size, line.size <= line_size

  claim every i, byte in line { byte == byte_in(tile[i / 8][(x % 64) ^ 7][x / 64], i % 8) }

  (bit, lane) = ((x % 64) ^ 7, x / 64)
  if line.size == line_size {
    for word in 0..line_words { line.store_le64(8 * word, tile[word][bit][lane]) }
  } else {
    for word in 0..line.size / 8 { line.store_le64(8 * word, tile[word][bit][lane]) }
    for at in line.size / 8 * 8..line.size {
      line[at] = u8.wrap(tile[at / 8][bit][lane] >> (8 * (at % 8)))
    }
  }
}

// Transposes each square in place, with one square in each vector lane. That takes six steps, and
// eight rows at a time stay in registers for three of them.
inline fn transpose_squares(edit squares: Squares) {
  claim are_transposed(squares, old squares)

  var rows: [[u64; line_words]; 8] = [[0; line_words]; 8]
  for first in 0..8 {
    invariant every a in 0..64 {
      if a % 8 < first {
        has_bytes_turned(squares[a], old squares, a)
      } else {
        squares[a] == (old squares)[a]
      }
    }

    for i in 0..8 { rows[i] = squares[first + 8 * i] }
    transpose_bytes(edit rows)
    prove every i in 0..8 { has_bytes_turned(rows[i], old squares, first + 8 * i) }
    for i in 0..8 { squares[first + 8 * i] = rows[i] }
  }

  spec halfway = squares
  for group in 0..8 {
    invariant every a in 0..64 {
      if a / 8 < group { has_bits_turned(squares[a], halfway, a) } else { squares[a] == halfway[a] }
    }

    for i in 0..8 { rows[i] = squares[8 * group + i] }
    transpose_bits(edit rows)
    prove every i in 0..8 { has_bits_turned(rows[i], halfway, 8 * group + i) }
    for i in 0..8 { squares[8 * group + i] = rows[i] }
  }
}

// Byte j of row i trades places with byte i of row j.
inline fn transpose_bytes(edit rows: [[u64; line_words]; 8]) {
  claim every k in 0..line_words {
    every i in 0..8 {
      every b in 0..64 {
        has_bit(rows[i][k], b) == has_bit((old rows)[b / 8][k], 8 * i + b % 8)
      }
    }
  }

  swap_corners(edit rows, 4, 32, 0x0000_0000_ffff_ffff)
  swap_corners(edit rows, 2, 16, 0x0000_ffff_0000_ffff)
  swap_corners(edit rows, 1, 8, 0x00ff_00ff_00ff_00ff)
}

// In each byte, bit j of row i trades places with bit i of row j.
inline fn transpose_bits(edit rows: [[u64; line_words]; 8]) {
  claim every k in 0..line_words {
    every i in 0..8 {
      every b in 0..64 {
        has_bit(rows[i][k], b) == has_bit((old rows)[b % 8][k], b / 8 * 8 + i)
      }
    }
  }

  swap_corners(edit rows, 4, 4, 0x0f0f_0f0f_0f0f_0f0f)
  swap_corners(edit rows, 2, 2, 0x3333_3333_3333_3333)
  swap_corners(edit rows, 1, 1, 0x5555_5555_5555_5555)
}

// Swaps two opposite quarters of every block whose side is twice `half`. The rows that trade bits
// are `gap` apart.
inline fn swap_corners(edit rows: [[u64; line_words]; 8], gap: Int, half: Int, low_halves: u64) {
  for pair in 0..4 {
    top = pair / gap * 2 * gap + pair % gap
    var upper = rows[top], lower = rows[top + gap]
    for k in 0..line_words {
      difference = ((upper[k] >> half) ^ lower[k]) & low_halves
      upper[k] ^= difference <<% half
      lower[k] ^= difference
    }

    rows[top] = upper
    rows[top + gap] = lower
  }
}
