// A matrix of bits, and its transposition.
//
// A row is a run of 64-bit words. Column 0 is the highest bit of the first word, and the bits after
// the last column are zeros, so two rows are equal exactly when their words are.

const line_words = 8  // the words in a cache line
const tile_size = 64 * line_words

// 64 rows of one cache line each, which is eight squares of 64 by 64 bits side by side.
type Squares = [[u64; line_words]; 64]

pub type Matrix { pub readonly width: Size, pub readonly height: Size, words: List<u64> }
  claim @words.size == @height * words_for(@width)

// Returns the number of words in a row of this width.
pub fn words_for(width: Size) -> Size { (width + 63) / 64 }

// Returns a word in which only the bit of this column is set.
pub fn column_bit(column: Size) -> u64 { u64(1) << (63 - column % 64) }

// Whether these words have the size of a row of this width, and nothing after its last column.
pub fn is_row(words: [u64], width: Size) -> Bool {
  words.size == words_for(width) and (width % 64 == 0 or words[width / 64] <<% (width % 64) == 0)
}

// Returns a matrix with no rows.
pub fn Matrix.new(width: Size) -> Matrix { Matrix { width, height: 0, words: [] } }

pub fn Matrix.row(self, y: Size) -> [u64] { @words.chunk(y, words_for(@width)) }

pub fn Matrix.bit(self, x: Size, y: Size) -> Bool {
  require x < @width, y < @height

  (@row(y)[x / 64] & column_bit(x)) != 0
}

pub fn Matrix.push(edit self, row: [u64]) {
  require is_row(row, @width)

  claim @width == old @width and @height == old @height + 1
  claim @row(old @height) == row
  claim every y in 0..old @height { @row(y) == (old self).row(y) }

  @words.extend(row)
  @height += 1
}

// Returns the matrix whose column x is this one's row `rows[x]`. A row may be used any number of
// times.
pub fn Matrix.rows_as_columns(self, rows: [Size]) -> Matrix {
  stride = words_for(rows.size)
  var words = List.filled(@width * stride, u64(0))
  if stride > 0 {
    words.parallel_chunks(tile_size * stride, (start, edit band) => {
      @transpose_band(rows, start / stride / 64, edit band)
    })
  }

  Matrix { width: rows.size, height: @width, words }
}

pub fn Matrix.transposed(self) -> Matrix { @rows_as_columns(List.filled_by(@height, y => y)) }

// Fills a band of the transposed matrix from the columns that start at `first_word`. It works on a
// tile of 512 by 512 bits at a time, so that it reads and writes whole cache lines.
simd fn Matrix.transpose_band(self, rows: [Size], first_word: Size, edit band: [u64]) {
  stride = words_for(rows.size)
  var tile: [Squares; line_words] = [[[0; line_words]; 64]; line_words]
  for left in 0..stride by line_words {
    word_count = min(line_words, stride - left)
    for word in 0..word_count {
      @load_squares(rows[64 * (left + word)..].first_items(64), first_word, edit tile[word])
      transpose_squares(edit tile[word])
    }

    for y in 0..band.size / stride {
      edit line = band[y * stride + left..y * stride + left + word_count]
      for word in 0..word_count { line[word] = tile[word][y % 64][y / 64] }
    }
  }
}

// Copies a cache line from each of the rows, with zeros for whatever is outside the matrix.
inline fn Matrix.load_squares(self, rows: [Size], first_word: Size, edit squares: Squares) {
  for i, y in rows {
    words = @row(y)[first_word..]
    if words.size >= line_words {
      for k in 0..line_words { squares[i][k] = words[k] }
    } else {
      squares[i] = [0; line_words]
      for k, word in words { squares[i][k] = word }
    }
  }

  for i in rows.size..64 { squares[i] = [0; line_words] }
}

// Transposes each square in place, with one square in each vector lane.
inline fn transpose_squares(edit squares: Squares) {
  swap_corners(edit squares, 32, 0x0000_0000_ffff_ffff)
  swap_corners(edit squares, 16, 0x0000_ffff_0000_ffff)
  swap_corners(edit squares, 8, 0x00ff_00ff_00ff_00ff)
  swap_corners(edit squares, 4, 0x0f0f_0f0f_0f0f_0f0f)
  swap_corners(edit squares, 2, 0x3333_3333_3333_3333)
  swap_corners(edit squares, 1, 0x5555_5555_5555_5555)
}

// Swaps the top right and bottom left quarters of every block whose side is twice `half`.
inline fn swap_corners(edit squares: Squares, half: Int, right_halves: u64) {
  for pair in 0..32 {
    top = pair / half * 2 * half + pair % half
    var upper = squares[top], lower = squares[top + half]
    for k in 0..line_words {
      difference = (upper[k] ^ (lower[k] >> half)) & right_halves
      upper[k] ^= difference
      lower[k] ^= difference <<% half
    }

    squares[top] = upper
    squares[top + half] = lower
  }
}
