// A matrix of bits.
//
// A row is stored as in a PBM picture or a packed file: column 0 is the highest bit of the first
// byte. The bits after the last column are zeros, so two rows are equal exactly when their bytes
// are. The rows lie in blocks, so a matrix can grow, or take over another's, without moving any.

part proofs/matrix

import ./joining { joined, offset }

const block_size = 1 << 20

type Place { block: Size, at: Size }

pub type Matrix { pub readonly width: Size, blocks: List<List<u8>>, places: List<Place> }
  claim every place in @places {
    place.block < @blocks.size
      and place.at + size_for(@width) <= @blocks[place.block].size
      and is_row(@blocks[place.block][place.at..place.at + size_for(@width)], @width)
  }

Matrix is Equal {
  fn equals(self, other: Matrix) -> Bool {
    if @width != other.width or @height() != other.height() { return false }
    for y in 0..@height() {
      if @row(y) != other.row(y) { return false }
    }

    true
  }
}

// Returns the number of bytes in a row of this width.
pub fn size_for(width: Size) -> Size { (width + 7) / 8 }

// Returns a byte in which only the bit of this column is set.
pub fn column_bit(column: Size) -> u8 { u8(128) >> (column % 8) }

// Returns the bits of a row's last byte that come after its last column.
fn padding_for(width: Size) -> u8 {
  if width % 8 == 0 { 0 } else { u8(255) >> (width % 8) }
}

// Whether these bytes have the size of a row of this width, and nothing after its last column.
pub fn is_row(bytes: [u8], width: Size) -> Bool {
  bytes.size == size_for(width)
    and (width == 0 or (bytes[bytes.size - 1] & padding_for(width)) == 0)
}

// Clears the bits after the last column, which aren't crossings and mustn't tell two rows apart.
pub fn clear_padding(edit row: [u8], width: Size) {
  require row.size == size_for(width)

  claim is_row(row, width) and every x in 0..width { is_set(row, x) == is_set(old row, x) }

  if width > 0 { row[row.size - 1] &= ~padding_for(width) }
}

// Clears the padding of rows that lie one after another.
pub fn clear_paddings(edit rows: [u8], width: Size) {
  if width % 8 == 0 { return }
  size = size_for(width)
  for y in 0..rows.size / size { clear_padding(edit rows.chunk(y, size), width) }
}

// Returns a matrix with no rows.
pub fn Matrix.new(width: Size) -> Matrix { Matrix { width, blocks: [], places: [] } }

// Takes blocks that hold nothing but whole rows, from `start` in the first one on. Returns none if
// they hold anything else.
pub fn Matrix.of_blocks(take blocks: List<List<u8>>, start: Size, width: Size) -> Matrix? {
  spec all = joined(old blocks)
  require width > 0
  proved require blocks.size > 0 and start <= blocks[0].size

  claim if has_whole_rows(old blocks, start, width) { result is not none }
  claim if result is some(rows) {
    rows.width == width
      and all.size == start + rows.height() * size_for(width)
      and every y in 0..rows.height() { rows.row(y) == row_in(all, start, width, y) }
  }

  size = size_for(width)
  var places = List<Place>()
  for block, bytes in blocks {
    invariant are_placed(places, blocks, start, width)

    var at = if block == 0 { start } else { 0 }
    while at < bytes.size {
      proof next_row(blocks, start, width, block, at, places.size)
      if not is_row(bytes[at..].first_items(size), width) { return none }
      places.push(Place { block, at })
      at += size
    }
  }

  Matrix { width, blocks, places }
}

// Row y, of those that lie one after another from `start` on.
pub spec fn row_in(bytes: [u8], start: Int, width: Size, y: Int) -> [u8] {
  at = start + y * size_for(width)
  if 0 <= at <= bytes.size - size_for(width) { bytes[at..at + size_for(width)] } else { [] }
}

// Whether a row ends here, of those that start at `start`.
pub spec fn is_between_rows(at: Int, start: Int, width: Size) -> Bool {
  width > 0 and at >= start and (at - start) % size_for(width) == 0
}

pub spec fn has_whole_rows(blocks: [List<u8>], start: Int, width: Size) -> Bool {
  width > 0
    and (every k in 1..blocks.size + 1 { is_between_rows(offset(blocks, k), start, width) })
    and every y in 0..(joined(blocks).size - start) / size_for(width) {
      has_no_stray_bits(row_in(joined(blocks), start, width, y), width)
    }
}

pub spec fn has_no_stray_bits(row: [u8], width: Int) -> Bool {
  every x in width..8 * row.size { not is_set(row, x) }
}

pub fn Matrix.height(self) -> Size { @places.size }

pub inline fn Matrix.row(self, y: Size) -> [u8] {
  place = @places[y]
  @blocks[place.block][place.at..place.at + size_for(@width)]
}

pub fn Matrix.bit(self, x: Size, y: Size) -> Bool {
  require x < @width, y < @height()

  (@row(y)[x / 8] & column_bit(x)) != 0
}

// Whether a row has this column's bit set.
pub spec fn is_set(row: [u8], x: Int) -> Bool {
  0 <= x < 8 * row.size and has_bit(row[x / 8], 7 - x % 8)
}

// Whether this bit is set. Outside the matrix, none is.
pub spec fn Matrix.at(self, x: Int, y: Int) -> Bool { 0 <= y < @height() and is_set(@row(y), x) }

// Whether its first rows are all those of another matrix.
pub spec fn Matrix.starts_with(self, other: Matrix) -> Bool {
  @width == other.width
    and other.height() <= @height()
    and every y in 0..other.height() { @row(y) == other.row(y) }
}

pub fn Matrix.push(edit self, row: [u8]) {
  require is_row(row, @width)

  claim @width == old @width and @height() == old @height() + 1
  claim @row(old @height()) == row
  claim every y in 0..old @height() { @row(y) == (old self).row(y) }

  if @blocks.is_empty() or @blocks[@blocks.size - 1].size + row.size > block_size {
    @blocks.push([])
  }

  block = @blocks.size - 1
  @places.push(Place { block, at: @blocks[block].size })
  @blocks[block].extend(row)
}

// Adds these rows of another matrix. If that's nearly all of them, it takes over their blocks.
pub fn Matrix.append(edit self, take other: Matrix, rows: [Size]) {
  require other.width == @width
  require every y in rows { y < other.height() }

  claim @width == old @width and @height() == old @height() + rows.size
  claim every y in 0..old @height() { @row(y) == (old self).row(y) }
  claim every i, y in rows { @row(old @height() + i) == (old other).row(y) }

  if 8 * rows.size <= 7 * other.height() {
    for y in rows { @push(other.row(y)) }
    return
  }

  for y in rows {
    place = other.places[y]
    @places.push(Place { block: @blocks.size + place.block, at: place.at })
  }

  @blocks.append(take other.blocks)
}

// Makes room for this many more rows in a block of their own.
pub fn Matrix.reserve(edit self, rows: Size) {
  claim @width == old @width and @height() == old @height()
  claim every y in 0..@height() { @row(y) == (old self).row(y) }

  var block = List<u8>()
  block.reserve_exact(min(rows * size_for(@width), block_size))
  @blocks.push(block)
}

// Gives back the room that no row has used.
pub fn Matrix.shrink(edit self) {
  claim identical(self, old self)

  for edit block in @blocks { block.shrink_to_fit() }
}

// Returns the matrix whose row y is this one's row `rows[y]`. A row may be used any number of
// times.
pub fn Matrix.with_rows(take self, rows: [Size]) -> Matrix {
  claim result.width == old @width and result.height() == rows.size
  claim every y, row in rows { row < old @height() and result.row(y) == (old self).row(row) }

  Matrix { width, blocks, places } = take self
  Matrix { width, blocks, places: rows.map(y => places[y]) }
}
