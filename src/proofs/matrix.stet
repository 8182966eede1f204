// How a row's bytes and bits determine each other, and where rows lie in their blocks.
part of matrix

pub proof fn same_byte(a: u8, b: u8) {
  require every k in 0..8 { has_bit(a, 7 - k) == has_bit(b, 7 - k) }

  claim a == b
}

pub proof fn same_bits(a: [u8], b: [u8]) {
  require a.size == b.size, every x in 0..8 * a.size { is_set(a, x) == is_set(b, x) }

  claim a == b

  prove every i in 0..a.size { a[i] == b[i] } by {
    prove every k in 0..8 { has_bit(a[i], 7 - k) == has_bit(b[i], 7 - k) }
  }
}

// Rows with the same crossings have the same bytes.
pub proof fn same_row(a: [u8], b: [u8], width: Size) {
  require is_row(a, width), is_row(b, width), every x in 0..width { is_set(a, x) == is_set(b, x) }

  claim a == b

  same_bits(a, b)
}

pub proof fn padding_is_clear(row: [u8], width: Size) {
  require row.size == size_for(width)

  claim is_row(row, width) == has_no_stray_bits(row, width)
}

spec fn are_placed(places: [Place], blocks: [List<u8>], start: Int, width: Size) -> Bool {
  size = size_for(width)
  every y, place in places {
    place.block < blocks.size
      and place.at + size <= blocks[place.block].size
      and blocks[place.block][place.at..place.at + size] == row_in(joined(blocks), start, width, y)
  }
}

proof fn next_row(blocks: [List<u8>], start: Int, width: Size, block: Int, at: Int, y: Int) {
  size = size_for(width)

  require width > 0, y >= 0, 0 <= block < blocks.size, 0 <= at < blocks[block].size <= 1 << 48
  require start + y * size == offset(blocks, block) + at

  claim if at + size <= blocks[block].size {
    blocks[block][at..at + size] == row_in(joined(blocks), start, width, y)
  }

  claim if has_whole_rows(blocks, start, width) {
    at + size <= blocks[block].size and is_row(blocks[block][at..at + size], width)
  }

  joining.piece_is_at_its_offset(blocks, block)
  if has_whole_rows(blocks, start, width) { padding_is_clear(blocks[block][at..at + size], width) }
}
