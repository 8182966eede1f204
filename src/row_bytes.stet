// Converts between a matrix's row and its bytes, which hold eight columns each, highest bit first.
// PBM pictures and packed files both store rows this way.
import ./matrix

pub fn size_for(width: Size) -> Size { (width + 7) / 8 }

// Adds words for these bytes to a row. Only a row's last piece may end in the middle of a word.
pub simd fn add_words(edit row: List<u64>, bytes: [u8]) {
  whole = bytes.size / 8
  for i in 0..whole { row.push(bytes.load_be64(8 * i)) }
  if 8 * whole < bytes.size { row.push(bytes[8 * whole..].load_le64_padded().swap_bytes()) }
}

// Clears the bits after the last column, which aren't crossings and mustn't tell two rows apart.
pub fn clear_padding(edit row: [u64], width: Size) {
  require row.size == matrix.words_for(width)

  claim matrix.is_row(row, width)

  if width % 64 > 0 { row[width / 64] &= ~(u64.max_value() >> (width % 64)) }
}

pub simd fn add_bytes(edit out: List<u8>, row: [u64], width: Size) {
  require row.size == matrix.words_for(width)

  end = out.size + size_for(width)
  out.put_le64s(row, word => word.swap_bytes())
  out.truncate(end)
}
