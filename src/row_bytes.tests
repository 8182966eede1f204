import ./samples { noise }

test "the first column is the first byte's highest bit" {
  var bytes: List<u8> = [7]
  add_bytes(edit bytes, [matrix.column_bit(0) | matrix.column_bit(9)], 10)
  expect bytes == [7, 0x80, 0x40]
}

test "a row comes back from its bytes, whatever their padding" (seed: u64) {
  for width in 1..=130 {
    grid = noise(width, 1, seed)
    var bytes = List<u8>(), row = List<u64>()
    add_bytes(edit bytes, grid.row(0), width)
    expect bytes.size == size_for(width)
    if width % 8 > 0 { bytes[width / 8] |= u8(0xff) >> (width % 8) }

    add_words(edit row, bytes)
    clear_padding(edit row, width)
    expect row == grid.row(0)
  }
}
