test "the pieces' shares make up the checksum" (pieces: List<List<u8>>, zeros: u16) {
  all = pieces + [List.filled(zeros, u8(0))]
  var sum = u32(0), bytes_after = 0
  for piece in reverse all {
    sum ^= share(piece, bytes_after)
    bytes_after += piece.size
  }

  expect sum == crc.crc32c(0, all.flatten())
  expect of_pieces(all) == sum
}
