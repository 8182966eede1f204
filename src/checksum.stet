// The CRC-32C of bytes that come in pieces, in any order. It's the XOR of the pieces' shares.
import crc
import parallel

pub const size = 4

// Polynomials over two elements are written as the CRC has them, with x^0 in the highest bit.
const one: u32 = 1 << 31
const modulus: u32 = 0x82f6_3b78

pub fn of_pieces(pieces: [List<u8>]) -> u32 {
  var sum = u32(0)
  for i, own in parallel.map(pieces, piece => crc.crc32c(0, piece)) {
    sum = shifted(sum, pieces[i].size) ^ own
  }

  sum
}

// Returns the share of a piece that has this many bytes after it.
pub fn share(piece: [u8], bytes_after: Int) -> u32 { shifted(crc.crc32c(0, piece), bytes_after) }

// Each later byte multiplies a checksum by x^8.
fn shifted(sum: u32, bytes_after: Int) -> u32 {
  require bytes_after >= 0

  var product = sum, factor = one >> 8, rest = bytes_after
  while rest > 0 {
    if rest % 2 == 1 { product = times(product, factor) }
    factor = times(factor, factor)
    rest /= 2
  }

  product
}

fn times(a: u32, b: u32) -> u32 {
  var product = u32(0), multiple = b
  for power in 0..32 {
    product ^= multiple * ((a >> (31 - power)) & 1)
    multiple = (multiple >> 1) ^ (modulus * (multiple & 1))
  }

  product
}
