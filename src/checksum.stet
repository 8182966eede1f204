// The CRC-32C of bytes that come in pieces, in any order. It's the XOR of the pieces' shares.
import crc

pub const size = 4

// Polynomials over two elements are written as the CRC has them, with x^0 in the highest bit.
const one: u32 = 1 << 31
const modulus: u32 = 0x82f6_3b78

// Returns the share of a piece that has this many bytes after it.
pub fn share(piece: [u8], bytes_after: Int) -> u32 {
  require bytes_after >= 0

  // Each later byte multiplies it by x^8.
  var product = crc.crc32c(0, piece), factor = one >> 8, rest = bytes_after
  while rest > 0 {
    if rest % 2 == 1 { product = times(product, factor) }
    factor = times(factor, factor)
    rest /= 2
  }

  product
}

fn times(a: u32, b: u32) -> u32 {
  var product = u32(0), multiple = b
  for power in 0..32 {
    product ^= multiple * ((a >> (31 - power)) & 1)
    multiple = (multiple >> 1) ^ (modulus * (multiple & 1))
  }

  product
}
