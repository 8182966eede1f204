// The CRC-32C of bytes that come in pieces, in any order. It's the XOR of the pieces' shares.
part proofs/checksum

import crc
import parallel
import ./joining { joined }

pub const size = 4

// Polynomials over two elements are written as the CRC has them, with x^0 in the highest bit.
const one: u32 = 1 << 31
const modulus: u32 = 0x82f6_3b78

pub fn of_pieces(pieces: [List<u8>]) -> u32 {
  claim result == crc.crc32c_of(0, joined(pieces))

  var sum = u32(0)
  for i, own in parallel.map(pieces, piece => crc.crc32c(0, piece)) {
    sum = shifted(sum, pieces[i].size) ^ own
    proof of_two_pieces(joined(pieces[..i]), pieces[i])
  }

  sum
}

// Returns the share of a piece that has this many bytes after it.
pub fn share(piece: [u8], bytes_after: Int) -> u32 {
  claim result == raised(crc.crc32c_of(0, piece), 8 * bytes_after)

  shifted(crc.crc32c(0, piece), bytes_after)
}

// The share of a stretch of a file. Put this way, the shares of neighbors plainly add up.
pub spec fn share_of(file: [u8], start: Int, end: Int) -> u32 {
  share_before(file, start) ^ share_before(file, end)
}

spec fn share_before(file: [u8], at: Int) -> u32 {
  if 0 < at <= file.size { raised(crc.crc32c_of(0, file[..at]), 8 * (file.size - at)) } else { 0 }
}

// Each later byte multiplies a checksum by x^8.
fn shifted(sum: u32, bytes_after: Int) -> u32 {
  require bytes_after >= 0

  claim result == raised(sum, 8 * bytes_after)

  var product = sum, factor = one >> 8, rest = bytes_after
  spec var done = 0
  spec var step = 8
  while rest > 0 {
    invariant done >= 0 and step > 0 and rest >= 0 and done + rest * step == 8 * bytes_after
    invariant product == raised(sum, done) and factor == raised(one, step)

    proof times_a_power(sum, done, step)
    proof times_a_power(one, step, step)
    spec done += if rest % 2 == 1 { step } else { 0 }
    spec step = 2 * step
    if rest % 2 == 1 { product = times(product, factor) }
    factor = times(factor, factor)
    rest /= 2
  }

  product
}

fn times(a: u32, b: u32) -> u32 {
  claim result == partial_product(a, b, 32)

  var product = u32(0), multiple = b
  for power in 0..32 {
    invariant product == partial_product(a, b, power) and multiple == raised(b, power)

    product ^= multiple * ((a >> (31 - power)) & 1)
    multiple = (multiple >> 1) ^ (modulus * (multiple & 1))
  }

  product
}
