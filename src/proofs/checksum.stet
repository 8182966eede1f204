// Why the checksums of pieces can be combined.
part of checksum

// The polynomial times x^power.
spec fn raised(a: u32, power: Int) -> u32 { crc.Crc.shift_bits(a, modulus, power) }

// The lowest `count` terms of a, times b.
spec fn partial_product(a: u32, b: u32, count: Int) -> u32 {
  require count <= 32

  if count <= 0 { return 0 }
  term = if ((a >> (32 - count)) & 1) == 1 { raised(b, count - 1) } else { 0 }
  partial_product(a, b, count - 1) ^ term
}

proof fn powers_of_x(power: Int) {
  require 0 <= power < 32

  claim raised(one, power) == one >> power

  if power > 0 { powers_of_x(power - 1) }
}

proof fn times_one(a: u32, count: Int) {
  require 0 <= count <= 32

  claim u64(partial_product(a, one, count)) == u64(a) & ~(u64(0xffff_ffff) >> count)

  if count > 0 {
    times_one(a, count - 1)
    powers_of_x(count - 1)
  }
}

proof fn times_raised(a: u32, b: u32, power: Int, count: Int) {
  require power >= 0, 0 <= count <= 32

  claim partial_product(a, raised(b, power), count) == raised(partial_product(a, b, count), power)

  crc.shift_bits_zero(modulus, power)
  if count > 0 {
    times_raised(a, b, power, count - 1)
    crc.shift_bits_add(b, modulus, power, count - 1)
    crc.shift_bits_add(b, modulus, count - 1, power)
    crc.shift_bits_xor(partial_product(a, b, count - 1), raised(b, count - 1), modulus, power)
  }
}

proof fn times_a_power(a: u32, power: Int, more: Int) {
  require power >= 0, more >= 0

  claim partial_product(raised(a, power), raised(one, more), 32) == raised(a, power + more)

  times_raised(raised(a, power), one, more, 32)
  times_one(raised(a, power), 32)
  crc.shift_bits_add(a, modulus, power, more)
}

// A difference in the register is multiplied by x^8 at each byte, whatever the bytes are.
proof fn difference_is_raised(register: u32, difference: u32, bytes: [u8], count: Int) {
  require 0 <= count <= bytes.size

  claim crc.Crc.register_after(register ^ difference, modulus, bytes, count)
    == crc.Crc.register_after(register, modulus, bytes, count) ^ raised(difference, 8 * count)

  if count > 0 {
    difference_is_raised(register, difference, bytes, count - 1)
    fed = crc.Crc.register_after(register, modulus, bytes, count - 1) ^ u32(bytes[count - 1])
    prove crc.Crc.register_after(register ^ difference, modulus, bytes, count - 1)
        ^ u32(bytes[count - 1])
      == fed ^ raised(difference, 8 * (count - 1))
    crc.shift_bits_xor(fed, raised(difference, 8 * (count - 1)), modulus, 8)
    crc.shift_bits_add(difference, modulus, 8 * (count - 1), 8)
  }
}

proof fn of_two_pieces(a: [u8], b: [u8]) {
  claim crc.crc32c_of(0, a + b) == raised(crc.crc32c_of(0, a), 8 * b.size) ^ crc.crc32c_of(0, b)

  prove (a + b)[..a.size] == a and (a + b)[a.size..] == b

  crc.register_after_split(~u32(0), modulus, a + b, a.size, b.size)
  crc.register_after_prefix(~u32(0), modulus, a + b, a.size, a.size)
  prove ~u32(0) ^ crc.crc32c_of(0, a) == crc.Crc.register_after(~u32(0), modulus, a, a.size)
  difference_is_raised(~u32(0), crc.crc32c_of(0, a), b, b.size)
}

pub proof fn is_share(file: [u8], start: Int, end: Int) {
  require 0 <= start <= end <= file.size

  claim share_of(file, start, end)
    == raised(crc.crc32c_of(0, file[start..end]), 8 * (file.size - end))

  earlier = crc.crc32c_of(0, file[..start])
  prove file[..end] == file[..start] + file[start..end]
  of_two_pieces(file[..start], file[start..end])
  crc.shift_bits_zero(modulus, 8 * file.size)
  crc.shift_bits_xor(
    raised(earlier, 8 * (end - start)),
    crc.crc32c_of(0, file[start..end]),
    modulus,
    8 * (file.size - end),
  )
  crc.shift_bits_add(earlier, modulus, 8 * (end - start), 8 * (file.size - end))
}

pub proof fn shares_make_checksum(file: [u8]) {
  claim share_of(file, 0, file.size) == crc.crc32c_of(0, file)
}
