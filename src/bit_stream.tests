test "numbers are written as cursor/bits writes them, and read back" (fields: List<(u64, u8)>) {
  numbers = fields.map(((word, size)) => {
    width = Int(size) % (max_width + 1)
    (Size((word >> 8) % (u64(1) << width)), width)
  })

  var out = Writer.new(), plain = bits.Writer.new()
  for (number, width) in numbers {
    out.put(number, width)
    for k in reverse 0..width { plain.put(number >> k, 1) }
  }

  data = out.finish()
  expect data == plain.finish()

  var input = Reader.new(data)
  for (number, width) in numbers { expect input.number(width) == number }
  expect input.number(8) fails CutShort {}
}

test "zeros are counted up to the next set bit, but not past the end" {
  var input = Reader.new([0, 0b0010_0000])
  expect input.zeros() == 10 and input.number(1) == 1
  expect input.zeros() fails CutShort {}
}
