// Where each column's row lies, in a band or among those that are kept.
part of columns

// Whether column x is in these bytes, as a row that begins at `start`.
spec fn holds(bytes: [u8], start: Int, source: Matrix, x: Int) -> Bool {
  size = matrix.size_for(source.height())
  0 <= start <= bytes.size - size and every i in 0..size {
    bytes[start + i] == column_byte(source, x, 8 * i, source.height())
  }
}

spec fn holds_band(rows: [u8], source: Matrix, number: Int) -> Bool {
  left = number * band_width
  every x in left..min(left + band_width, source.width) {
    holds(rows, (x - left) * matrix.size_for(source.height()), source, x)
  }
}

spec fn Band.is_of(self, source: Matrix) -> Bool { holds_band(@rows, source, @number) }

spec fn are_kept(kept: [u8], starts: [Int], source: Matrix) -> Bool {
  starts.size == source.width
    and every x, start in starts { start == not_kept or holds(kept, start, source, x) }
}

spec fn are_all_kept(starts: [Int], source: Matrix) -> Bool {
  every x, start in starts { start == x * matrix.size_for(source.height()) }
}

// Whether `out` starts with this many bytes of the rows from `first` on.
spec fn Columns.has_rows(self, out: [u8], first: Int, count: Int) -> Bool {
  size = matrix.size_for(@width())
  size > 0
    and count <= out.size
    and every i in 0..count { out[i] == @byte(i % size, first + i / size) }
}

// The bytes that the kept columns before x take.
spec fn size_before(is_kept: [Bool], x: Int, size: Size) -> Int {
  claim result >= 0

  if not (0 < x <= is_kept.size) { return 0 }
  size_before(is_kept, x - 1, size) + if is_kept[x - 1] { size } else { 0 }
}

proof fn sizes_grow(is_kept: [Bool], a: Int, b: Int, size: Size) {
  require 0 <= a <= b <= is_kept.size

  claim 0 <= size_before(is_kept, b, size) - size_before(is_kept, a, size) <= (b - a) * size

  if a < b { sizes_grow(is_kept, a, b - 1, size) }
}
