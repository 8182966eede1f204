// Reads a matrix's columns as rows, in a given order, without holding all of its transposition.
//
// Columns are transposed a *band* at a time, as the order reaches them. Only those that the order
// comes back to, after it has reached a later band, are transposed beforehand and kept. A design's
// threads are numbered as they first appear, so if nearly all are different, nearly none are kept.
part proofs/columns

import parallel
import ./matrix { Matrix }
import ./threads { Threads }
import ./transposition { Area, column_byte, transpose }

const band_width = transposition.tile_size
const not_kept = -1
const no_band = -1

// A row of up to this many bytes is copied as one vector.
const short_row_size = 32

pub type Columns {
  source: Matrix,
  order: Threads,           // the column for each row
  kept: List<u8>,           // the kept rows, and then spare bytes for copying a short one
  starts: List<Int>,        // where each column is in `kept`
  band_starts: List<Size>,  // the rows that reach a later band, or none if all columns are kept
}
  claim @order.is_below(@source.width) and are_kept(@kept, @starts, @source)
  claim if @band_starts.is_empty() and @order.size() > 0 { are_all_kept(@starts, @source) }
  claim every start in @band_starts { start < @order.size() }

// The band that was transposed last. Each reader has its own.
pub type Band { number: Int = no_band, rows: List<u8> = [] }

pub fn Band.new() -> Band { Band {} }

// Whether the band is new, or was last used with these columns.
pub spec fn Columns.may_use(self, band: Band) -> Bool {
  band.number == no_band or band.is_of(@source)
}

// Whether bit x of row y is set.
pub spec fn Columns.at(self, x: Int, y: Int) -> Bool { @source.at(@order.at(y), x) }

// Byte i of row y.
pub spec fn Columns.byte(self, i: Int, y: Int) -> u8 {
  claim every k in 0..8 { has_bit(result, 7 - k) == @at(8 * i + k, y) }

  column_byte(@source, @order.at(y), 8 * i, @source.height())
}

pub fn Columns.new(take source: Matrix, take order: Threads) -> Columns {
  proved require order.is_below(source.width)

  claim identical(result.source, old source) and result.order == old order

  // If columns are used twice or more on average, it isn't worth looking for those that aren't.
  keeps_all = order.size() >= 2 * source.width
  var is_kept = List.filled(source.width, keeps_all), band_starts = List<Size>()
  if not keeps_all {
    var furthest = no_band
    for y in 0..order.size() {
      invariant if band_starts.is_empty() { y == 0 and furthest == no_band }

      column = order.get(y)
      if column / band_width > furthest {
        furthest = column / band_width
        band_starts.push(y)
      }

      if column / band_width < furthest { is_kept[column] = true }
    }
  }

  (kept, starts) = keep(source, is_kept)
  Columns { source, order, kept, starts, band_starts }
}

// Has a row for each of the columns, from left to right.
pub fn Columns.in_order(take source: Matrix) -> Columns {
  order = Threads.of(List.filled_by(source.width, column => column))
  Columns.new(source, order)
}

pub fn Columns.width(self) -> Size { @source.height() }
pub fn Columns.height(self) -> Size { @order.size() }

// Transposes the band for row y, unless that row is kept or is there already.
pub inline fn Columns.reach(self, y: Size, edit band: Band) {
  proved require @may_use(band)

  claim @may_use(band) and @has_reached(y, band)

  column = @order.get(y)
  if @starts[column] == not_kept and band.number != column / band_width {
    band.load(@source, column / band_width)
  }
}

pub spec fn Columns.has_reached(self, y: Int, band: Band) -> Bool {
  @starts.get(@order.at(y)) != not_kept or band.number == @order.at(y) / band_width
}

pub inline fn Columns.row(self, y: Size, band: Band) -> [u8] {
  proved require @may_use(band), @has_reached(y, band)

  claim result.size == matrix.size_for(@width()) and every i, byte in result { byte == @byte(i, y) }

  column = @order.get(y)
  size = matrix.size_for(@width())
  if @starts[column] != not_kept { return @kept[@starts[column]..][..size] }

  band.rows.chunk(column % band_width, size)
}

// Returns all the rows at once.
pub fn Columns.to_matrix(self) -> Matrix {
  claim result.width == @width() and result.height() == @height()
  claim every y in 0..@height() {
    every x in 0..@width() { result.at(x, y) == @at(x, y) }
  }

  var rows = Matrix.new(@width()), band = Band.new()
  for y in 0..@height() {
    invariant @may_use(band) and rows.width == @width() and rows.height() == y
    invariant every done in 0..y {
      every x in 0..@width() { matrix.is_set(rows.row(done), x) == @at(x, done) }
    }

    @reach(y, edit band)
    rows.push(@row(y, band))
  }

  rows
}

// Fills `out` with whole rows, from row `first` on.
pub simd fn Columns.copy_rows(self, first: Size, edit out: [u8], edit band: Band) {
  spec row_size = matrix.size_for(@width())
  proved require @may_use(band), @width() > 0

  claim every i, byte in out { byte == @byte(i % row_size, first + i / row_size) }
  claim @may_use(band)

  size = matrix.size_for(@width())
  var y = first, at: Size = 0
  if size <= short_row_size and @band_starts.is_empty() {
    // Each row overwrites the extra bytes that were copied with the one before.
    while at + short_row_size <= out.size {
      invariant y >= first and at == (y - first) * size and @has_rows(out, first, at)

      out[at..at + short_row_size].copy_from(@kept[@order.get(y) * size..][..short_row_size])
      (y, at) = (y + 1, at + size)
    }
  }

  while at < out.size {
    invariant y >= first and at == (y - first) * size and @has_rows(out, first, at)

    @reach(y, edit band)
    out[at..at + size].copy_from(@row(y, band))
    (y, at) = (y + 1, at + size)
  }
}

// Returns where the rows end that share a band with row y, and so are best read by one reader, or
// none if there's no band to share.
pub fn Columns.end_of_band(self, y: Size) -> Size? {
  claim if result is some(end) and y < @height() { y < end <= @height() }

  if @band_starts.is_empty() { return none }
  @band_starts.get(@band_starts.partition_point(start => start <= y)) else @height()
}

fn Band.load(edit self, source: Matrix, number: Size) {
  claim @number == number and @is_of(source)

  area = area_of(source, number)
  size = (area.right - area.left) * matrix.size_for(source.height())
  @rows.truncate(size)
  @rows.grow_to(size, 0)
  transpose(source, area, edit @rows)
  @number = number
}

fn area_of(source: Matrix, band: Size) -> Area {
  left = band * band_width
  Area { left, right: min(left + band_width, source.width), top: 0, bottom: source.height() }
}

// Returns the rows for these columns, and where each column's row starts.
fn keep(source: Matrix, is_kept: [Bool]) -> (List<u8>, List<Int>) {
  require is_kept.size == source.width

  claim are_kept(result.0, result.1, source)
  claim if is_kept.all(is_this_kept => is_this_kept) { are_all_kept(result.1, source) }

  size = matrix.size_for(source.height())
  var starts = List.filled(source.width, not_kept), bounds = List<Int>(), total = 0
  for column in 0..source.width {
    invariant total == size_before(is_kept, column, size) and starts.size == source.width

    // Each kept column starts where the earlier ones end.
    invariant every x, start in starts {
      start == if x < column and is_kept[x] { size_before(is_kept, x, size) } else { not_kept }
    }

    invariant bounds.size == (column + band_width - 1) / band_width
    invariant every band, bound in bounds { bound == size_before(is_kept, band * band_width, size) }

    if column % band_width == 0 { bounds.push(total) }
    if is_kept[column] {
      starts[column] = total
      total += size
    }
  }

  bounds.push(total)

  var kept = List.filled(total + short_row_size, u8(0))
  parallel.parts(edit kept, bounds, (number, edit rows) => {
    invariant every x in 0..min(number * band_width, source.width) {
      if is_kept[x] { holds(kept, starts[x], source, x) }
    }

    keep_band(source, number, is_kept, starts, bounds[number], edit rows)
  })

  (kept, starts)
}

// Fills `rows` with a band's kept columns, which begin at `base`.
inline fn keep_band(
  source: Matrix,
  number: Size,
  is_kept: [Bool],
  starts: [Int],
  base: Int,
  edit rows: [u8],
) {
  spec row_size = matrix.size_for(source.height())
  spec left = number * band_width
  spec right = min(left + band_width, source.width)
  proved require starts.size == is_kept.size == source.width
  proved require every x, start in starts {
    start == if is_kept[x] { size_before(is_kept, x, row_size) } else { not_kept }
  }

  proved require base == size_before(is_kept, left, row_size),
    base + rows.size == size_before(is_kept, right, row_size)

  claim every x in left..right {
    if is_kept[x] { holds(rows, starts[x] - base, source, x) }
  }

  (area, size) = (area_of(source, number), matrix.size_for(source.height()))
  prove every x in left..right {
    if is_kept[x] {
      base <= starts[x] <= base + (x - left) * size
        and starts[x] + size <= base + rows.size <= starts[x] + (right - x) * size
    }
  } by {
    sizes_grow(is_kept, left, x, size)
    sizes_grow(is_kept, x + 1, right, size)
  }

  if rows.size == (area.right - area.left) * size {
    transpose(source, area, edit rows)
  } else if not rows.is_empty() {
    var band = Band.new()
    band.load(source, number)
    for x in area.left..area.right {
      invariant every done in left..x {
        if is_kept[done] {
          starts[done] + size <= size_before(is_kept, x, size)
            and holds(rows, starts[done] - base, source, done)
        }
      }

      if not is_kept[x] { continue }
      rows[starts[x] - base..][..size].copy_from(band.rows.chunk(x - area.left, size))
    }
  }
}
