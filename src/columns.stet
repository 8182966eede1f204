// Reads a matrix's columns as rows, in a given order, without holding all of its transposition.
//
// Columns are transposed a *band* at a time, as the order reaches them. Only those that the order
// comes back to, after it has reached a later band, are transposed beforehand and kept. A design's
// threads are numbered as they first appear, so if nearly all are different, nearly none are kept.
import parallel
import ./matrix { Matrix }
import ./threads { Threads }
import ./transposition { Area, transpose }

const band_width = transposition.tile_size
const not_kept = -1
const no_band = -1

// A row of up to this many bytes is copied as one vector.
const short_row_size = 32

pub type Columns {
  source: Matrix,
  order: Threads,           // the column for each row
  kept: List<u8>,           // the kept rows, and then spare bytes for copying a short one
  starts: List<Int>,        // where each column is in `kept`
  band_starts: List<Size>,  // the rows that reach a later band, or none if all columns are kept
}

// The band that was transposed last. Each reader has its own.
pub type Band { number: Int = no_band, rows: List<u8> = [] }

pub fn Band.new() -> Band { Band {} }

pub fn Columns.new(take source: Matrix, take order: Threads) -> Columns {
  // If columns are used twice or more on average, it isn't worth looking for those that aren't.
  keeps_all = order.size() >= 2 * source.width
  var is_kept = List.filled(source.width, keeps_all), band_starts = List<Size>()
  if not keeps_all {
    var furthest = no_band
    for y in 0..order.size() {
      column = order.get(y)
      if column / band_width > furthest {
        furthest = column / band_width
        band_starts.push(y)
      }

      if column / band_width < furthest { is_kept[column] = true }
    }
  }

  (kept, starts) = keep(source, is_kept)
  Columns { source, order, kept, starts, band_starts }
}

pub fn Columns.width(self) -> Size { @source.height() }
pub fn Columns.height(self) -> Size { @order.size() }

pub inline fn Columns.with_row(self, y: Size, edit band: Band, visit: fn([u8])) {
  column = @order.get(y)
  size = matrix.size_for(@width())
  if @starts[column] != not_kept { return visit(@kept[@starts[column]..][..size]) }

  if band.number != column / band_width { band.load(@source, column / band_width) }
  visit(band.rows.chunk(column % band_width, size))
}

// Fills `out` with whole rows, from row `first` on.
pub simd fn Columns.copy_rows(self, first: Size, edit out: [u8], edit band: Band) {
  size = matrix.size_for(@width())
  var y = first, at: Size = 0
  if size <= short_row_size and @band_starts.is_empty() {
    // Each row overwrites the extra bytes that were copied with the one before.
    while at + short_row_size <= out.size {
      out[at..at + short_row_size].copy_from(@kept[@order.get(y) * size..][..short_row_size])
      (y, at) = (y + 1, at + size)
    }
  }

  while at < out.size {
    @with_row(y, edit band, row => out[at..at + size].copy_from(row))
    (y, at) = (y + 1, at + size)
  }
}

// Returns where the rows end that share a band with row y, and so are best read by one reader, or
// none if there's no band to share.
pub fn Columns.end_of_band(self, y: Size) -> Size? {
  if @band_starts.is_empty() { return none }
  @band_starts.get(@band_starts.partition_point(start => start <= y)) else @height()
}

fn Band.load(edit self, source: Matrix, number: Size) {
  area = area_of(source, number)
  size = (area.right - area.left) * matrix.size_for(source.height())
  @rows.grow_to(size, 0)
  transpose(source, area, edit @rows[..size])
  @number = number
}

fn area_of(source: Matrix, band: Size) -> Area {
  left = band * band_width
  Area { left, right: min(left + band_width, source.width), top: 0, bottom: source.height() }
}

// Returns the rows for these columns, and where each column's row starts.
fn keep(source: Matrix, is_kept: [Bool]) -> (List<u8>, List<Int>) {
  size = matrix.size_for(source.height())
  var starts = List.filled(source.width, not_kept), bounds = List<Int>(), total = 0
  for column in 0..source.width {
    if column % band_width == 0 { bounds.push(total) }
    if is_kept[column] {
      starts[column] = total
      total += size
    }
  }

  bounds.push(total)
  var kept = List.filled(total + short_row_size, u8(0))
  parallel.parts(edit kept, bounds, (number, edit rows) => {
    area = area_of(source, number)
    if rows.size == (area.right - area.left) * size {
      transpose(source, area, edit rows)
    } else if not rows.is_empty() {
      var band = Band.new()
      band.load(source, number)
      for i, start in starts[area.left..area.right] {
        if start == not_kept { continue }
        rows[start - bounds[number]..][..size].copy_from(band.rows.chunk(i, size))
      }
    }
  })

  (kept, starts)
}
