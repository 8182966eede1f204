// The bytes of a file that's to be written, which are made a piece at a time, in any order.
import ./checksum
import ./columns { Band, Columns }
import ./matrix
import ./text_grid

// Pieces are this long unless a test says otherwise. One fits in a core's own cache.
pub const piece_size = 1 << 19

pub type Form = bits | text

// The head, a line for each row, and perhaps the checksum of those.
pub data Contents { head: List<u8> = [], rows: Columns, form: Form, has_checksum: Bool = false }

pub fn Contents.size(self) -> Int { @body_size() + Int(@has_checksum) * checksum.size }

// Returns the size without the checksum.
pub fn Contents.body_size(self) -> Int { @head.size + @rows.height() * @line_size() }

// Fills `out` with the body's bytes from `start` on. Returns their share of the checksum, if any.
pub fn Contents.fill(self, start: Int, edit out: [u8], edit band: Band) -> u32 {
  require 0 <= start <= @body_size() - out.size
  proved require @rows.may_use(band)

  claim @rows.may_use(band)

  line_size = @line_size()
  head = @head[min(start, @head.size)..].first_items(out.size)
  out[..head.size].copy_from(head)

  var done = head.size
  while done < out.size {
    at = start + done - @head.size
    (y, x) = (at / line_size, at % line_size)
    edit rest = out[done..]
    if @form is :bits and x == 0 and rest.size >= line_size {
      size = rest.size / line_size * line_size
      @rows.copy_rows(y, edit rest[..size], edit band)
      done += size
    } else {
      size = min(line_size - x, rest.size)
      @rows.reach(y, edit band)
      row = @rows.row(y, band)
      match @form {
        :bits => rest[..size].copy_from(row[x..x + size])
        :text => text_grid.format_line(row, @rows.width(), x, edit rest[..size])
      }

      done += size
    }
  }

  if @has_checksum { checksum.share(out, @body_size() - start - out.size) } else { 0 }
}

// Returns the first offset from `at` on at which another writer could take over, without having to
// transpose the same band again.
pub fn Contents.next_break(self, at: Int) -> Int {
  if at >= @body_size() { return @body_size() }
  if at <= @head.size { return at }
  end = @rows.end_of_band((at - 1 - @head.size) / @line_size()) else return at
  @head.size + end * @line_size()
}

// Calls `add` with all the bytes, in order.
pub fn Contents.write<E>(self, add: fn([u8]) fails E, max_piece: Size = piece_size) {
  var buffer = List.filled(min(max_piece, @body_size()), u8(0)), band = Band.new(), sum = u32(0)
  for start in 0..@body_size() by max_piece {
    edit piece = buffer.first_items(@body_size() - start)
    sum ^= @fill(start, edit piece, edit band)
    add(piece)
  }

  if @has_checksum { add(sum.le_bytes()) }
}

fn Contents.line_size(self) -> Int {
  match @form {
    :bits => matrix.size_for(@rows.width())
    :text => @rows.width() + 1
  }
}
