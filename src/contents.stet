// The bytes of a file that's to be written, which are made a piece at a time, in any order.
import crc
import ./checksum
import ./columns { Band, Columns }
import ./matrix
import ./text_grid

// Pieces are this long unless a test says otherwise. One fits in a core's own cache.
pub const piece_size = 1 << 19

pub type Form = bits | text

// The head, a line for each row, and perhaps the checksum of those.
pub data Contents { head: List<u8> = [], rows: Columns, form: Form, has_checksum: Bool = false }

pub fn Contents.size(self) -> Int {
  claim result == @bytes().size

  @body_size() + Int(@has_checksum) * checksum.size
}

// Returns the size without the checksum.
pub fn Contents.body_size(self) -> Int { @head.size + @rows.height() * @line_size() }

// The whole file.
pub spec fn Contents.bytes(self) -> [u8] {
  if @has_checksum { @body() + crc.crc32c_of(0, @body()).le_bytes() } else { @body() }
}

pub spec fn Contents.body(self) -> [u8] {
  range_list(0, @head.size + @rows.height() * @line_size()).map(at => @byte(at))
}

spec fn Contents.byte(self, at: Int) -> u8 {
  if at < @head.size or @line_size() == 0 { return @head.get(at) else 0 }
  @line_byte((at - @head.size) % @line_size(), (at - @head.size) / @line_size())
}

spec fn Contents.line_byte(self, x: Int, y: Int) -> u8 {
  match @form {
    :bits => @rows.byte(x, y)
    :text => if x == @rows.width() { '\n' } else if @rows.at(x, y) { '#' } else { '.' }
  }
}

pub proof fn starts_with_head(file: Contents) { claim file.head.is_prefix_of(file.bytes()) }

// After the head, a file of bits has each row's crossings, and then zeros.
pub proof fn has_rows_as_bits(file: Contents, y: Int) {
  size = matrix.size_for(file.rows.width())
  row = matrix.row_in(file.bytes(), file.head.size, file.rows.width(), y)

  require file.form is :bits, 0 <= y < file.rows.height()

  claim row.size == size
  claim every x in 0..8 * size { matrix.is_set(row, x) == file.rows.at(x, y) } by {
    index_splits(y, x / 8, size)
    prove row[x / 8] == file.rows.byte(x / 8, y)
  }

  mul_monotonic(y + 1, file.rows.height(), size)
}

// After the head, a file of text has each row's crossings, and then a line ending.
pub proof fn has_rows_as_text(file: Contents, y: Int) {
  width = file.rows.width()
  start = file.head.size + y * (width + 1)

  require file.form is :text, 0 <= y < file.rows.height()

  claim file.body().size == file.head.size + file.rows.height() * (width + 1)
  claim every x in 0..=width {
    file.body().get(start + x)
      == if x == width { '\n' } else if file.rows.at(x, y) { '#' } else { '.' }
  } by {
    index_splits(y, x, width + 1)
  }

  mul_monotonic(y + 1, file.rows.height(), width + 1)
}

// Fills `out` with the body's bytes from `start` on. Returns their share of the checksum, if any.
pub fn Contents.fill(self, start: Int, edit out: [u8], edit band: Band) -> u32 {
  require 0 <= start <= @body_size() - out.size
  proved require @rows.may_use(band)

  claim out == @body()[start..start + out.size]
  claim if @has_checksum {
    result == checksum.share_of(@body(), start, start + out.size)
  }

  claim @rows.may_use(band)

  head = @head[min(start, @head.size)..].first_items(out.size)
  out[..head.size].copy_from(head)

  var done = head.size
  while done < out.size {
    invariant done == out.size or (done < out.size and start + done >= @head.size)
    invariant @rows.may_use(band) and every i in 0..done { out[i] == @byte(start + i) }

    done += @fill_lines(start + done - @head.size, edit out[done..], edit band)
  }

  prove out == @body()[start..start + out.size]
  proof checksum.is_share(@body(), start, start + out.size)
  if @has_checksum { checksum.share(out, @body_size() - start - out.size) } else { 0 }
}

// Fills the start of `out` with whole rows, or else with part of a line, from `at` bytes after the
// head. Returns how many bytes that is.
inline fn Contents.fill_lines(self, at: Size, edit out: [u8], edit band: Band) -> Size {
  proved require @rows.may_use(band)

  claim result <= out.size and every i in 0..result { out[i] == @byte(@head.size + at + i) }
  claim @rows.may_use(band)

  line_size = @line_size()
  (y, x) = (at / line_size, at % line_size)
  if @form is :bits and x == 0 and out.size >= line_size {
    size = out.size / line_size * line_size
    @rows.copy_rows(y, edit out[..size], edit band)

    return size
  }

  size = min(line_size - x, out.size)
  @rows.reach(y, edit band)
  row = @rows.row(y, band)
  prove every column in 0..@rows.width() { matrix.is_set(row, column) == @rows.at(column, y) }

  match @form {
    :bits => out[..size].copy_from(row[x..x + size])
    :text => text_grid.format_line(row, @rows.width(), x, edit out[..size])
  }

  size
}

// Returns the first offset from `at` on at which another writer could take over, without having to
// transpose the same band again.
pub fn Contents.next_break(self, at: Int) -> Int {
  claim min(at, @body_size()) <= result <= @body_size()

  if at >= @body_size() { return @body_size() }
  if at <= @head.size { return at }
  end = @rows.end_of_band((at - 1 - @head.size) / @line_size()) else return at
  @head.size + end * @line_size()
}

// Calls `add` with all the bytes, in order.
pub fn Contents.write<E>(self, add: fn([u8]) fails E, max_piece: Size = piece_size) {
  require max_piece > 0

  // Each piece is the file's next bytes, and the last one reaches its end.
  claim before hand_over(piece, at, _) { has_handed_over(at) and appears_at(@bytes(), piece, at) }
  claim if succeeds { has_handed_over(@bytes().size) }

  var buffer = List.filled(min(max_piece, @body_size()), u8(0)), band = Band.new()
  var done = 0, sum = u32(0)
  while done < @body_size() {
    invariant 0 <= done <= @body_size() and has_handed_over(done) and @rows.may_use(band)
    invariant if @has_checksum { sum == checksum.share_of(@body(), 0, done) }

    edit piece = buffer.first_items(@body_size() - done)
    sum ^= @fill(done, edit piece, edit band)
    done = hand_over(piece, done, add)
  }

  proof checksum.shares_make_checksum(@body())
  if @has_checksum { _ = hand_over(sum.le_bytes(), done, add) }
}

// A claim can't name the calls of `add`, so they all go through here. Returns where the piece ends.
fn hand_over<E>(piece: [u8], at: Int, add: fn([u8]) fails E) -> Int {
  add(piece)
  at + piece.size
}

spec fn has_handed_over(size: Int) -> Bool {
  (size == 0 and not hand_over called) or last hand_over returned size
}

fn Contents.line_size(self) -> Int {
  match @form {
    :bits => matrix.size_for(@rows.width())
    :text => @rows.width() + 1
  }
}
