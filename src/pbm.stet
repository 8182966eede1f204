// Reads and writes a design as a PBM picture, in which a black pixel (a 1) is a crossing where the
// lengthwise thread is on top. It reads the raw form, P4, and the plain one, P1, and writes P4.
import io
import ./columns { Columns }
import ./contents { Contents }
import ./factors { Factorizer, Factors }
import ./intake { Input }
import ./matrix

// A row is read in pieces, so a false width in the header can't use up the memory.
const piece_size = 32 * 1024

pub table BadPicture | message: Str {
  bad_header         | "expected a PBM header: P1 or P4, a width and a height"
  empty              | "it has no crossings"
  not_a_crossing     | "a plain PBM picture can only have 0 and 1"
  cut_short          | "the picture is cut short"
  extra_data         | "there's more after the picture's last row"
}

// Every kind of Netpbm picture starts with a P, and no text grid does.
pub fn is_picture(edit input: io.Reader) -> Bool { peek(edit input) == 'P' }

pub fn read_design(take input: Input) -> Factors {
  (is_raw, ends, picks) = read_header(edit input.reader)
  var factorizer = Factorizer.new(ends), row = List<u8>()
  done = if is_raw { input.read_rows(:bits, picks, edit factorizer) } else { 0 }
  edit rest = input.reader
  for _ in done..picks {
    row.clear()
    if is_raw {
      read_raw_row(edit rest, ends, edit row)
    } else {
      read_plain_row(edit rest, ends, edit row)
    }

    factorizer.add_pick(row)
  }

  // A file may hold several pictures, and packing just the first would lose the others.
  extra = if is_raw { peek(edit rest) } else { next_visible(edit rest) }
  if extra is not none { fail BadPicture.extra_data }
  factorizer.finish()
}

// Returns whether the picture is raw, its width and its height.
fn read_header(edit input: io.Reader) -> (Bool, Size, Size) {
  _ = input.fill(2)
  is_raw = input.buffered().starts_with("P4")
  if not (is_raw or input.buffered().starts_with("P1")) { fail BadPicture.bad_header }
  input.skip(2)
  gap = next_char(edit input) else fail BadPicture.cut_short
  if not gap.is_space() { fail BadPicture.bad_header }

  ends = read_number(edit input)
  picks = read_number(edit input)
  if ends == 0 or picks == 0 { fail BadPicture.empty }
  (is_raw, ends, picks)
}

pub fn contents_of(take design: Columns) -> Contents {
  Contents {
    head: "P4\n{design.width()} {design.height()}\n".into_bytes(),
    rows: design,
    form: :bits,
  }
}

fn read_raw_row(edit input: io.Reader, ends: Size, edit row: List<u8>) {
  row_size = matrix.size_for(ends)
  for at in 0..row_size by piece_size {
    size = min(piece_size, row_size - at)
    if input.fill(size) < size { fail BadPicture.cut_short }
    row.extend(input.buffered()[..size])
    input.skip(size)
  }

  matrix.clear_padding(edit row, ends)
}

// This loops over the reader's buffer itself, since moving the reader for each byte is slow.
fn read_plain_row(edit input: io.Reader, ends: Size, edit row: List<u8>) {
  var x = 0, is_in_comment = false
  while x < ends {
    if input.fill(1) == 0 { fail BadPicture.cut_short }

    var used = 0
    for c in input.buffered() {
      used += 1
      if is_in_comment {
        is_in_comment = not ends_comment(c)
      } else if c is '0' | '1' {
        if x % 8 == 0 { row.push(0) }
        row[x / 8] |= matrix.column_bit(x) * (c - '0')
        x += 1
        if x == ends { break }
      } else if c == '#' {
        is_in_comment = true
      } else if not c.is_space() {
        fail BadPicture.not_a_crossing
      }
    }

    input.skip(used)
  }
}

// Reads a number and the one space after it. A raw picture's first byte may look like another.
fn read_number(edit input: io.Reader) -> Size {
  var number: Size = 0
  var c = next_visible(edit input) else fail BadPicture.cut_short
  while not c.is_space() {
    digit = c.to_digit(10) else fail BadPicture.bad_header
    number = Size.of(10 * number + digit) else fail BadPicture.bad_header
    c = next_char(edit input) else fail BadPicture.cut_short
  }

  number
}

inline fn next_visible(edit input: io.Reader) -> u8? {
  loop {
    c = try next_char(edit input)
    if not c.is_space() { return c }
  }
}

// A comment, which starts with #, counts as the line ending that closes it.
inline fn next_char(edit input: io.Reader) -> u8? {
  var is_in_comment = false
  loop {
    c = try peek(edit input)
    input.skip(1)
    if c == '#' { is_in_comment = true }
    if not is_in_comment or ends_comment(c) { return c }
  }
}

fn ends_comment(c: u8) -> Bool { c is '\n' | '\r' }

inline fn peek(edit input: io.Reader) -> u8? {
  _ = input.fill(1)
  input.buffered().first()
}
