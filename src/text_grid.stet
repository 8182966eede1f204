// Reads and writes a design as text, with a line for each pick and a character for each crossing.
// It's # or 1 where the lengthwise thread is on top, and . or 0 where the crosswise one is.
import io
import system
import ./factors { Factorizer, Factors }
import ./intake { Input, byte_order_mark }
import ./matrix

// Lines and columns are counted from 1.
pub type BadGrid =
  | empty
  | not_a_crossing(line: Int, column: Int)
  | ragged(line: Int, width: Size, first_width: Size)
  | blank(line: Int)

BadGrid is Shown {
  fn text(self) -> Text {
    match self {
      :empty => "it has no crossings"
      :not_a_crossing(line, column) => "line {line}, column {column}: expected #, ., 1 or 0"
      :ragged(line, width, first_width) =>
        "line {line} has {width.with_noun("crossing", "crossings")}, but line 1 has {first_width}"
      :blank(line) => "line {line} is blank"
    }
  }
}

pub fn read_design(take input: Input) -> Factors {
  refuse_other_kinds(edit input.reader)
  var factorizer = read_even_lines(edit input), row = List<u8>()
  var ends = factorizer?.ends() else 0, picks = factorizer?.picks() else 0
  var line_number = picks
  (take input.reader).each_line(f: line => {
    line_number += 1
    if line.is_empty() { return }

    // Blank lines are only allowed at the end, since one between two picks may be a lost pick.
    picks += 1
    if picks < line_number { fail BadGrid.blank(picks) }

    row.grow_to(matrix.size_for(line.size), 0)
    if not parse_row(line, edit row[..matrix.size_for(line.size)]) {
      column = line.find_where(c => not is_crossing(c)) else panic("parse_row saw a bad character")
      fail BadGrid.not_a_crossing(line_number, column + 1)
    }

    if picks == 1 {
      ends = line.size
      factorizer = Factorizer.new(ends)
    }

    if line.size != ends { fail BadGrid.ragged(line_number, line.size, ends) }
    if edit factorizer is some(started) { started.add_pick(row) }
  })

  (factorizer else fail BadGrid.empty).finish()
}

// Lines are read whole, and another kind of file may be one huge line. So this checks its start.
fn refuse_other_kinds(edit input: io.Reader) {
  _ = input.fill(byte_order_mark.size + 1)
  start = input.buffered().strip_prefix(byte_order_mark) else input.buffered()
  column = start.find_where(c => not is_crossing(c)) else return
  if start[column] is not '\r' | '\n' { fail BadGrid.not_a_crossing(1, column + 1) }
}

// Reads a large file's lines for as long as they have the first one's length and ending.
fn read_even_lines(edit input: Input) -> Factorizer? {
  first = try (try input.large_file()).reader().read_until('\n')
  ending = if first.ends_with("\r") { "\r\n" } else { "\n" }
  ends = first.size + 1 - ending.size
  if ends == 0 { return none }

  var factorizer = Factorizer.new(ends)
  picks = input.read_rows(:line(ending), system.no_limit, edit factorizer)
  if picks > 0 { factorizer } else { none }
}

// Replaces `rows` with the lines' crossings. Returns false unless each has this width and ending.
pub simd fn parse_lines(text: [u8], width: Size, ending: [u8], edit rows: List<u8>) -> Bool {
  spec line_count = text.size / (width + ending.size)

  claim if result {
    rows.size == line_count * matrix.size_for(width)
      and every y in 0..line_count { has_line(rows, text, width, ending, y) }
  }

  (stride, size) = (width + ending.size, matrix.size_for(width))
  count = text.size / stride
  rows.truncate(count * size)
  rows.grow_to(count * size, 0)
  for y in 0..count {
    invariant rows.size == count * size
      and every done in 0..y { has_line(rows, text, width, ending, done) }

    line = text.chunk(y, stride)
    if not (parse_row(line[..width], edit rows.chunk(y, size)) and line[width..] == ending) {
      return false
    }
  }

  true
}

// Whether line y has this ending, and row y has its crossings.
spec fn has_line(rows: [u8], text: [u8], width: Size, ending: [u8], y: Int) -> Bool {
  at = y * (width + ending.size)
  at >= 0
    and appears_at(text, ending, at + width)
    and reads_as(text[at..at + width], matrix.row_in(rows, 0, width, y))
}

// Whether a line has nothing but crossings, and they're those of the row.
spec fn reads_as(line: [u8], row: [u8]) -> Bool {
  every x, c in line { stands_for(c, matrix.is_set(row, x)) }
}

spec fn stands_for(c: u8, is_on_top: Bool) -> Bool {
  if is_on_top { c is '#' | '1' } else { c is '.' | '0' }
}

inline fn is_crossing(c: u8) -> Bool { (c == '#') | (c == '.') | ((c | 1) == '1') }

// Fills the row with the line's crossings. Returns false if it has any other character.
simd fn parse_row(line: [u8], edit row: [u8]) -> Bool {
  require row.size == matrix.size_for(line.size)

  claim result == line.all(c => c is '#' | '1' | '.' | '0')
  claim if result { reads_as(line, row) }

  var strays = u64(0)
  whole = line.size / 64
  for i in 0..whole {
    invariant (strays == 0) == every x in 0..64 * i { is_crossing(line[x]) }

    spec before = row
    word = parse_word(line.chunk(i, 64), edit strays)
    row.store_le64(8 * i, word)
    proof one_more_word(row, before, line, word, i)
  }

  if 64 * whole < line.size {
    var last = [u8('.'); 64]
    last[..line.size - 64 * whole].copy_from(line[64 * whole..])
    spec before = row
    word = parse_word(last, edit strays)
    bytes = word.le_bytes()
    row[8 * whole..].copy_from(bytes[..row.size - 8 * whole])
    prove every x in 64 * whole..line.size { line[x] == last[x - 64 * whole] }
    proof one_more_word(row, before, line, word, whole)
  }

  strays == 0
}

// Whether the row's first bits are set just where the line's characters are odd.
spec fn has_odd_ones(row: [u8], line: [u8], count: Int) -> Bool {
  every x in 0..min(count, line.size) { matrix.is_set(row, x) == ((line[x] & 1) == 1) }
}

proof fn one_more_word(row: [u8], before: [u8], line: [u8], word: u64, i: Int) {
  require 0 <= 8 * i <= row.size == before.size, line.size <= 8 * row.size
  require has_odd_ones(before, line, 64 * i), row[..8 * i] == before[..8 * i]
  require every k in 0..8 {
    8 * i + k >= row.size or row[8 * i + k] == u8.wrap(word >> (8 * k))
  }

  require every k in 0..min(64, line.size - 64 * i) {
    has_bit(word, k ^ 7) == ((line[64 * i + k] & 1) == 1)
  }

  claim has_odd_ones(row, line, 64 * i + 64)

  prove every x in 64 * i..min(64 * i + 64, line.size) {
    matrix.is_set(row, x) == ((line[x] & 1) == 1)
  } by {
    k = x - 64 * i
    prove has_bit(word, k ^ 7) == ((line[64 * i + k] & 1) == 1)
    prove has_bit(word, k ^ 7) == has_bit(u8.wrap(word >> (8 * (k / 8))), 7 - k % 8) by bits
  }
}

// Returns eight bytes of a row, and sets a bit of `strays` for each character that's no crossing.
inline fn parse_word(text: [u8], edit strays: u64) -> u64 {
  require text.size == 64

  claim every k, c in text { has_bit(result, k ^ 7) == ((c & 1) == 1) }
  claim (strays == 0) == (old strays == 0 and every c in text { is_crossing(c) })

  var chars = [u8(0); 64], turned = [u8(0); 64], on_top = u64(0), bad = u64(0)
  for k in 0..64 { chars[k] = text[k] }
  for k in 0..64 { turned[k] = chars[k ^ 7] }

  // Of the four characters, # and 1 are the odd ones.
  for k in 0..64 {
    on_top |= if (turned[k] & 1) == 1 { u64(1) << k } else { 0 }
  }

  for k in 0..64 {
    bad |= if is_crossing(chars[k]) { 0 } else { u64(1) << k }
  }

  prove every k in 0..64 { has_bit(on_top, k) == ((turned[k] & 1) == 1) }

  strays |= bad
  on_top
}

// Fills `out` with a row's line, from column `start` on. The column after the last is the line's
// end.
pub simd fn format_line(row: [u8], width: Size, start: Size, edit out: [u8]) {
  require row.size == matrix.size_for(width), start + out.size <= width + 1

  claim every i, c in out {
    c == if start + i == width { '\n' } else { char_for(row, start + i) }
  }

  end = min(start + out.size, width)
  first_word = min(start.round_up(8), end)
  word_count = (end - first_word) / 64
  for x in start..first_word { out[x - start] = char_at(row, x) }

  for i in 0..word_count {
    invariant has_chars(out, row, start, first_word + 64 * i)

    x = first_word + 64 * i
    word = row.load_le64(x / 8)
    proof word_has_bits(word, row, x)
    format_word(word, edit out[x - start..x - start + 64])
  }

  rest = first_word + 64 * word_count
  if rest < end {
    var last = [u8(0); 64]
    word = row[rest / 8..].first_items(8).load_le64_padded()
    proof word_has_bits(word, row, rest)
    format_word(word, edit last)
    out[rest - start..end - start].copy_from(last[..end - rest])
  }

  if end < start + out.size { out[end - start] = '\n' }
}

spec fn char_for(row: [u8], x: Int) -> u8 {
  if matrix.is_set(row, x) { '#' } else { '.' }
}

spec fn has_chars(out: [u8], row: [u8], start: Int, end: Int) -> Bool {
  end - start <= out.size and every i in 0..end - start { out[i] == char_for(row, start + i) }
}

// A word of a row's bytes from column x on has column x + k at bit `k ^ 7`.
proof fn word_has_bits(word: u64, row: [u8], x: Int) {
  require x >= 0,
    x % 8 == 0,
    every i in 0..8 { u8.wrap(word >> (8 * i)) == (row.get(x / 8 + i) else 0) }

  claim every k in 0..64 { has_bit(word, k ^ 7) == matrix.is_set(row, x + k) } by {
    prove u8.wrap(word >> (8 * (k / 8))) == (row.get((x + k) / 8) else 0)
    prove has_bit(word, k ^ 7) == has_bit(u8.wrap(word >> (8 * (k / 8))), 7 - k % 8) by bits
  }
}

inline fn char_at(row: [u8], x: Size) -> u8 {
  claim result == char_for(row, x)

  if (row[x / 8] & matrix.column_bit(x)) != 0 { '#' } else { '.' }
}

inline fn format_word(word: u64, edit text: [u8]) {
  require text.size == 64

  claim every k, c in text {
    c == if has_bit(word, k ^ 7) { '#' } else { '.' }
  }

  var turned = [u8(0); 64], chars = [u8(0); 64]
  for k in 0..64 {
    turned[k] = if ((word >> k) & 1) == 1 { '#' } else { '.' }
  }

  for k in 0..64 { chars[k] = turned[k ^ 7] }
  for k in 0..64 { text[k] = chars[k] }
}
