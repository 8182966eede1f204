// Designs, sequences and packed files that the other tests share.
import crc
import leb128
import random
import ./bit_stream { Writer }
import ./columns { Band, Columns }
import ./contents
import ./factors { Factorizer, Factors }
import ./matrix { Matrix }
import ./output { Output }
import ./packed
import ./ranges { Span }
import ./sequence { Part, Turn }
import ./sequence_code
import ./threads { Threads }
import ./wif_writer { Layout }

// Builds a matrix one bit at a time.
pub fn grid_of(width: Size, height: Size, is_set: fn(Size, Size) -> Bool) -> Matrix {
  var grid = Matrix.new(width)
  for y in 0..height {
    var row = List.filled((width + 7) / 8, u8(0))
    for x in 0..width {
      if is_set(x, y) { row[x / 8] |= u8(1) << (7 - x % 8) }
    }

    grid.push(row)
  }

  grid
}

pub fn noise(width: Size, height: Size, seed: u64) -> Matrix {
  var rng = random.new(seed)
  grid_of(width, height, (_, _) => rng.below(2) == 1)
}

// Each line is a pick, with # where the end is on top.
pub fn drawn(lines: [Str]) -> Matrix {
  grid_of(lines[0].size, lines.size, (x, y) => lines[y][x] == '#')
}

// The table has a column for each shaft of the warp, and a row for each lift of the weft.
pub fn woven(warp: [Size], weft: [Size], crossings: Matrix) -> Matrix {
  grid_of(warp.size, weft.size, (x, y) => crossings.bit(warp[x], weft[y]))
}

// Both of its sequences are patterned, and it needs at most this many shafts and lifts.
pub fn dobby(ends: Size, picks: Size, shafts: Size, lifts: Size, seed: u64) -> Matrix {
  (warp, weft) = (patterned(ends, shafts, seed), patterned(picks, lifts, seed +% 1))
  woven(warp, weft, noise(shafts, lifts, seed))
}

pub fn cropped(design: Matrix, ends: Span, picks: Span) -> Matrix {
  grid_of(ends.size(), picks.size(), (x, y) => design.bit(ends.start + x, picks.start + y))
}

// It has at least one thread, and often reaches an edge.
pub fn random_span(count: Size, edit rng: random.Rng) -> Span {
  start = if rng.below(4) == 0 { 0 } else { rng.below(count) }
  Span { start, end: if rng.below(4) == 0 { count } else { start + 1 + rng.below(count - start) } }
}

pub fn factorize(design: Matrix) -> Factors {
  var factorizer = Factorizer.new(design.width)
  for y in 0..design.height() { factorizer.add_pick(design.row(y)) }
  factorizer.finish()
}

pub fn packed_bytes(factors: Factors, piece_size: Size = contents.piece_size) -> List<u8> {
  Output.rows(packed.encode(packed.outline_of(factors), factors)).to_bytes(piece_size)
}

pub fn rows_of(grid: Matrix) -> Columns {
  Columns.in_order(grid_of(grid.height(), grid.width, (x, y) => grid.bit(y, x)))
}

pub fn matrix_of(rows: Columns) -> Matrix {
  var grid = Matrix.new(rows.width()), band = Band.new()
  for y in 0..rows.height() {
    rows.reach(y, edit band)
    grid.push(rows.row(y, band))
  }

  grid
}

pub fn rebuild(factors: Factors) -> Matrix {
  matrix_of(Columns.new(table_of(factors).with_rows(factors.warp.list()), factors.weft))
}

pub fn table_of(factors: Factors) -> Matrix {
  matrix_of(Columns.new(factors.lifts, factors.first_ends))
}

pub fn text_of(design: Matrix, on_top: Str, below: Str) -> Text {
  var text = ""
  for y in 0..design.height() {
    for x in 0..design.width {
      text.add(if design.bit(x, y) { on_top } else { below })
    }

    text.add("\n")
  }

  text
}

pub fn raw_picture(design: Matrix) -> List<u8> {
  var bytes = copy "P4\n{design.width} {design.height()}\n".bytes
  for y in 0..design.height() {
    for x in 0..design.width {
      if x % 8 == 0 { bytes.push(0) }
      if design.bit(x, y) { bytes[bytes.size - 1] += u8(128) >> (x % 8) }
    }
  }

  bytes
}

// Calls `visit` with every sequence of this length over this many groups.
pub fn each_sequence(length: Size, group_count: Size, visit: fn([Size])) {
  for code in 0..group_count.pow(length) {
    visit(List.filled_by(length, i => Size(code / group_count.pow(i) % group_count)))
  }
}

// Grows a sequence by repeating and reflecting parts of itself, as a designer would.
pub fn patterned(length: Size, group_count: Size, seed: u64) -> List<Size> {
  var rng = random.new(seed), threads: List<Size> = [0]
  while threads.size < length {
    body = copy threads[rng.below(threads.size)..]
    match rng.below(4) {
      0 => for i in 0..rng.below(3 * body.size) { threads.push(body[i % body.size]) }
      1 => threads.extend(body[..body.size - rng.below(2)].reversed())
      2 => for group in rng.below(group_count)..group_count { threads.push(group) }
      else => threads.push(rng.below(group_count))
    }
  }

  threads.truncate(length)
  threads
}

// Stripes that each repeat a motif from a small stock: a straight, a point, a mirror or no pattern.
pub fn striped(length: Size, group_count: Size, max_motif: Size, seed: u64) -> List<Size> {
  var rng = random.new(seed), threads = List<Size>()
  stock = List.filled_by(6, _ => {
    (size, first, kind) = (1 + rng.below(max_motif), rng.below(group_count), rng.below(4))
    List.filled_by(size, i => {
      step = [i, min(i, size - i), min(i, size - 1 - i), rng.below(group_count)][kind]
      Size((first + step) % group_count)
    })
  })

  while threads.size < length { threads.extend(stock[rng.below(6)].repeat(1 + rng.below(4))) }

  threads.truncate(length)
  threads
}

// Short lists of numbers from 1 to `highest`, which may be empty, unsorted or have repeats.
pub fn random_lists(count: Size, highest: Size, edit rng: random.Rng) -> List<List<Size>> {
  max_size = 1 + rng.below(4)
  List.filled_by(count, _ => {
    List.filled_by(rng.below(max_size + 1), _ => Size(1 + rng.below(highest)))
  })
}

// These build parts from plain lists.
pub fn listed(threads: [Size]) -> Part { :listed(Threads.of(threads)) }
pub fn repeat(body: List<Part>, length: Size) -> Part { :repeat(Frozen.of(body), length) }
pub fn reversal(body: List<Part>, turn: Turn) -> Part { :reversal(Frozen.of(body), turn) }

// Parts of every kind, with up to this many levels of bodies. They may leave some groups out.
pub fn nested_parts(levels: Size, group_count: Size, edit rng: random.Rng) -> List<Part> {
  List.filled_by(1 + rng.below(3), _ => match rng.below(if levels == 0 { 2 } else { 4 }) {
    0 => listed(List.filled_by(1 + rng.below(4), _ => Size(rng.below(group_count))))
    1 => {
      first = rng.below(group_count)
      Part.straight(first, (first - 4 + rng.below(9)).clamp(0, group_count - 1))
    }
    2 => {
      body = nested_parts(levels - 1, group_count, edit rng)
      period = sequence.length_of(body)
      repeat(body, period + rng.below(2 * period))
    }
    else => reversal(nested_parts(levels - 1, group_count, edit rng), Turn.all[rng.below(2)])
  })
}

// A packed file with a good checksum, which `pack` may never write. The table has a row for each
// shaft.
pub fn forged(warp: Part, weft: Part, crossings: Matrix) -> List<u8> {
  (shafts, lifts) = (crossings.height(), crossings.width)
  var file = concat(["WEAV", [1]]), sequences = Writer.new()
  for count in [sequence.length_of([warp]), sequence.length_of([weft]), shafts, lifts] {
    leb128.put(edit file, u64(count))
  }

  sequence_code.write(edit sequences, [warp], shafts)
  sequence_code.write(edit sequences, [weft], lifts)
  file.extend(sequences.finish())
  for shaft in 0..shafts { file.extend(crossings.row(shaft)) }
  concat([file, crc.crc32c(0, file).le_bytes()])
}

// What `unpack --wif` should write before the threading.
pub fn loom_file_header(
  layout: Layout,
  shafts: Size,
  treadles: Size,
  ends: Size,
  picks: Size,
) -> Text {
  lists = match layout {
    :lift_plan => "LIFTPLAN=true"
    :tieup => "TIEUP=true\nTREADLING=true"
  }

  "[WIF]\nVersion=1.1\nDate=April 20, 1997\nDevelopers=weave\nSource Program=weave\n"
    + "[CONTENTS]\nWEAVING=true\nWARP=true\nWEFT=true\nTHREADING=true\n{lists}\n"
    + "[WEAVING]\nShafts={shafts}\nTreadles={treadles}\nRising Shed=true\n"
    + "[WARP]\nThreads={ends}\n[WEFT]\nThreads={picks}\n"
}
