// Writes a packed design as a loom file (WIF).
//
// A lift plan may be larger than the whole grid, so it's made a piece at a time.
import ./columns { Band, Columns }
import ./matrix
import ./packed { Packed }
import ./sequence
import ./threads { Threads }

// Until this many bytes of them are kept, each lift's list of shafts is kept for its later picks.
const max_kept_size = 32 << 20

pub table Layout | contents: Str {
  lift_plan      | "LIFTPLAN=true"
  tieup          | "TIEUP=true\nTREADLING=true"
}

pub type LoomFile {
  layout: Layout,
  warp: Threads,
  weft: Threads,
  lift_count: Size,
  raised: Columns,  // a row of shafts for each line of the lift plan or the tie-up
}

pub spec fn LoomFile.size(self) -> (Int, Int) { (@warp.size(), @weft.size()) }

// Whether end x's shaft is raised at pick y.
pub spec fn LoomFile.at(self, x: Int, y: Int) -> Bool {
  @raised.at(@warp.at(x), if @layout is :tieup { @weft.at(y) } else { y })
}

pub fn LoomFile.new(take design: Packed, layout: Layout) -> LoomFile {
  // It has the design's two sequences, and each line's row is the table's for its lift.
  claim result.warp.items() == (old design).warp()
  claim result.weft.items() == (old design).weft()
  claim result.raised.width() == old design.outline.shafts
  claim result.raised.height()
    == if layout is :tieup { old design.outline.lifts } else { result.weft.size() }
  claim every y in 0..result.raised.height() {
    lift = if layout is :tieup { y } else { result.weft.at(y) }
    every shaft: Size {
      result.raised.at(shaft, y) == (old design).crossings.at(lift, shaft)
    }
  }

  // So it weaves the design.
  claim every x in 0..result.warp.size() {
    every y in 0..result.weft.size() { result.at(x, y) == (old design).at(x, y) }
  }

  (warp, weft) = (sequence.expand(design.outline.warp), sequence.expand(design.outline.weft))
  lift_count = design.outline.lifts
  raised = match layout {
    :lift_plan => Columns.new(design.crossings, weft)
    :tieup => Columns.in_order(design.crossings)
  }

  LoomFile { layout, warp, weft, lift_count, raised }
}

// Calls `add` with all the bytes, in order. A piece ends with the line that fills it.
pub fn LoomFile.write<E>(self, add: fn([u8]) fails E, piece_size: Size) {
  var piece = Piece { text: @header(), full_size: piece_size }
  piece.add_threads("THREADING", @warp, add)
  match @layout {
    :lift_plan => @add_lift_plan(edit piece, add)
    :tieup => {
      @add_tieup(edit piece, add)
      piece.add_threads("TREADLING", @weft, add)
    }
  }

  add(piece.text)
}

// The date is that of WIF's version 1.1.
fn LoomFile.header(self) -> Text {
  shafts = @raised.width()
  treadles = if @layout is :tieup { @lift_count } else { shafts }
  """
    [WIF]
    Version=1.1
    Date=April 20, 1997
    Developers=weave
    Source Program=weave
    [CONTENTS]
    WEAVING=true
    WARP=true
    WEFT=true
    THREADING=true
    {@layout.contents}
    [WEAVING]
    Shafts={shafts}
    Treadles={treadles}
    Rising Shed=true
    [WARP]
    Threads={@warp.size()}
    [WEFT]
    Threads={@weft.size()}

    """
}

fn LoomFile.add_lift_plan<E>(self, edit piece: Piece, add: fn([u8]) fails E) {
  var kept = Map<Size, Text>(), kept_size = 0, band = Band.new()
  piece.text.add("[LIFTPLAN]\n")
  for y in 0..@weft.size() {
    lift = @weft.get(y)
    if kept.get(lift) is some(known) {
      piece.add_line(y, known, add)
      continue
    }

    // A list that's shorter than its row is always kept, or time could go by the whole grid.
    list = list_text(@raised_shafts(y, edit band))
    piece.add_line(y, list, add)
    if kept_size < max_kept_size or list.size < matrix.size_for(@raised.width()) {
      kept_size += list.size
      kept[lift] = list
    }
  }
}

fn LoomFile.add_tieup<E>(self, edit piece: Piece, add: fn([u8]) fails E) {
  var band = Band.new()
  piece.text.add("[TIEUP]\n")
  for lift in 0..@lift_count {
    piece.add_line(lift, list_text(@raised_shafts(lift, edit band)), add)
  }
}

// Returns the shafts for one line of the lift plan or the tie-up, in ascending order.
fn LoomFile.raised_shafts(self, y: Size, edit band: Band) -> List<Size> {
  proved require @raised.may_use(band)

  claim every shaft: Size { result.has(shaft) == @raised.at(shaft, y) }
  claim @raised.may_use(band)

  @raised.reach(y, edit band)
  columns_set_in(@raised.row(y, band))
}

fn columns_set_in(row: [u8]) -> List<Size> {
  claim every x: Size { result.has(x) == matrix.is_set(row, x) }

  var found = List<Size>()
  for i, byte in row {
    if byte == 0 { continue }
    for x in 8 * i..8 * i + 8 {
      if (byte & matrix.column_bit(x)) != 0 { found.push(x) }
    }
  }

  found
}

// A loom file numbers everything from 1.
fn list_text(numbers: [Size]) -> Text {
  if numbers.is_empty() { return "0" }

  var text = ""
  for i, number in numbers {
    if i > 0 { text.push(',') }
    text.add_int(number + 1)
  }

  text
}

// The lines that haven't been passed on yet.
type Piece { text: Text, full_size: Size }

fn Piece.add_threads<E>(edit self, section: Str, groups: Threads, add: fn([u8]) fails E) {
  @text.add("[{section}]\n")
  for i in 0..groups.size() { @add_line(i, list_text([groups.get(i)]), add) }
}

fn Piece.add_line<E>(edit self, index: Size, list: Str, add: fn([u8]) fails E) {
  if @text.size >= @full_size {
    add(@text)
    @text.clear()
  }

  @text.add("{index + 1}={list}\n")
}
