// A packed design, and its file, which has:
//
//   5 bytes    "WEAV" and the version, 1
//   4 numbers  how many ends, picks, shafts and lifts there are, in LEB128
//   bits       the warp's sequence and then the weft's (sequence_code.stet), padded to a whole byte
//   rows       the crossing table, with a row of whole bytes for each shaft (matrix.stet)
//   4 bytes    the CRC-32C of all that, lowest byte first
part proofs/packed

import crc
import cursor
import leb128
import ./bit_stream { Reader, Writer }
import ./checksum
import ./columns { Columns }
import ./contents { Contents }
import ./factors { Factors }
import ./joining { joined, offset }
import ./matrix { Matrix }
import ./packer
import ./ranges { Span }
import ./sequence { Part, are_below, are_sound, threads_of }
import ./sequence_code
import ./threads { Threads }

pub const magic = "WEAV"
const version: u8 = 1

// This many bytes always hold the magic, the version and the four numbers.
pub const max_header_size = 45

// All of a packed design but its crossing table.
pub data Outline { shafts: Size, lifts: Size, warp: List<Part>, weft: List<Part> }

// The table has a row for each shaft, and a column for each lift.
pub type Packed { pub readonly outline: Outline, pub readonly crossings: Matrix }
  claim @crossings.height() == @outline.shafts and @crossings.width == @outline.lifts
  claim are_sound(@outline.warp) and are_sound(@outline.weft)
  claim are_below(threads_of(@outline.warp), @outline.shafts)
  claim are_below(threads_of(@outline.weft), @outline.lifts)

pub table Refusal | message: Str {
  not_packed      | "it isn't a packed design"
  other_version   | "it was packed by another version of this command"
  damaged         | "it's damaged or cut short"
}

pub fn Outline.ends(self) -> Size { sequence.length_of(@warp) }
pub fn Outline.picks(self) -> Size { sequence.length_of(@weft) }

// A small file can describe a fabric with more crossings than an Int can count.
pub fn Outline.crossing_count(self) -> i128 { i128(@ends()) * @picks() }

// Whether it has the design's counts, and parts that stand for its two sequences.
pub spec fn Outline.is_of(self, design: Factors) -> Bool {
  @shafts == design.first_ends.size()
    and @lifts == design.lifts.height()
    and are_sound(@warp)
    and are_sound(@weft)
    and threads_of(@warp) == design.warp.items()
    and threads_of(@weft) == design.weft.items()
}

pub fn outline_of(design: Factors) -> Outline {
  claim result.is_of(design)
  claim sequence.expand(result.warp) == design.warp
  claim sequence.expand(result.weft) == design.weft

  (shafts, lifts) = (design.first_ends.size(), design.lifts.height())
  warp = packer.pack(design.warp, shafts)
  weft = packer.pack(design.weft, lifts)
  Outline { shafts, lifts, warp, weft }
}

pub spec fn Packed.warp(self) -> [Int] { threads_of(@outline.warp) }
pub spec fn Packed.weft(self) -> [Int] { threads_of(@outline.weft) }

// Whether end x lies on top of pick y.
pub spec fn Packed.at(self, x: Int, y: Int) -> Bool {
  0 <= x < @warp().size and 0 <= y < @weft().size and @crossings.at(@weft()[y], @warp()[x])
}

// Its threads are just listed, with no search for repeats.
pub fn Packed.of(take design: Factors) -> Packed {
  claim result.warp() == (old design).warp.items() and result.weft() == (old design).weft.items()
  claim every x in 0..result.warp().size {
    every y in 0..result.weft().size { result.at(x, y) == (old design).at(x, y) }
  }

  outline = Outline {
    shafts: design.first_ends.size(),
    lifts: design.lifts.height(),
    warp: [:listed(design.warp)],
    weft: [:listed(design.weft)],
  }

  Packed { outline, crossings: design.into_table().to_matrix() }
}

// Returns the design, with a row for each pick.
pub fn Packed.unpack(take self) -> Columns {
  spec warp = (old self).warp()
  spec weft = (old self).weft()

  // Each crossing is the table's, for its end's shaft and its pick's lift.
  claim result.width() == warp.size and result.height() == weft.size
  claim every x, shaft in warp {
    every y, lift in weft { result.at(x, y) == (old @crossings).at(lift, shaft) }
  }

  Packed { outline, crossings } = take self
  ends = crossings.with_rows(sequence.expand(outline.warp).list())
  Columns.new(ends, sequence.expand(outline.weft))
}

// Keeps just these ends and picks. The table stays whole, so it may have shafts and lifts to spare.
pub fn Packed.cut(take self, ends: Span, picks: Span) -> Packed {
  proved require ends.end <= @warp().size, picks.end <= @weft().size

  claim result.warp().size == ends.size() and result.weft().size == picks.size()
  claim every x in 0..ends.size() {
    every y in 0..picks.size() {
      result.at(x, y) == (old self).at(ends.start + x, picks.start + y)
    }
  }

  Packed { outline, crossings } = take self
  Outline { shafts, lifts, warp, weft } = take outline
  Packed {
    outline: Outline { shafts, lifts, warp: cut_parts(warp, ends), weft: cut_parts(weft, picks) },
    crossings,
  }
}

fn cut_parts(take parts: List<Part>, span: Span) -> List<Part> {
  proved require are_sound(parts), span.end <= threads_of(parts).size

  claim are_sound(result) and threads_of(result) == threads_of(old parts)[span.start..span.end]

  if span.size() == sequence.length_of(parts) { return parts }
  [:listed(Threads.of(sequence.threads_between(parts, span.start, span.end)))]
}

pub fn encode(outline: Outline, take design: Factors) -> Contents {
  proved require outline.is_of(design)

  // The file is well formed, and its table has the design's crossing for each shaft and lift.
  claim if (old design).has_crossings() { outline.is_in(result.bytes()) }
  claim every shaft in 0..outline.shafts {
    every lift in 0..outline.lifts {
      matrix.is_set(outline.row_in(result.bytes(), shaft), lift)
        == (old design).crossing(shaft, lift)
    }
  }

  var header = concat([magic, [version]])
  for count in [outline.ends(), outline.picks(), outline.shafts, outline.lifts] {
    leb128.put(edit header, u64(count))
  }

  prove header == outline.header()

  var sequences = Writer.new()
  sequence_code.write(edit sequences, outline.warp, outline.shafts)
  sequence_code.write(edit sequences, outline.weft, outline.lifts)

  prove if design.has_crossings() { outline.is_sound() }

  code = sequences.finish()
  file = Contents {
    head: concat([header, code]),
    rows: design.into_table(),
    form: :bits,
    has_checksum: true,
  }

  proof makes_file(file, outline, code)
  file
}

// Returns the offsets at which to cut a file into pieces for `decode`, from 0 to its size. Each cut
// comes before a row of the table, as far as the file's first bytes can be believed.
pub fn piece_bounds(first_bytes: [u8], file_size: Size, piece_size: Size) -> List<Size> {
  claim result.size > 1 and result[0] == 0 and result[result.size - 1] == file_size
  claim every written: Outline {
    if written.is_sound()
        and written.header().is_prefix_of(first_bytes)
        and file_size == written.file_size() {
      every k in 1..result.size - 1 { written.may_cut_at(result[k]) }
    }
  }

  var header = cursor.new(first_bytes[min(magic.size + 1, first_bytes.size)..])
  counts = read_counts(edit header) catch _ { return [0, file_size] }

  row_size = matrix.size_for(counts.lifts)
  end = file_size - checksum.size
  if counts.shafts > end / row_size { return [0, file_size] }

  var bounds: List<Size> = [0]
  rows_per_piece = max(1, piece_size / row_size)
  for shaft in rows_per_piece..counts.shafts by rows_per_piece {
    invariant every k in 1..bounds.size {
      bounds[k] <= end
        and matrix.is_between_rows(bounds[k], end - counts.shafts * row_size, counts.lifts)
    }

    cut = end - (counts.shafts - shaft) * row_size
    if cut >= first_bytes.size { bounds.push(cut) }
  }

  bounds + [file_size]
}

// Takes a whole file as one piece, or cut at its `piece_bounds`. The table stays in those pieces.
pub fn decode(take pieces: List<List<u8>>) -> Packed fails Refusal {
  require not pieces.is_empty()

  // Nothing is accepted unless its checksum is right.
  claim if succeeds { has_right_checksum(joined(old pieces)) }

  // Every well-formed file is accepted, and is read as what it holds.
  claim every written: Outline {
    if written.is_in(joined(old pieces)) and written.is_cut_between_rows(old pieces) {
      succeeds and result.is_from(joined(old pieces), written)
    }
  }

  prove every written: Outline {
    if written.is_in(joined(pieces)) and written.is_cut_between_rows(pieces) {
      pieces[0].starts_with(magic) and pieces[pieces.size - 1].size >= checksum.size
    }
  } by {
    has_both_ends(pieces, written)
  }

  if not pieces[0].starts_with(magic) { fail :not_packed }
  edit last = pieces[pieces.size - 1]

  stored = last.le32(last.size - checksum.size) else fail :damaged
  spec ending = last[last.size - checksum.size..]
  last.truncate(last.size - checksum.size)
  proof joining.cut_ending(old pieces, pieces, ending)
  prove every written: Outline {
    if written.is_in(joined(old pieces)) and written.is_cut_between_rows(old pieces) {
      written.has_fields_in(pieces)
        and pieces[0].get(magic.size) == version
        and every shaft in 0..written.shafts {
          written.row_in(joined(pieces), shaft) == written.row_in(joined(old pieces), shaft)
        }
    }
  } by {
    leaves_fields(old pieces, pieces, written)
  }

  if pieces[0].size <= magic.size { fail :damaged }
  if pieces[0][magic.size] != version { fail :other_version }
  if stored != checksum.of_pieces(pieces) { fail :damaged }

  decode_fields(pieces) catch _ { fail :damaged }
}

spec fn has_right_checksum(file: [u8]) -> Bool {
  file.size >= 4 and file.le32(file.size - 4) == crc.crc32c_of(0, file[..file.size - 4])
}

type Counts { ends: Size, picks: Size, shafts: Size, lifts: Size }

fn read_counts(edit header: cursor.Cursor) -> Counts {
  claim if succeeds { header.rest.size <= old header.rest.size }
  claim every written: Outline {
    if written.is_sound() and written.count_bytes().is_prefix_of(old header.rest) {
      succeeds
        and result == written.counts()
        and header.rest == (old header.rest)[written.count_bytes().size..]
    }
  }

  ends = header.varint_size()
  picks = header.varint_size()
  shafts = header.varint_size()
  lifts = header.varint_size()
  if not (1 <= shafts <= ends and 1 <= lifts <= picks) { fail Refusal.damaged }
  Counts { ends, picks, shafts, lifts }
}

fn decode_fields(take pieces: List<List<u8>>) -> Packed {
  claim every written: Outline {
    if written.has_fields_in(old pieces) {
      succeeds and result.is_from(joined(old pieces), written)
    }
  }

  var header = cursor.new(pieces[0][magic.size + 1..])
  Counts { ends, picks, shafts, lifts } = read_counts(edit header)

  var sequences = Reader.new(header.rest)
  warp = sequence_code.read_sequence(edit sequences, ends, shafts)
  weft = sequence_code.read_sequence(edit sequences, picks, lifts)

  table_start = pieces[0].size - header.rest.size + (sequences.position + 7) / 8
  crossings = Matrix.of_blocks(pieces, table_start, lifts) else fail Refusal.damaged
  if crossings.height() != shafts { fail Refusal.damaged }
  Packed { outline: Outline { shafts, lifts, warp, weft }, crossings }
}
