// A packed design, and its file, which has:
//
//   5 bytes    "WEAV" and the version, 1
//   4 numbers  how many ends, picks, shafts and lifts there are, in LEB128
//   bits       the warp's sequence and then the weft's (sequence_code.stet), padded to a whole byte
//   rows       the crossing table, with a row of whole bytes for each shaft (matrix.stet)
//   4 bytes    the CRC-32C of all that, lowest byte first
import crc
import cursor
import leb128
import ./bit_stream { Reader, Writer }
import ./checksum
import ./columns { Columns }
import ./contents { Contents }
import ./factors { Factors }
import ./matrix { Matrix }
import ./packer
import ./sequence { Part, are_below, are_sound, threads_of }
import ./sequence_code

const magic = "WEAV"
const version: u8 = 1

// This many bytes always hold the magic, the version and the four numbers.
pub const max_header_size = 45

// All of a packed design but its crossing table.
pub data Outline { shafts: Size, lifts: Size, warp: List<Part>, weft: List<Part> }

// The table has a row for each shaft, and a column for each lift.
pub type Packed { pub readonly outline: Outline, pub readonly crossings: Matrix }
  claim @crossings.height() == @outline.shafts and @crossings.width == @outline.lifts
  claim are_below(threads_of(@outline.warp), @outline.shafts)
  claim are_below(threads_of(@outline.weft), @outline.lifts)

pub table Refusal | message: Str {
  not_packed      | "it isn't a packed design"
  other_version   | "it was packed by another version of this command"
  damaged         | "it's damaged or cut short"
}

pub fn Outline.ends(self) -> Size { sequence.length_of(@warp) }
pub fn Outline.picks(self) -> Size { sequence.length_of(@weft) }

// Whether it has the design's counts, and parts that stand for its two sequences.
pub spec fn Outline.is_of(self, design: Factors) -> Bool {
  @shafts == design.first_ends.size()
    and @lifts == design.lifts.height()
    and are_sound(@warp)
    and are_sound(@weft)
    and threads_of(@warp) == design.warp.items()
    and threads_of(@weft) == design.weft.items()
}

pub fn outline_of(design: Factors) -> Outline {
  claim result.is_of(design)
  claim sequence.expand(result.warp) == design.warp
  claim sequence.expand(result.weft) == design.weft

  (shafts, lifts) = (design.first_ends.size(), design.lifts.height())
  warp = packer.pack(design.warp, shafts)
  weft = packer.pack(design.weft, lifts)
  Outline { shafts, lifts, warp, weft }
}

// Returns the design, with a row for each pick.
pub fn Packed.unpack(take self) -> Columns {
  spec warp = threads_of(old @outline.warp)
  spec weft = threads_of(old @outline.weft)

  // Each crossing is the table's, for its end's shaft and its pick's lift.
  claim result.width() == warp.size and result.height() == weft.size
  claim every x, shaft in warp {
    every y, lift in weft { result.at(x, y) == (old @crossings).at(lift, shaft) }
  }

  Packed { outline, crossings } = take self
  ends = crossings.with_rows(sequence.expand(outline.warp).list())
  Columns.new(ends, sequence.expand(outline.weft))
}

pub fn encode(outline: Outline, take design: Factors) -> Contents {
  proved require outline.is_of(design)

  var header = concat([magic, [version]])
  for count in [outline.ends(), outline.picks(), outline.shafts, outline.lifts] {
    leb128.put(edit header, u64(count))
  }

  var sequences = Writer.new()
  sequence_code.write(edit sequences, outline.warp, outline.shafts)
  sequence_code.write(edit sequences, outline.weft, outline.lifts)

  crossings = design.into_table()
  Contents { head: header + sequences.finish(), rows: crossings, form: :bits, has_checksum: true }
}

// Returns the offsets at which to cut a file into pieces for `decode`, from 0 to its size. Each cut
// comes before a row of the table, as far as the file's first bytes can be believed.
pub fn piece_bounds(first_bytes: [u8], file_size: Size, piece_size: Size) -> List<Size> {
  var header = cursor.new(first_bytes[min(magic.size + 1, first_bytes.size)..])
  counts = read_counts(edit header) catch _ { return [0, file_size] }
  row_size = matrix.size_for(counts.lifts)
  end = file_size - checksum.size
  if counts.shafts > end / row_size { return [0, file_size] }

  var bounds: List<Size> = [0]
  rows_per_piece = max(1, piece_size / row_size)
  for shaft in rows_per_piece..counts.shafts by rows_per_piece {
    cut = end - (counts.shafts - shaft) * row_size
    if cut >= first_bytes.size { bounds.push(cut) }
  }

  bounds + [file_size]
}

// Takes a whole file as one piece, or cut at its `piece_bounds`. The table stays in those pieces.
pub fn decode(take pieces: List<List<u8>>) -> Packed fails Refusal {
  require not pieces.is_empty()

  // Nothing is accepted unless its checksum is right.
  claim if succeeds { has_right_checksum(checksum.joined(old pieces)) }

  if not pieces[0].starts_with(magic) { fail :not_packed }
  edit last = pieces[pieces.size - 1]
  stored = last.le32(last.size - checksum.size) else fail :damaged
  spec ending = last[last.size - checksum.size..]
  last.truncate(last.size - checksum.size)
  proof cut_ending(old pieces, pieces, ending)

  if pieces[0].size <= magic.size { fail :damaged }
  if pieces[0][magic.size] != version { fail :other_version }
  if stored != checksum.of_pieces(pieces) { fail :damaged }

  decode_fields(pieces) catch _ { fail :damaged }
}

spec fn has_right_checksum(file: [u8]) -> Bool {
  file.size >= 4 and file.le32(file.size - 4) == crc.crc32c_of(0, file[..file.size - 4])
}

proof fn cut_ending(before: [List<u8>], pieces: [List<u8>], ending: [u8]) {
  last = pieces.size - 1

  require before.size == pieces.size > 0,
    before[..last] == pieces[..last],
    before[last] == pieces[last] + ending

  claim checksum.joined(before) == checksum.joined(pieces) + ending

  prove before == before[..last] + [before[last]] and pieces == pieces[..last] + [pieces[last]]
}

type Counts { ends: Size, picks: Size, shafts: Size, lifts: Size }

fn read_counts(edit header: cursor.Cursor) -> Counts {
  ends = header.varint_size()
  picks = header.varint_size()
  shafts = header.varint_size()
  lifts = header.varint_size()
  if not (1 <= shafts <= ends and 1 <= lifts <= picks) { fail Refusal.damaged }
  Counts { ends, picks, shafts, lifts }
}

fn decode_fields(take pieces: List<List<u8>>) -> Packed {
  var header = cursor.new(pieces[0][magic.size + 1..])
  Counts { ends, picks, shafts, lifts } = read_counts(edit header)

  var sequences = Reader.new(header.rest)
  warp = sequence_code.read_sequence(edit sequences, ends, shafts)
  weft = sequence_code.read_sequence(edit sequences, picks, lifts)

  table_start = pieces[0].size - header.rest.size + (sequences.position + 7) / 8
  crossings = Matrix.of_blocks(pieces, table_start, lifts) else fail Refusal.damaged
  if crossings.height() != shafts { fail Refusal.damaged }
  Packed { outline: Outline { shafts, lifts, warp, weft }, crossings }
}
