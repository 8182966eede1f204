// A packed design, and its file, which has:
//
//   5 bytes    "WEAV" and the version, 1
//   4 numbers  how many ends, picks, shafts and lifts there are, in LEB128
//   bits       the warp's sequence and then the weft's (sequence_code.stet), padded to a whole byte
//   rows       the crossing table, with a row of whole bytes for each shaft (matrix.stet)
//   4 bytes    the CRC-32C of all that, lowest byte first
import crc
import cursor
import leb128
import cursor/bits
import ./checksum
import ./columns { Columns }
import ./contents { Contents }
import ./factors { Factors }
import ./matrix { Matrix }
import ./packer
import ./sequence { Part }
import ./sequence_code

const magic = "WEAV"
const version: u8 = 1

// All of a packed design but its crossing table.
pub data Outline { shafts: Size, lifts: Size, warp: List<Part>, weft: List<Part> }

// The table has a row for each shaft, and a column for each lift.
pub data Packed { outline: Outline, crossings: Matrix }

pub table Refusal | message: Str {
  not_packed      | "it isn't a packed design"
  other_version   | "it was packed by another version of this command"
  damaged         | "it's damaged or cut short"
}

pub fn Outline.ends(self) -> Size { sequence.length_of(@warp) }
pub fn Outline.picks(self) -> Size { sequence.length_of(@weft) }

pub fn outline_of(design: Factors) -> Outline {
  claim sequence.expand(result.warp) == design.warp
  claim sequence.expand(result.weft) == design.weft

  (shafts, lifts) = (design.first_ends.size(), design.lifts.height())
  warp = packer.pack(design.warp, shafts)
  weft = packer.pack(design.weft, lifts)
  Outline { shafts, lifts, warp, weft }
}

// Returns the design, with a row for each pick.
pub fn Packed.unpack(take self) -> Columns {
  Packed { outline, crossings } = take self
  ends = crossings.with_rows(sequence.expand(outline.warp).list())
  Columns.new(ends, sequence.expand(outline.weft))
}

pub fn encode(outline: Outline, take design: Factors) -> Contents {
  var header = concat([magic, [version]])
  for count in [outline.ends(), outline.picks(), outline.shafts, outline.lifts] {
    leb128.put(edit header, u64(count))
  }

  var sequences = bits.Writer.append_to(header)
  sequence_code.write(edit sequences, outline.warp, outline.shafts)
  sequence_code.write(edit sequences, outline.weft, outline.lifts)

  crossings = Columns.new(take design.lifts, take design.first_ends)
  Contents { head: sequences.finish(), rows: crossings, form: :bits, has_checksum: true }
}

pub fn decode(file: [u8]) -> Packed fails Refusal {
  // Nothing is accepted unless its checksum is right.
  claim if succeeds {
    file.size >= 4 and file.le32(file.size - 4) == crc.crc32c(0, file[..file.size - 4])
  }

  if not file.starts_with(magic) { fail :not_packed }
  end = file.size - checksum.size
  if end <= magic.size { fail :damaged }
  if file[magic.size] != version { fail :other_version }
  if file.load_le32(end) != crc.crc32c(0, file[..end]) { fail :damaged }

  decode_fields(file[magic.size + 1..end]) catch _ { fail :damaged }
}

fn decode_fields(fields: [u8]) -> Packed {
  var header = cursor.new(fields)
  ends = header.varint_size()
  picks = header.varint_size()
  shafts = header.varint_size()
  lifts = header.varint_size()
  if not (1 <= shafts <= ends and 1 <= lifts <= picks) { fail Refusal.damaged }

  var sequences = bits.reader(header.rest)
  warp = sequence_code.read_sequence(edit sequences, ends, shafts)
  weft = sequence_code.read_sequence(edit sequences, picks, lifts)
  crossings = decode_table(header.rest[sequences.bytes_read().size..], shafts, lifts)
  Packed { outline: Outline { shafts, lifts, warp, weft }, crossings }
}

fn decode_table(bytes: [u8], shafts: Size, lifts: Size) -> Matrix {
  require lifts > 0

  row_size = matrix.size_for(lifts)
  if shafts.checked_mul(row_size) != bytes.size { fail Refusal.damaged }

  var crossings = Matrix.new(lifts)
  for row in bytes.chunks(row_size) {
    if not matrix.is_row(row, lifts) { fail Refusal.damaged }
    crossings.push(row)
  }

  crossings
}
