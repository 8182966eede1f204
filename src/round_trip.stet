// Rule 1, proved from a design's picks to its packed file and back. The command never calls this,
// but takes the same steps, with a disk between the two halves.
import ./checksum
import ./columns { Band, Columns }
import ./contents { Contents }
import ./draft { Draft }
import ./factors { Factorizer, Factors }
import ./joining { joined, offset }
import ./packed

pub fn pack_and_unpack(design: Factorizer, piece_size: Size) -> Columns {
  require design.ends() > 0, design.picks() > 0

  // The file is accepted, and gives back every crossing exactly as it was.
  claim succeeds and result.width() == design.ends() and result.height() == design.picks()
  claim succeeds and every x in 0..design.ends() {
    every y in 0..design.picks() { result.at(x, y) == design.at(x, y) }
  }

  through_a_file((copy design).finish(), piece_size)
}

// The same holds for the cloth that a loom's draft weaves.
pub fn pack_and_unpack_draft(loom: Draft, piece_size: Size) -> Columns {
  require loom.ends.size() > 0, loom.picks.size() > 0

  claim succeeds and result.width() == loom.ends.size() and result.height() == loom.picks.size()
  claim succeeds and every x in 0..loom.ends.size() {
    every y in 0..loom.picks.size() { result.at(x, y) == loom.at(x, y) }
  }

  through_a_file((copy loom).factors(), piece_size)
}

fn through_a_file(factors: Factors, piece_size: Size) -> Columns {
  spec ends = factors.warp.size()
  spec picks = factors.weft.size()
  proved require factors.has_crossings()

  claim succeeds and result.width() == ends and result.height() == picks
  claim succeeds and every x in 0..ends {
    every y in 0..picks { result.at(x, y) == factors.at(x, y) }
  }

  outline = packed.outline_of(factors)
  file = bytes_of(packed.encode(outline, copy factors))

  proof packed.header_fits(file, outline)
  bounds = packed.piece_bounds(file.first_items(packed.max_header_size), file.size, piece_size)
  decoded = packed.decode(cut(file, bounds))
  rows = (copy decoded).unpack()
  prove every x in 0..ends {
    every y in 0..picks { rows.at(x, y) == factors.at(x, y) }
  } by {
    (shaft, lift) = (factors.warp.at(x), factors.weft.at(y))
    prove decoded.warp()[x] == shaft and decoded.weft()[y] == lift
    prove decoded.crossings.at(lift, shaft) == factors.crossing(shaft, lift)
  }

  rows
}

fn bytes_of(file: Contents) -> List<u8> {
  require file.has_checksum

  claim result == file.bytes()

  var body = List.filled(file.body_size(), u8(0)), band = Band.new()
  sum = file.fill(0, edit body, edit band)
  concat([body, sum.le_bytes()])
}

fn cut(file: [u8], bounds: [Size]) -> List<List<u8>> {
  proved require bounds.size > 1 and bounds[0] == 0 and bounds[bounds.size - 1] == file.size

  claim joined(result) == file and result.size == bounds.size - 1
  claim every k, bound in bounds { offset(result, k) == bound }

  pieces = List.filled_by(bounds.size - 1, k => file[bounds[k]..bounds[k + 1]].list())
  prove every k, bound in bounds { joined(pieces[..k]) == file[..bound] }

  pieces
}
