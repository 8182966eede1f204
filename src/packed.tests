import random
import ./fixtures {
  cropped, dobby, factorize, grid_of, matrix_of, noise, packed_bytes, random_span,
}

fn file_of(design: Matrix) -> List<u8> { packed_bytes(factorize(design), piece_size: 50) }

// Decodes a file as one piece, and checks that smaller pieces would make no difference.
fn decoded(file: [u8]) -> Packed {
  bounds = piece_bounds(file.first_items(max_header_size), file.size, 5)
  pieces = List.filled_by(bounds.size - 1, i => file[bounds[i]..bounds[i + 1]].list())
  whole = decode([file.list()]) catch refusal {
    expect refusal_of(pieces) == refusal
    fail refusal
  }

  expect decode(pieces) == whole
  whole
}

fn refusal_of(pieces: List<List<u8>>) -> Refusal? {
  _ = decode(pieces) catch refusal { return refusal }
  none
}

fn with_checksum(contents: [u8]) -> List<u8> {
  concat([contents, crc.crc32c(0, contents).le_bytes()])
}

// A 2/2 twill of 10 ends and 4 picks. The warp is (1-4)x2+2 and the weft is 1-4.
fn twill() -> List<u8> {
  sequences: [u8; 3] = [0b1_10_00010, 0b10_1_01_00_1, 0b1_1_01_00_11]
  crossings: [u8; 4] = [0b1100_0000, 0b0110_0000, 0b0011_0000, 0b1001_0000]
  concat(["WEAV", [1, 10, 4, 4, 4], sequences, crossings])
}

test "the file, worked by hand" {
  design = grid_of(10, 4, (x, y) => (y - x).floor_mod(4) < 2)
  expect file_of(design) == with_checksum(twill())
  expect matrix_of(decoded(with_checksum(twill())).unpack()) == design
}

test "a design comes back from its file" (ends: u8, picks: u8, seed: u64, is_noise: Bool) {
  (width, height) = (1 + Int(ends), 1 + Int(picks))
  design = if is_noise { noise(width, height, seed) } else { dobby(width, height, 9, 11, seed) }
  expect matrix_of(decoded(file_of(design)).unpack()) == design
}

test "a sample has the design's crossings" (ends: u8, picks: u8, seed: u64, is_noise: Bool) {
  (width, height) = (1 + Int(ends), 1 + 5 * Int(picks))
  design = if is_noise { noise(width, height, seed) } else { dobby(width, height, 9, 11, seed) }
  var rng = random.new(seed)
  (across, down) = (random_span(width, edit rng), random_span(height, edit rng))
  sample = decoded(file_of(design)).cut(across, down)
  expect matrix_of(sample.unpack()) == cropped(design, across, down)
}

test "a file that's cut short, has more added or has any bit flipped is refused" {
  file = file_of(dobby(100, 90, 9, 11, 1))
  for size in 0..file.size { expect decoded(file[..size]) fails _ }
  expect decoded(concat([file, [0]])) fails :damaged
  for bit in 0..8 * file.size {
    var flipped = copy file
    flipped[bit / 8] ^= u8(1) << (bit % 8)
    expect decoded(flipped) fails _
  }
}

test "a refusal says why" {
  expect decoded("P4 1 1 x") fails :not_packed
  expect decoded(with_checksum(concat(["WEAV", [2]]))) fails :other_version
}

test "a file with a good checksum and impossible contents is refused" {
  // The places are those of the four counts and of the table's padding.
  (at, byte) = each((5, 9), (6, 5), (7, 0), (7, 3), (8, 0), (8, 3), (15, 0b1001_1000))
  var contents = twill()
  contents[at] = u8(byte)
  expect decoded(with_checksum(contents)) fails :damaged
}

test "a file with more shafts than ends, or more lifts than picks, is refused" {
  // Each sequence lists one thread, of the first group.
  sequences: [u8; 2] = [0b1_00_1_0_1_00, 0b1_0_000000]
  expect decoded(with_checksum(concat(["WEAV", [1, 1, 1, 1, 1], sequences, [0]]))) succeeds
  expect decoded(with_checksum(concat(["WEAV", [1, 1, 1, 2, 1], sequences, [0, 0]]))) fails :damaged
  expect decoded(with_checksum(concat(["WEAV", [1, 1, 1, 1, 2], sequences, [0]]))) fails :damaged
}

test "a table of the wrong size is refused, even with a good checksum" {
  contents = twill()
  expect decoded(with_checksum(contents[..contents.size - 1])) fails :damaged
  expect decoded(with_checksum(concat([contents, [0]]))) fails :damaged
}

test "a forged file is refused or makes a whole design" (changes: List<(u8, u8)>, seed: u8) {
  var contents = file_of(dobby(60, 50, 9, 11, seed))
  contents.truncate(contents.size - checksum.size)
  for (at, byte) in changes.first_items(2) { contents[Int(at) % contents.size] = byte }

  forged = decoded(with_checksum(contents)) catch _ { return }
  design = matrix_of(forged.unpack())
  expect design.width == forged.outline.ends() and design.height() == forged.outline.picks()
}
