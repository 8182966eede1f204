// These tests read small files in tiny batches, and compare that with reading them in order.
import random
import system { FakeDisk }
import ./factors { Factors }
import ./fixtures {
  factorize, grid_of, noise, packed_bytes, patterned, raw_picture, text_of, woven,
}
import ./matrix { Matrix }
import ./pbm

with Fs, Disk, FileInfo, FileControl = FakeDisk.new()

type Outcome = factors(Factors) | refused(Text)

fn outcome(bytes: [u8], size: Size) -> Outcome {
  io.save("design", bytes)
  opened = open("design")
  var input = Input.of(opened)
  input.batch_size = size
  is_picture = pbm.is_picture(edit input.reader)
  :factors(if is_picture { pbm.read_design(input) } else { text_grid.read_design(input) }) catch e {
    :refused(match e {
      io.Error(error) => fail error
      pbm.BadPicture(problem) => "{problem.message}"
      text_grid.BadGrid(problem) => "{problem}"
    })
  }
}

// Each end is lifted by itself.
fn jacquard(ends: Size, picks: Size, seed: u64) -> Matrix {
  woven(List.filled_by(ends, x => x), patterned(picks, 20, seed), noise(ends, 20, seed))
}

test "a design is read in batches as it is in order" (ends: u8, picks: u8, size: u8, seed: u64) {
  design = jacquard(1 + Int(ends), 1 + picks % 100, seed)
  text = text_of(design, "#", "0")
  var padded = raw_picture(design)
  if design.width % 8 > 0 { padded[padded.size - 1] |= 1 }

  plain: Outcome = :factors(factorize(design))
  expect outcome(padded, 1 + 4 * Int(size)) == plain
  for bytes in [text, text.replace("\n", "\r\n"), "\u{feff}{text}", copy text.trim_end()] {
    expect outcome(bytes, 1 + 4 * Int(size)) == plain
  }
}

test "lifts keep their numbers when there come to be more than a byte can hold" {
  size = each(16, 200)
  var rng = random.new(1)
  lifts = noise(40, 700, 1)
  weft = List.filled_by(1000, y => if y % 9 == 0 { rng.below(1 + y / 2) } else { y * 7 / 10 })
  design = grid_of(40, weft.size, (x, y) => lifts.bit(x, weft[y]))
  expect outcome(raw_picture(design), size) == :factors(factorize(design))
}

test "an irregular file ends the same way in batches" (at: u16, size: u8, is_text: Bool) {
  set_time_limit(120s)
  design = jacquard(10, 30, 1)
  file = if is_text { text_of(design, "1", ".").into_bytes() } else { raw_picture(design) }
  cut = Int(at) % file.size
  for added in ["", "x", "#", "\n", "\r", "\n\n", "\u{feff}"] {
    for rest in [file[cut..], file[cut + 1..], []] {
      bytes = concat([file[..cut], added, rest])
      expect outcome(bytes, 1 + size % 30) == outcome(bytes, batch_size)
    }
  }
}

test "a file that shrinks while it's read is refused" {
  picture = raw_picture(jacquard(16, 100, 1))
  io.save("design", picture)
  opened = open("design")
  var input = Input.of(opened)
  input.batch_size = 16
  io.open_to_write("design").resize(picture.size - each(1, 2, 100))
  expect pbm.read_design(input) fails io.Error { reason: :busy, .. }
}

test "a packed file that shrinks while it's read is unreadable, and not damaged" {
  io.save("packed", packed.magic.repeat(10_000))
  opened = open("packed")
  var input = Input.of(opened)
  input.batch_size = each(16, batch_size)
  io.open_to_write("packed").resize(39_999)
  expect input.read_packed() fails io.Error { reason: :busy, .. }
}

test "a row that's wider than a piece of the picture is read whole" {
  design = noise(8 * 32 * 1024 + 9, 2, 1)
  expect outcome(raw_picture(design), batch_size) == :factors(factorize(design))
}

test "a byte-order mark is only dropped at the start of a file" {
  for line in 1..12 {
    text = "#.\n".repeat(line) + "\u{feff}#.\n"
    expect outcome(text, 1) == :refused("line {line + 1}, column 1: expected #, ., 1 or 0")
  }
}

test "a large packed file is read in pieces that make up all of it" (size: u8) {
  set_time_limit(120s)
  file = packed_bytes(factorize(noise(90, 100, 1)))
  io.save("packed", file)
  opened = open("packed")
  var input = Input.of(opened)
  input.batch_size = 1 + size % 50
  pieces = input.read_packed()
  expect pieces.size > 2 and pieces.flatten() == file
  expect packed.decode(pieces) == packed.decode([file])
}
