import ./fixtures { dobby, drawn, factorize, grid_of, noise, packed_bytes }
import ./matrix { Matrix }
import ./output { Output }
import ./wif

fn written(design: Matrix, layout: Layout, piece_size: Size = 100) -> Text {
  file = LoomFile.new(packed.decode([packed_bytes(factorize(design))]), layout)
  Output.loom(file).to_bytes(piece_size).utf8_lossy()
}

test "each end has one shaft, lists ascend, and an empty one is 0" {
  design = drawn(["##.#", "....", ".##.", "##.#"])
  threading = "[THREADING]\n1=1\n2=2\n3=3\n4=1\n"
  expect written(design, :lift_plan).ends_with("{threading}[LIFTPLAN]\n1=1,2\n2=0\n3=2,3\n4=1,2\n")
  expect written(design, :tieup)
    .ends_with("{threading}[TIEUP]\n1=1,2\n2=0\n3=2,3\n[TREADLING]\n1=1\n2=2\n3=3\n4=1\n")
}

fn check_weaves(design: Matrix, layout: Layout, piece_size: Size) {
  file = written(design, layout, piece_size)
  ends = List.filled_by(design.width, x => List.filled_by(design.height(), y => design.bit(x, y)))
  expect file.contains("\nShafts={Set.of(ends).size}\n")
  expect packed_bytes(wif.parse(file).factors()) == packed_bytes(factorize(design))
}

test "any design's loom file weaves it, with no shaft to spare" (
  ends: u8,
  picks: u8,
  piece: u8,
  layout: Layout,
  seed: u64,
) {
  check_weaves(dobby(1 + Int(ends), 1 + Int(picks), 20, 20, seed), layout, 1 + Int(piece))
}

test "so does one with several bands of lifts, some of which come back" {
  lifts = noise(20, 1100, 1)
  check_weaves(grid_of(20, 1200, (x, y) => lifts.bit(x, y % 1100)), each(Layout.all), 1000)
}

test "a loom file that's cut short anywhere is refused" (layout: Layout, seed: u64) {
  file = written(noise(1 + Int(seed % 12), 1 + Int(seed % 13), seed), layout)
  for size in 0..file.size { expect wif.parse(file.bytes[..size]) fails _ }
}
