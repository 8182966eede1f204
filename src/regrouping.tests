import random
import ./fixtures {
  cropped, drawn, forged, matrix_of, nested_parts, noise, packed_bytes, random_span, reversal,
}
import ./ranges { Span }
import ./spares

test "threads that only differ outside a sample share a group in it" {
  file = packed_bytes(fixtures.factorize(drawn(["#..#", ".#.#", "##.#", "..#."])))
  sample = regroup(packed.decode([file]).cut(Span { start: 1, end: 4 }, Span { start: 1, end: 4 }))
  expect sequence.notation(sample.outline.warp) == "1 2 1"
  expect sequence.notation(sample.outline.weft) == "1 1 2"
  expect sample.crossings == drawn(["#.", ".#"])
}

test "any sample is grouped as its own grid would be" (seed: u64) {
  // There may be more groups than a byte can number, or a band can hold.
  (shafts, lifts) = each((1, 1), (5, 7), (300, 4), (4, 1200))
  var rng = random.new(seed)
  warp = reversal(nested_parts(2, shafts, edit rng) + [:straight(0, shafts - 1)], :point)
  weft = reversal(nested_parts(2, lifts, edit rng) + [:straight(lifts - 1, 0)], :mirror)
  design = packed.decode([forged(warp, weft, noise(lifts, shafts, seed))])
  ends = random_span(design.outline.ends(), edit rng)
  picks = random_span(design.outline.picks(), edit rng)
  grid = cropped(matrix_of(design.unpack()), ends, picks)
  expected = fixtures.factorize(grid)

  sample = regroup(design.cut(ends, picks))
  expect matrix_of(sample.unpack()) == grid and not spares.are_in(sample)
  expect sequence.expand(sample.outline.warp) == expected.warp
  expect sequence.expand(sample.outline.weft) == expected.weft
}
