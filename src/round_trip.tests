// The claims say nothing of a trip that panics, so these see that it doesn't.
import ./fixtures { matrix_of, noise, striped, woven }

test "a design makes the whole trip" (ends: u16, picks: u16, piece: u8, seed: u64) {
  // One side may have more groups than a byte can number, or a band can hold.
  (width, height) = each((1 + ends % 1200, 1 + picks % 20), (1 + ends % 20, 1 + picks % 1200))
  (warp, weft) = (striped(width, width, 700, seed), striped(height, height, 700, seed))
  grid = woven(warp, weft, noise(width, height, seed))
  var design = Factorizer.new(grid.width)
  for y in 0..grid.height() { design.add_pick(grid.row(y)) }

  expect matrix_of(pack_and_unpack(design, piece)) == grid
}
