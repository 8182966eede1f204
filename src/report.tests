import ./fixtures { listed, repeat }

test "the largest fabric that a file can describe is reported without being rebuilt" {
  longest: List<sequence.Part> = [repeat([listed([0])], 1 << 56)]
  design = Outline { shafts: 1, lifts: 1, warp: longest, weft: longest }
  expect summary(design, 60).contains("grid:   649,037,107,316,853,453,566,312,041,152,512 bytes")
}

test "a saving is only reported from 1.1 times up" {
  design = Outline { shafts: 1, lifts: 1, warp: [repeat([listed([0])], 880)], weft: [listed([0])] }
  expect summary(design, 100).ends_with("packed: 100 bytes, 1.1 times smaller")
  expect summary(design, 101).ends_with("packed: 101 bytes")
}
