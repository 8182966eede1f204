// Why threads stay grouped exactly when a small design is spread over a larger one.
part of factors

// What `finish` claims by the design's crossings holds by the factors' own.
proof fn finishing_groups_exactly(design: Factorizer, found: Factors) {
  (ends, picks) = (design.ends(), design.picks())

  require found.warp.size() == ends, found.weft.size() == picks
  require every x in 0..ends {
    every y in 0..picks { found.at(x, y) == design.at(x, y) }
  }

  claim every a in 0..ends {
    every b in 0..ends {
      found.are_ends_alike(a, b) == every y in 0..picks { design.at(a, y) == design.at(b, y) }
    }
  }

  claim every a in 0..picks {
    every b in 0..picks {
      found.are_picks_alike(a, b) == every x in 0..ends { design.at(x, a) == design.at(x, b) }
    }
  }
}

proof fn spreading_keeps_groups(small: Factors, large: Factors, ends: [Size], picks: [Size]) {
  require uses_all(ends, small.warp.size()), uses_all(picks, small.weft.size())
  require large.warp.size() == ends.size, large.weft.size() == picks.size
  require every x, end in ends { large.warp.at(x) == small.warp.at(end) }
  require every y, pick in picks { large.weft.at(y) == small.weft.at(pick) }
  require every x, end in ends {
    every y, pick in picks { large.at(x, y) == small.at(end, pick) }
  }

  claim if small.is_grouped_exactly() { large.is_grouped_exactly() }

  prove every a in 0..ends.size {
    every b in 0..ends.size {
      large.are_ends_alike(a, b) == small.are_ends_alike(ends[a], ends[b])
    }
  } by {
    if large.are_ends_alike(a, b) {
      prove every y in 0..small.weft.size() { small.at(ends[a], y) == small.at(ends[b], y) } by {
        prove picks.has(y)
      }
    }
  }

  prove every a in 0..picks.size {
    every b in 0..picks.size {
      large.are_picks_alike(a, b) == small.are_picks_alike(picks[a], picks[b])
    }
  } by {
    if large.are_picks_alike(a, b) {
      prove every x in 0..small.warp.size() { small.at(x, picks[a]) == small.at(x, picks[b]) } by {
        prove ends.has(x)
      }
    }
  }
}
