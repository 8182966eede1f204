import random
import ./fixtures { drawn, factorize, grid_of, packed_bytes, random_lists }

fn lists_of(each_list: [List<Size>]) -> Lists {
  var made = Lists.new()
  for list in each_list { made.push(list) }
  made
}

test "an end moves if any of its shafts does, and then rises or sinks" {
  (is_rising, cloth) =
    each((true, drawn(["#.#.", "....", "###."])), (false, drawn([".#.#", "####", "...#"])))
  ends = lists_of([[1], [2], [1, 2], []])
  draft = Draft { ends, picks: lists_of([[1, 9], [], [1, 2]]), is_rising }
  expect packed_bytes(draft.factors()) == packed_bytes(factorize(cloth))
}

test "any treadled draft packs as its grid does" (ends: u8, picks: u8, is_rising: Bool, seed: u64) {
  var rng = random.new(seed)
  (shafts, treadles) = (1 + rng.below(12), 1 + rng.below(12))
  threading = random_lists(1 + ends % 40, shafts, edit rng)
  tieup = random_lists(treadles, shafts, edit rng)
  treadling = random_lists(1 + picks % 40, treadles, edit rng)
  cloth = grid_of(threading.size, treadling.size, (x, y) => {
    is_rising
      == treadling[y].any(treadle => tieup[treadle - 1].any(shaft => threading[x].has(shaft)))
  })

  var ties: Ties = Map()
  for i, tied in tieup { ties[i + 1] = tied }
  draft = Draft.of_treadling(lists_of(threading), ties, lists_of(treadling), is_rising)
  expect packed_bytes(draft.factors()) == packed_bytes(factorize(cloth))
}
