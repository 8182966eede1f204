import ./fixtures { patterned, striped }
import ./plain_packer

fn check(threads: [Size], width: ThreadBits) {
  expect choose(Threads.of(threads), width) == plain_packer.choose(threads, width)
}

test "the choice is the plain one" (length: u16, groups: u8, width: u8, seed: u64) {
  check(patterned(1 + length % 1500, 2 + groups % 12, seed), 1 + width % 14)
  check(striped(1 + length % 1500, 2 + Int(groups), 12, seed), 1 + width % 14)
}

test "a tie between a repeat and a reversal goes the plain way" {
  var winners = Set<Text>()
  for seed in 0..12 {
    // The stripe is a repeat, and so is the reversal around it once a longer one has cut it.
    stripe: List<Size> = [20, 22, 24, 26, 26, 24, 22, 20]
    lead = striped(min_scanned_length + 30 * seed, 9, 6, u64(seed))
    threads = lead + [Size(30)].repeat(40) + stripe.repeat(2) + [30, 32]
    expect choose_by_class(scan.find(Threads.of(threads), 6), threads.size, 6).shortest_tie == 16
    check(threads, 6)
    winners.add("{choose(Threads.of(threads), 6).last()?.shape else :straight}")
  }

  expect winners.size == 2
}
