import random
import ./fixtures { each_sequence, patterned, striped }

fn check(threads: [Size], width: ThreadBits, section_size: Size) {
  planes = Threads.of(threads)
  found = find(planes, width, Effort { section_size, budget_per_thread: 1 << 30 })
  expect in_plain_order(planes, found) == candidates.find(threads, width)
}

test "patterned sequences match the plain search" (length: u16, groups: u8, width: u8, seed: u64) {
  threads = patterned(min_length + length % 700, 2 + groups % 12, seed)
  check(threads, 1 + width % 14, 100)
}

test "stripes match the plain search" (length: u16, motif: u8, width: u8, seed: u64) {
  group_count = [2, 5, 64, 256, 300, 70_000][Int(seed % 6)]
  threads = striped(min_length + length % 1500, group_count, 1 + Int(motif), seed)
  check(threads, 1 + width % 14, 200)
}

test "threads that share their lowest bytes match the plain search" (length: u8, seed: u64) {
  var rng = random.new(seed)
  threads = patterned(min_length + Int(length), 9, seed)
    .map(thread => Size((thread + 252) % 256 + 256 * Int(rng.below(12) == 0)))
  check(threads, 9, 50)
}

test "every short pattern is found at either edge" {
  (width, filler) = (each(4, 12), List.filled_by(min_length, i => Size(10 + 2 * i)))
  each_sequence(6, 3, pattern => {
    check(pattern.list() + filler, width, 8)
    check(filler + pattern.list(), width, 8)
  })
}

test "a run with just two copies is found, whatever its period and place" {
  period = each(15, 16, 17, 79, 80, 81, 207, 208, 209)
  var rng = random.new(1)
  body = List.filled_by(period, _ => Size(rng.below(200)))
  for lead in 1..period by 1 + period / 20 {
    check(List.filled_by(lead, i => Size(300 + 2 * i)) + body + body, 9, 64)
  }
}

test "ordinary stripes are within the budget" {
  expect find(Threads.of(striped(20_000, 64, 120, each(u64(1), 2, 3))), 6).size > 0
}

test "a long plain weave with a flaw is left to the plain search" {
  threads = List.filled_by(5000, i => Size(if i == 3000 { 2 } else { i % 2 }))
  expect find(Threads.of(threads), 2) fails TooCostly {}
}
