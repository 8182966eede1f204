// The code, bit by bit. The writer is proved to follow this, and the reader to accept it.
part of sequence_code

spec fn digits(count: Int) -> Int {
  if 0 < count <= Size.largest() { u64(count).bit_width() } else { 1 }
}

spec fn gamma_bits(count: Int) -> Int { 2 * digits(count) - 1 }

// How many bits of a list come before its part i. `levels` is how deeply lists may be nested.
spec fn bits_before(parts: [Part], i: Int, width: Int, levels: Int) -> Int {
  decreases (2 * max(levels, 0), max(i, 0))

  if levels <= 0 or not (0 < i <= parts.size) { return gamma_bits(parts.size) }
  bits_before(parts, i - 1, width, levels) + part_bits(parts[i - 1], width, levels - 1)
}

spec fn part_bits(part: Part, width: Int, levels: Int) -> Int {
  decreases (2 * max(levels, 0) + 1, 0)

  tag_bits + match part {
    :listed(threads) => gamma_bits(threads.size()) + threads.size() * width
    :straight(_, _) => 2 * width
    :repeat(body, length) => gamma_bits(length) + bits_before(body, body.size, width, levels)
    :reversal(body, _) => 1 + bits_before(body, body.size, width, levels)
  }
}

spec fn spells_count(data: [u8], at: Int, count: Int) -> Bool {
  zeros = digits(count) - 1
  0 < count <= Size.largest()
    and spells(data, at, 0, zeros)
    and spells(data, at + zeros, count, zeros + 1)
}

spec fn spells_threads(data: [u8], at: Int, threads: Threads, count: Int, width: Int) -> Bool {
  every i in 0..count { spells(data, at + i * width, threads.at(i), width) }
}

spec fn spells_parts(data: [u8], at: Int, parts: [Part], width: Int, levels: Int) -> Bool {
  spells_first_parts(data, at, parts, parts.size, width, levels)
}

spec fn spells_first_parts(
  data: [u8],
  at: Int,
  parts: [Part],
  count: Int,
  width: Int,
  levels: Int,
) -> Bool {
  decreases 2 * max(levels, 0)

  levels > 0
    and count <= parts.size
    and spells_count(data, at, parts.size)
    and every i in 0..count {
      spells_part(data, at + bits_before(parts, i, width, levels), parts[i], width, levels - 1)
    }
}

spec fn spells_part(data: [u8], at: Int, part: Part, width: Int, levels: Int) -> Bool {
  decreases 2 * max(levels, 0) + 1

  fields = at + tag_bits
  match part {
    :listed(threads) => spells(data, at, 0, tag_bits)
      and spells_count(data, fields, threads.size())
      and spells_threads(data, fields + gamma_bits(threads.size()), threads, threads.size(), width)
    :straight(first, last) => spells(data, at, 1, tag_bits)
      and spells(data, fields, first, width)
      and spells(data, fields + width, last, width)
    :repeat(body, length) => spells(data, at, 2, tag_bits)
      and spells_count(data, fields, length)
      and spells_first_parts(data, fields + gamma_bits(length), body, body.size, width, levels)
    :reversal(body, turn) => spells(data, at, 3, tag_bits)
      and spells(data, fields, Int(turn is :point), 1)
      and spells_first_parts(data, fields + 1, body, body.size, width, levels)
  }
}

// These say whether the input goes on with something that has to be accepted.
spec fn are_next(input: Reader, parts: [Part], room: Int, group_count: Size, levels: Int) -> Bool {
  spells_parts(input.data, input.position, parts, thread_bits(group_count), levels)
    and are_sound(parts)
    and threads_of(parts).size <= room
    and are_below(threads_of(parts), group_count)
}

spec fn is_next(input: Reader, part: Part, room: Int, group_count: Size, levels: Int) -> Bool {
  spells_part(input.data, input.position, part, thread_bits(group_count), levels)
    and part.is_sound()
    and part.threads().size <= room
    and are_below(part.threads(), group_count)
}

spec fn are_listed_next(input: Reader, threads: Threads, count: Int, group_count: Size) -> Bool {
  threads.size() == count
    and threads.is_below(group_count)
    and spells_threads(input.data, input.position, threads, count, thread_bits(group_count))
}

// Whether the first `count` threads are what has been written since `start`.
spec fn has_written(out: Writer, start: Writer, threads: Threads, count: Int, width: Int) -> Bool {
  out.size() == start.size() + count * width and every data: List<u8> {
    if out.begins(data) {
      start.begins(data) and spells_threads(data, start.size(), threads, count, width)
    }
  }
}

// The first `count` threads as one number.
spec fn joined(threads: [u8], count: Int, width: ThreadBits) -> u64 {
  require count <= threads.size

  if count <= 0 {
    0
  } else {
    (joined(threads, count - 1, width) <<% width) | u64(threads[count - 1])
  }
}

proof fn joined_fits(threads: [u8], count: Int, width: ThreadBits) {
  require 0 <= count <= threads.size == 4,
    width <= 8,
    every thread in threads { thread < 1 << width }

  claim joined(threads, count, width) < 1 << (count * width)

  if count > 0 { joined_fits(threads, count - 1, width) }
}

proof fn spells_four(data: [u8], at: Int, threads: [u8], width: ThreadBits) {
  require threads.size == 4, width <= 8, every thread in threads { thread < 1 << width }
  require spells(data, at, Int(joined(threads, 4, width)), 4 * width)

  claim every k, thread in threads { spells(data, at + k * width, thread, width) }

  bit_stream.spells_both(data, at, joined(threads, 3, width), 3 * width, threads[3], width)
  bit_stream.spells_both(data, at, joined(threads, 2, width), 2 * width, threads[2], width)
  bit_stream.spells_both(data, at, joined(threads, 1, width), width, threads[1], width)
}

proof fn count_starts_with_one(data: [u8], at: Int, count: Int) {
  require spells_count(data, at, count)

  claim 1 <= digits(count) <= 57 and bits.bit_at(data, at + digits(count) - 1) == 1
}
