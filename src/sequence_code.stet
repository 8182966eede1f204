// Writes a sequence's parts as bits, highest first, and reads them back.
//
// A list of parts is their count and then each part, which is a tag of two bits and its fields:
//
//   0  listed    a count, and that many threads
//   1  straight  the first thread and the last
//   2  repeat    a count of the threads that it stands for, and a list of parts
//   3  reversal  a bit that's 1 for a point and 0 for a mirror, and a list of parts
//
// A thread has just enough bits for the highest group, and at least one. A count is never 0, and is
// written in binary after one zero for each digit but the first (Elias's gamma code).
must only panic explicitly

part proofs/sequence_code

import cursor/bits
import ./bit_stream { Reader, Writer, spells }
import ./sequence { Part, Turn, are_below, are_sound, threads_of }
import ./threads { Threads }

const tag_bits = 2

// The packer's bodies are at most 4/5 as long as their parts, so no Size needs this many levels.
const max_levels = 200

type Tag = listed | straight | repeat | reversal

// The most bits that a Size needs.
pub type ThreadBits = Int where 1 <= it <= 57

pub type Malformed {}

pub fn thread_bits(group_count: Size) -> ThreadBits {
  claim group_count <= 1 << result

  u64(max(group_count - 1, 1)).bit_width()
}

// Whether the parts stand for exactly `length` threads, all of them in groups that exist.
pub spec fn is_sequence(parts: [Part], length: Int, group_count: Size) -> Bool {
  are_sound(parts)
    and threads_of(parts).size == length
    and are_below(threads_of(parts), group_count)
}

// Whether the bits from `at` on are the code for these parts.
pub spec fn spells_sequence(data: [u8], at: Int, parts: [Part], group_count: Size) -> Bool {
  spells_parts(data, at, parts, thread_bits(group_count), max_levels)
}

pub spec fn code_bits(parts: [Part], group_count: Size) -> Int {
  bits_before(parts, parts.size, thread_bits(group_count), max_levels)
}

pub fn write(edit out: Writer, parts: [Part], group_count: Size) {
  proved require are_sound(parts), are_below(threads_of(parts), group_count)

  claim out.size() == old out.size() + code_bits(parts, group_count)
  claim every data: List<u8> {
    if out.begins(data) {
      (old out).begins(data) and spells_sequence(data, old out.size(), parts, group_count)
    }
  }

  write_parts(edit out, parts, thread_bits(group_count), max_levels)
}

pub fn read_sequence(edit input: Reader, length: Size, group_count: Size) -> List<Part> {
  claim input.data == old input.data
  claim if succeeds { is_sequence(result, length, group_count) }

  // Whatever `write` wrote is accepted, and stands for the same threads.
  claim every written: List<Part> {
    if spells_sequence(old input.data, old input.position, written, group_count)
        and is_sequence(written, length, group_count) {
      succeeds
        and threads_of(result) == threads_of(written)
        and input.position == old input.position + code_bits(written, group_count)
    }
  }

  (parts, found) = read_parts(edit input, length, group_count, max_levels) catch _ {
    fail Malformed {}
  }

  if found < length { fail Malformed {} }
  parts
}

// These return the number of bits that a part takes, so that the packer can weigh its choices.
// A repeat's and a reversal's are for a body that's one listed part.
pub fn listed_bits(length: Size, width: ThreadBits) -> Int {
  tag_bits + count_bits(length) + length * width
}

pub fn straight_bits(width: ThreadBits) -> Int { tag_bits + 2 * width }

pub fn repeat_bits(period: Size, length: Size, width: ThreadBits) -> Int {
  tag_bits + count_bits(length) + count_bits(1) + listed_bits(period, width)
}

pub fn reversal_bits(body_length: Size, width: ThreadBits) -> Int {
  tag_bits + 1 + count_bits(1) + listed_bits(body_length, width)
}

fn count_bits(count: Size) -> Int { 2 * u64(count).bit_width() - 1 }

fn write_parts(edit out: Writer, parts: [Part], width: ThreadBits, levels: Size) {
  proved require are_sound(parts), are_below(threads_of(parts), 1 << width)

  claim out.size() == old out.size() + bits_before(parts, parts.size, width, levels)
  claim every data: List<u8> {
    if out.begins(data) {
      (old out).begins(data) and spells_parts(data, old out.size(), parts, width, levels)
    }
  }

  if levels == 0 { panic("parts are never nested too deeply to be read") }
  write_count(edit out, parts.size)
  for i, part in parts {
    invariant out.size() == old out.size() + bits_before(parts, i, width, levels)
    invariant every data: List<u8> {
      if out.begins(data) {
        (old out).begins(data) and spells_first_parts(data, old out.size(), parts, i, width, levels)
      }
    }

    proof sequence.part_of_parts(parts, i, 1 << width)
    proof sequence.fields_are_below(part, 1 << width)
    match part {
      :listed(threads) => {
        out.put(Int(Tag.listed), tag_bits)
        write_count(edit out, threads.size())
        write_threads(edit out, threads, width)
      }
      :straight(first, last) => {
        out.put(Int(Tag.straight), tag_bits)
        out.put(first, width)
        out.put(last, width)
      }
      :repeat(body, length) => {
        out.put(Int(Tag.repeat), tag_bits)
        write_count(edit out, length)
        write_parts(edit out, body, width, levels - 1)
      }
      :reversal(body, turn) => {
        out.put(Int(Tag.reversal), tag_bits)
        out.put(Int(turn is :point), 1)
        write_parts(edit out, body, width, levels - 1)
      }
    }
  }
}

fn write_threads(edit out: Writer, threads: Threads, width: ThreadBits) {
  proved require threads.is_below(1 << width)

  claim has_written(out, old out, threads, threads.size(), width)

  var done = 0
  if width <= 8 {
    bytes = threads.planes[0]
    proof threads.small_ones_are_bytes()
    while done + 4 <= bytes.size {
      invariant 0 <= done <= bytes.size and has_written(out, old out, threads, done, width)

      write_four(edit out, bytes[done..done + 4], width)
      done += 4
    }
  }

  for i in done..threads.size() { out.put(threads.get(i), width) }
}

inline fn write_four(edit out: Writer, threads: [u8], width: ThreadBits) {
  require threads.size == 4, width <= 8
  proved require every thread in threads { thread < 1 << width }

  claim out.size() == old out.size() + 4 * width
  claim every data: List<u8> {
    if out.begins(data) {
      (old out).begins(data)
        and every k, thread in threads { spells(data, old out.size() + k * width, thread, width) }
    }
  } by {
    spells_four(data, old out.size(), threads, width)
  }

  var four = u64(0)
  for thread in threads { four = (four <<% width) | u64(thread) }
  prove four == joined(threads, 4, width)
  proof joined_fits(threads, 4, width)
  out.put(Int.wrap(four), 4 * width)
}

fn write_count(edit out: Writer, count: Size) {
  claim out.size() == old out.size() + gamma_bits(count)
  claim every data: List<u8> {
    if out.begins(data) {
      (old out).begins(data) and spells_count(data, old out.size(), count)
    }
  }

  if count == 0 { panic("no part or list of parts is empty") }
  later_digits = u64(count).bit_width() - 1
  out.put(0, later_digits)
  out.put(count, later_digits + 1)
}

// Returns a list of parts, and how many threads they stand for, which can't be more than `room`.
fn read_parts(
  edit input: Reader,
  room: Size,
  group_count: Size,
  levels: Size,
) -> (List<Part>, Size) {
  spec width = thread_bits(group_count)

  claim input.data == old input.data
  claim if succeeds {
    is_sequence(result.0, result.1, group_count) and 0 < result.1 <= room
  }

  claim every written: List<Part> {
    if are_next(old input, written, room, group_count, levels) {
      succeeds
        and threads_of(result.0) == threads_of(written)
        and input.position == old input.position + bits_before(written, written.size, width, levels)
    }
  }

  if levels == 0 { fail Malformed {} }
  var parts = List<Part>(), total: Size = 0
  count = read_count(edit input)
  for i in 0..count {
    invariant input.data == old input.data
      and i <= total <= room
      and is_sequence(parts, total, group_count)
    invariant every written: List<Part> {
      if are_next(old input, written, room, group_count, levels) {
        count == written.size
          and threads_of(parts) == threads_of(written[..i])
          and input.position == old input.position + bits_before(written, i, width, levels)
      }
    }

    prove every written: List<Part> {
      if are_next(old input, written, room, group_count, levels) {
        is_next(input, written[i], room - total, group_count, levels - 1)
          and threads_of(written[..i + 1]) == threads_of(parts) + written[i].threads()
      }
    } by {
      sequence.one_more_part(written, i)
    }

    (part, length) = read_part(edit input, room - total, group_count, levels - 1)
    if length > room - total { fail Malformed {} }
    parts.push(part)
    total += length
  }

  (parts, total)
}

// Returns a part, and how many threads it stands for.
inline fn read_part(
  edit input: Reader,
  room: Size,
  group_count: Size,
  levels: Size,
) -> (Part, Int) {
  claim input.data == old input.data
  claim if succeeds {
    result.0.is_sound() and 0 < result.1 == result.0.threads().size
  }

  claim if succeeds { are_below(result.0.threads(), group_count) }

  claim every written: Part {
    if is_next(old input, written, room, group_count, levels) {
      succeeds
        and result.0.threads() == written.threads()
        and input.position
          == old input.position + part_bits(written, thread_bits(group_count), levels)
    }
  } by {
    sequence.fields_are_below(written, group_count)
  }

  match Tag.all[input.number(tag_bits)] {
    :listed => {
      count = read_count(edit input)
      (:listed(read_threads(edit input, count, group_count)), count)
    }
    :straight => {
      first = read_thread(edit input, group_count)
      last = read_thread(edit input, group_count)
      (:straight(first, last), (last - first).abs() + 1)
    }
    :repeat => {
      count = read_count(edit input)
      (body, _) = read_parts(edit input, count, group_count, levels)
      (:repeat(Frozen.of(body), count), count)
    }
    :reversal => {
      turn: Turn = if input.number(1) == 1 { :point } else { :mirror }
      (body, length) = read_parts(edit input, room, group_count, levels)
      (:reversal(Frozen.of(body), turn), 2 * length - turn.shared_threads)
    }
  }
}

fn read_threads(edit input: Reader, count: Size, group_count: Size) -> Threads {
  spec width = thread_bits(group_count)

  claim input.data == old input.data
  claim if succeeds {
    result.size() == count
      and result.is_below(group_count)
      and input.position == old input.position + count * width
  }

  claim every written: Threads {
    if are_listed_next(old input, written, count, group_count) {
      succeeds and result.items() == written.items()
    }
  }

  // Each takes at least a bit, so a false count can't use up the memory.
  prove count <= count * width
  if count > input.remaining() { fail Malformed {} }

  // Threads that fit in a byte go straight into their one plane.
  are_small = group_count <= 256
  var bytes = List<u8>(), large = List<Size>()
  if are_small { bytes.reserve_exact(count) } else { large.reserve_exact(count) }
  spec var threads = List<Size>()
  for i in 0..count {
    invariant input.data == old input.data and input.position == old input.position + i * width
    invariant threads.size == i and every thread in threads { thread < group_count }
    invariant if are_small {
      bytes.size == i and every j in 0..i { bytes[j] == threads[j] }
    } else {
      large == threads
    }

    invariant every written: Threads {
      if are_listed_next(old input, written, count, group_count) {
        every j, thread in threads { thread == written.at(j) }
      }
    }

    prove every written: Threads {
      if are_listed_next(old input, written, count, group_count) {
        spells(input.data, input.position, written.at(i), width) and written.at(i) < group_count
      }
    }

    thread = read_thread(edit input, group_count)
    spec threads = threads + [thread]
    if are_small { bytes.push(u8(thread)) } else { large.push(thread) }
  }

  if are_small { Threads.of_bytes(bytes) } else { Threads.of(large) }
}

fn read_count(edit input: Reader) -> Size {
  claim input.data == old input.data
  claim if succeeds { result > 0 }
  claim every count: Int {
    if spells_count(old input.data, old input.position, count) {
      succeeds and result == count and input.position == old input.position + gamma_bits(count)
    }
  } by {
    count_starts_with_one(old input.data, old input.position, count)
  }

  later_digits = input.zeros()
  if later_digits > 56 { fail Malformed {} }
  count = input.number(later_digits + 1)
  if not (1 <= count <= Size.largest()) { fail Malformed {} }
  count
}

inline fn read_thread(edit input: Reader, group_count: Size) -> Size {
  spec width = thread_bits(group_count)

  claim input.data == old input.data
  claim if succeeds {
    result < group_count and input.position == old input.position + width
  }

  claim every thread in 0..group_count {
    if spells(old input.data, old input.position, thread, width) { succeeds and result == thread }
  }

  thread = input.number(thread_bits(group_count))
  if thread >= group_count { fail Malformed {} }
  thread
}
