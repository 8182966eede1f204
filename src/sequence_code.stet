// Writes a sequence's parts as bits, highest first, and reads them back.
//
// A list of parts is their count and then each part, which is a tag of two bits and its fields:
//
//   0  listed    a count, and that many threads
//   1  straight  the first thread and the last
//   2  repeat    a count of the threads that it stands for, and a list of parts
//   3  reversal  a bit that's 1 for a point and 0 for a mirror, and a list of parts
//
// A thread has just enough bits for the highest group, and at least one. A count is never 0, and is
// written in binary after one zero for each digit but the first (Elias's gamma code).
must only panic explicitly

import ./bit_stream { Reader, Writer }
import ./sequence { Part, Turn }
import ./threads { Threads }

const tag_bits = 2

type Tag = listed | straight | repeat | reversal

// The most bits that a Size needs.
pub type ThreadBits = Int where 1 <= it <= 57

pub type Malformed {}

pub fn thread_bits(group_count: Size) -> ThreadBits { u64(max(group_count - 1, 1)).bit_width() }

pub fn write(edit out: Writer, parts: [Part], group_count: Size) {
  write_parts(edit out, parts, thread_bits(group_count))
}

// Reads parts that stand for exactly `length` threads, all of them in groups that exist.
pub fn read_sequence(edit input: Reader, length: Size, group_count: Size) -> List<Part> {
  var room = length
  parts = read_parts(edit input, edit room, group_count) catch _ { fail Malformed {} }
  if room > 0 { fail Malformed {} }
  parts
}

// These return the number of bits that a part takes, so that the packer can weigh its choices.
// A repeat's and a reversal's are for a body that's one listed part.
pub fn listed_bits(length: Size, width: ThreadBits) -> Int {
  tag_bits + count_bits(length) + length * width
}

pub fn straight_bits(width: ThreadBits) -> Int { tag_bits + 2 * width }

pub fn repeat_bits(period: Size, length: Size, width: ThreadBits) -> Int {
  tag_bits + count_bits(length) + count_bits(1) + listed_bits(period, width)
}

pub fn reversal_bits(body_length: Size, width: ThreadBits) -> Int {
  tag_bits + 1 + count_bits(1) + listed_bits(body_length, width)
}

fn count_bits(count: Size) -> Int { 2 * u64(count).bit_width() - 1 }

fn write_parts(edit out: Writer, parts: [Part], width: ThreadBits) {
  write_count(edit out, parts.size)
  for part in parts {
    match part {
      :listed(threads) => {
        out.put(Int(Tag.listed), tag_bits)
        write_count(edit out, threads.size())
        write_threads(edit out, threads, width)
      }
      :straight(first, last) => {
        out.put(Int(Tag.straight), tag_bits)
        out.put(first, width)
        out.put(last, width)
      }
      :repeat(body, length) => {
        out.put(Int(Tag.repeat), tag_bits)
        write_count(edit out, length)
        write_parts(edit out, body, width)
      }
      :reversal(body, turn) => {
        out.put(Int(Tag.reversal), tag_bits)
        out.put(Int(turn is :point), 1)
        write_parts(edit out, body, width)
      }
    }
  }
}

fn write_threads(edit out: Writer, threads: Threads, width: ThreadBits) {
  var done = 0
  if width <= 8 {
    bytes = threads.planes[0]
    while done + 4 <= bytes.size {
      var four = 0
      for byte in bytes[done..done + 4] { four = (four << width) | byte }
      out.put(four, 4 * width)
      done += 4
    }
  }

  for i in done..threads.size() { out.put(threads.get(i), width) }
}

fn write_count(edit out: Writer, count: Size) {
  if count == 0 { panic("no part or list of parts is empty") }
  later_digits = u64(count).bit_width() - 1
  out.put(0, later_digits)
  out.put(count, later_digits + 1)
}

// Reads a list of parts, and takes the number of threads that they stand for out of `room`.
fn read_parts(edit input: Reader, edit room: Size, group_count: Size) -> List<Part> {
  // The packer's bodies are at most 4/5 as long as their parts, so no Size needs this many levels.
  max_depth 200

  var parts = List<Part>()
  for _ in 0..read_count(edit input) {
    var length = 0
    parts.push(match Tag.all[input.number(tag_bits)] {
      :listed => {
        length = read_count(edit input)
        :listed(read_threads(edit input, length, group_count))
      }
      :straight => {
        first = read_thread(edit input, group_count)
        last = read_thread(edit input, group_count)
        length = (last - first).abs() + 1
        :straight(first, last)
      }
      :repeat => {
        count = read_count(edit input)
        length = count
        var body_room = count
        :repeat(Frozen.of(read_parts(edit input, edit body_room, group_count)), count)
      }
      :reversal => {
        turn: Turn = if input.number(1) == 1 { :point } else { :mirror }
        var body_room = room
        body = read_parts(edit input, edit body_room, group_count)
        length = 2 * (room - body_room) - turn.shared_threads
        :reversal(Frozen.of(body), turn)
      }
    })

    room = Size.of(room - length) else fail Malformed {}
  }

  parts
}

fn read_threads(edit input: Reader, count: Size, group_count: Size) -> Threads {
  // Each takes at least a bit, so a false count can't use up the memory.
  if count > input.remaining() { fail Malformed {} }
  if group_count > 256 {
    return Threads.of(List.filled_by(count, _ => read_thread(edit input, group_count)))
  }

  Threads.of_planes([List.filled_by(count, _ => u8(read_thread(edit input, group_count)))])
}

fn read_count(edit input: Reader) -> Size {
  later_digits = input.zeros()
  if later_digits > 56 { fail Malformed {} }
  Size.of(input.number(later_digits + 1)) else fail Malformed {}
}

inline fn read_thread(edit input: Reader, group_count: Size) -> Size {
  claim if succeeds { result < group_count }

  thread = input.number(thread_bits(group_count))
  if thread >= group_count { fail Malformed {} }
  thread
}
