// Why expanding a plane at a time gives the threads that the parts stand for.
part of sequence

spec fn plane_of(threads: [Int], plane: Int) -> [u8] {
  threads.map(thread => byte_in(thread, plane))
}

pub proof fn one_more_part(parts: [Part], i: Int) {
  require 0 <= i < parts.size

  claim threads_of(parts[..i + 1]) == threads_of(parts[..i]) + parts[i].threads()
}

spec fn has_fields_below(part: Part, limit: Int) -> Bool {
  match part {
    :listed(listed) => listed.is_below(limit)
    :straight(first, last) => max(first, last) < limit
    :repeat(body, _) | :reversal(body, _) => are_below(threads_of(body), limit)
  }
}

// A part has no threads but those that it names or its body has.
pub proof fn part_is_below(part: Part, limit: Int) {
  require has_fields_below(part, limit)

  claim are_below(part.threads(), limit)
}

// A sound part has all of those.
pub proof fn fields_are_below(part: Part, limit: Int) {
  require part.is_sound(), are_below(part.threads(), limit)

  claim has_fields_below(part, limit)
}

pub proof fn part_of_parts(parts: [Part], i: Int, limit: Int) {
  require 0 <= i < parts.size, are_below(threads_of(parts), limit)

  claim threads_of(parts[..i + 1]).size <= threads_of(parts).size
    and are_below(parts[i].threads(), limit)
}

proof fn makes_repeat(bytes: [u8], before: [u8], body: [Int], length: Size, plane: Int) {
  require 0 < body.size <= length, bytes.size == before.size + length
  require bytes[..before.size + body.size] == before + plane_of(body, plane)
  require every i in before.size + body.size..bytes.size { bytes[i] == bytes[i - body.size] }

  claim bytes == before + plane_of(repeated(body, length), plane)

  prove every i in 0..length {
    bytes[before.size + i] == byte_in(body[i % body.size], plane)
  } by {
    goes_back_to_body(bytes, before.size, body.size, i)
  }
}

proof fn goes_back_to_body(bytes: [u8], start: Int, period: Int, i: Int) {
  require start >= 0, period > 0, 0 <= i < bytes.size - start
  require every j in start + period..bytes.size { bytes[j] == bytes[j - period] }
  decreases i

  claim bytes[start + i] == bytes[start + i % period]

  if i >= period { goes_back_to_body(bytes, start, period, i - period) }
}

proof fn makes_reversal(bytes: [u8], before: [u8], body: [Int], turn: Turn, plane: Int) {
  require body.size > 0, bytes.size == before.size + 2 * body.size - turn.shared_threads
  require bytes[..before.size + body.size] == before + plane_of(body, plane)
  require every i in before.size..bytes.size { bytes[i] == bytes[before.size + bytes.size - 1 - i] }

  claim bytes == before + plane_of(turned(body, turn), plane)
}
