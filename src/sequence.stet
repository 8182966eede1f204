// A sequence of threads, written as nested repeats and reversals. A thread is its group's number.
part proofs/sequence

import ./threads { Threads, byte_in, byte_of, planes_for }

pub type Part =
  | listed(Threads)                    // these threads, one by one
  | straight(first: Size, last: Size)  // each group from first to last, going up or down
  | repeat(body: Body, length: Size)   // the body over and over, for exactly this many threads
  | reversal(body: Body, turn: Turn)   // the body, and then the body backward

// Many parts may share one.
pub type Body = Frozen<List<Part>>

// A mirror turns between two threads, as in 1 2 3 3 2 1, and a point on one, as in 1 2 3 2 1.
pub table Turn | shared_threads: Size {
  mirror       | 0
  point        | 1
}

// The threads that the parts stand for.
pub spec fn threads_of(parts: [Part]) -> [Int] { parts.flat_map(part => part.threads()) }

pub spec fn Part.threads(self) -> [Int] {
  match self {
    :listed(threads) => threads.items()
    :straight(first, last) => range_list(0, (last - first).abs() + 1)
      .map(i => if first <= last { first + i } else { first - i })
    :repeat(body, length) => repeated(threads_of(body), length)
    :reversal(body, turn) => turned(threads_of(body), turn)
  }
}

// The last copy stops at exactly that length, so an incomplete repeat stays incomplete.
pub spec fn repeated(body: [Int], length: Size) -> [Int] {
  if body.size == 0 { [] } else { range_list(0, length).map(i => body[i % body.size]) }
}

pub spec fn turned(body: [Int], turn: Turn) -> [Int] {
  if body.size == 0 { [] } else { body + body[..body.size - turn.shared_threads].reversed() }
}

pub spec fn are_below(threads: [Int], limit: Int) -> Bool {
  every thread in threads { 0 <= thread < limit }
}

// Whether no body is empty, or longer than its part.
pub spec fn are_sound(parts: [Part]) -> Bool {
  every part in parts { part.is_sound() }
}

pub spec fn Part.is_sound(self) -> Bool {
  match self {
    :listed(_) | :straight(_, _) => true
    :repeat(body, length) => are_sound(body) and 0 < threads_of(body).size <= length
    :reversal(body, _) => are_sound(body) and 0 < threads_of(body).size
  }
}

// Returns the number of threads that the parts stand for.
pub fn length_of(parts: [Part]) -> Size {
  claim if are_sound(parts) { result == threads_of(parts).size }

  var total: Size = 0
  for i, part in parts {
    proof one_more_part(parts, i)
    total += match part {
      :listed(threads) => threads.size()
      :straight(first, last) => (last - first).abs() + 1
      :repeat(_, length) => length
      :reversal(body, turn) => 2 * length_of(body) - turn.shared_threads
    }
  }

  total
}

pub fn expand(parts: [Part]) -> Threads {
  claim result.items() == threads_of(parts)

  // It panics on any others.
  claim are_sound(parts)

  length = length_of(parts)
  expanded =
    Threads.of_planes(List.filled_by(planes_in(parts), plane => expand_plane(parts, plane, length)))
  proof threads.planes_make_threads(expanded, threads_of(parts))
  expanded
}

fn expand_plane(parts: [Part], plane: Int, length: Size) -> List<u8> {
  claim result == plane_of(threads_of(parts), plane) and are_sound(parts)

  var bytes = List<u8>()
  bytes.reserve_exact(length)
  add_parts(edit bytes, parts, plane)
  bytes
}

fn planes_in(parts: [Part]) -> Int {
  claim 1 <= result <= 8 and are_below(threads_of(parts), 1 << (8 * result))

  var count = 1
  for part in parts {
    needed = match part {
      :listed(threads) => threads.planes.size
      :straight(first, last) => planes_for(max(first, last))
      :repeat(body, _) | :reversal(body, _) => planes_in(body)
    }

    proof part_is_below(part, 1 << (8 * needed))
    count = max(count, needed)
  }

  count
}

// Adds the threads' bytes of one plane.
fn add_parts(edit bytes: List<u8>, parts: [Part], plane: Int) {
  claim bytes == old bytes + plane_of(threads_of(parts), plane) and are_sound(parts)

  for i, part in parts {
    invariant bytes == old bytes + plane_of(threads_of(parts[..i]), plane)

    start = bytes.size
    spec before = bytes
    match part {
      :listed(listed) => add_listed(edit bytes, listed, plane)
      :straight(first, last) => add_straight(edit bytes, first, last, plane)
      :repeat(body, length) => {
        add_parts(edit bytes, body, plane)
        finish_repeat(edit bytes, start, length)
        proof makes_repeat(bytes, before, threads_of(body), length, plane)
      }
      :reversal(body, turn) => {
        add_parts(edit bytes, body, plane)
        finish_reversal(edit bytes, start, turn)
        proof makes_reversal(bytes, before, threads_of(body), turn, plane)
      }
    }
  }
}

inline fn add_listed(edit bytes: List<u8>, listed: Threads, plane: Int) {
  claim bytes == old bytes + plane_of(listed.items(), plane)

  proof threads.items_have_planes(listed, plane)
  if plane < listed.planes.size {
    bytes.extend(listed.planes[plane])
  } else {
    bytes.grow_by(listed.size(), 0)
  }
}

inline fn add_straight(edit bytes: List<u8>, first: Size, last: Size, plane: Int) {
  claim bytes == old bytes + plane_of(Part.straight(first, last).threads(), plane)

  direction = (last - first).sign()
  for step in 0..(last - first).abs() + 1 {
    invariant bytes == old bytes + plane_of(Part.straight(first, last).threads(), plane)[..step]

    bytes.push(byte_of(first + step * direction, plane))
  }
}

// Repeats the threads from `start` on, until there are `length` of them.
fn finish_repeat(edit threads: List<u8>, start: Size, length: Size) {
  require start < threads.size <= start + length

  // It stops at exactly that length, even in the middle of a repeat.
  claim threads.size == start + length
  claim threads[..old threads.size] == old threads
  claim every i in old threads.size..threads.size {
    threads[i] == threads[i - (old threads.size - start)]
  }

  // Each copy doubles what's there.
  period = threads.size - start
  var done = period
  threads.grow_to(start + length, 0)
  while done < length {
    invariant period <= done <= length and threads.size == start + length
    invariant done == length
      or every i in start..start + period { threads[i] == threads[i + done - period] }

    size = min(done, length - done)
    threads.copy_items(start, start + done, size)
    done += size
  }
}

// Adds the threads from `start` on again, backward.
fn finish_reversal(edit threads: List<u8>, start: Size, turn: Turn) {
  require start < threads.size

  claim threads.size - start == 2 * (old threads.size - start) - turn.shared_threads
  claim threads[..old threads.size] == old threads
  claim every i in start..threads.size { threads[i] == threads[start + threads.size - 1 - i] }

  for i in reverse start..threads.size - turn.shared_threads { threads.push(threads[i]) }
}

// Whether it has exactly those of the threads from `start` up to `end`.
pub spec fn is_stretch(stretch: [Size], threads: [Int], start: Int, end: Int) -> Bool {
  0 <= start <= end <= threads.size
    and stretch.size == end - start
    and every i, thread in stretch { thread == threads[start + i] }
}

// Returns the threads from `start` up to `end`, without expanding any others.
pub fn threads_between(parts: [Part], start: Size, end: Size) -> List<Size> {
  proved require are_sound(parts), start <= end <= threads_of(parts).size

  claim is_stretch(result, threads_of(parts), start, end)

  var found = List<Size>(), at: Size = 0
  for i, part in parts {
    invariant at == threads_of(parts[..i]).size
    invariant is_stretch(found, threads_of(parts), start, min(max(at, start), end))

    if found.size == end - start { break }

    length = length_of(parts[i..i + 1])
    if start < at + length {
      found.append(part.threads_between(max(start - at, 0), min(end - at, length)))
    }

    at += length
  }

  found
}

fn Part.threads_between(self, start: Size, end: Size) -> List<Size> {
  proved require @is_sound(), start <= end <= @threads().size

  claim is_stretch(result, @threads(), start, end)

  match self {
    :listed(threads) => List.filled_by(end - start, i => threads.get(start + i))
    :straight(first, last) =>
      List.filled_by(end - start, i => Size(first + (start + i) * (last - first).sign()))
    :repeat(body, _) => repeated_between(body, start, end)
    :reversal(body, turn) => turned_between(body, turn, start, end)
  }
}

// It takes at most one copy of the body, which starts where `start` falls and wraps around.
fn repeated_between(body: [Part], start: Size, end: Size) -> List<Size> {
  proved require are_sound(body), threads_of(body).size > 0, start <= end

  claim is_stretch(result, repeated(threads_of(body), end), start, end)

  period = length_of(body)
  from = start % period
  to = from + min(end - start, period)
  cycle =
    threads_between(body, from, min(to, period)) + threads_between(body, 0, max(to - period, 0))
  List.filled_by(end - start, i => cycle[i % period])
}

fn turned_between(body: [Part], turn: Turn, start: Size, end: Size) -> List<Size> {
  proved require are_sound(body), threads_of(body).size > 0
  proved require start <= end <= turned(threads_of(body), turn).size

  claim is_stretch(result, turned(threads_of(body), turn), start, end)

  middle = length_of(body)
  length = 2 * middle - turn.shared_threads
  threads_between(body, min(start, middle), min(end, middle))
    + threads_between(body, length - max(end, middle), length - max(start, middle)).reversed()
}

// Writes the parts as a planner would read them, with groups numbered from 1.
pub fn notation(parts: [Part]) -> Text { parts.map(part => part.notation()).join(" ") }

fn Part.notation(self) -> Text {
  match self {
    :listed(threads) => threads.list().map(thread => "{thread + 1}").join(" ")
    :straight(first, last) => "{first + 1}-{last + 1}"
    :repeat(body, length) => {
      period = length_of(body)
      left_over = if length % period == 0 { "" } else { "+{length % period}" }
      "({notation(body)})x{length / period}{left_over}"
    }
    :reversal(body, turn) => "{turn.name}({notation(body)})"
  }
}
