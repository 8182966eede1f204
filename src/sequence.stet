// A sequence of threads, written as nested repeats and reversals. A thread is its group's number.
import ./threads { Threads, byte_of, planes_for }

pub type Part =
  | listed(Threads)                    // these threads, one by one
  | straight(first: Size, last: Size)  // each group from first to last, going up or down
  | repeat(body: Body, length: Size)   // the body over and over, for exactly this many threads
  | reversal(body: Body, turn: Turn)   // the body, and then the body backward

// Many parts may share one.
pub type Body = Frozen<List<Part>>

// A mirror turns between two threads, as in 1 2 3 3 2 1, and a point on one, as in 1 2 3 2 1.
pub table Turn | shared_threads: Size {
  mirror       | 0
  point        | 1
}

// Returns the number of threads that the parts stand for.
pub fn length_of(parts: [Part]) -> Size {
  parts.sum(part => match part {
    :listed(threads) => threads.size()
    :straight(first, last) => (last - first).abs() + 1
    :repeat(_, length) => length
    :reversal(body, turn) => 2 * length_of(body) - turn.shared_threads
  })
}

pub fn expand(parts: [Part]) -> Threads {
  length = length_of(parts)
  Threads.of_planes(List.filled_by(planes_in(parts), plane => {
    var threads = List<u8>()
    threads.reserve_exact(length)
    add_parts(edit threads, parts, plane)
    threads
  }))
}

fn planes_in(parts: [Part]) -> Int {
  var count = 1
  for part in parts {
    count = max(count, match part {
      :listed(threads) => threads.planes.size
      :straight(first, last) => planes_for(max(first, last))
      :repeat(body, _) | :reversal(body, _) => planes_in(body)
    })
  }

  count
}

// Adds the threads' bytes of one plane.
fn add_parts(edit threads: List<u8>, parts: [Part], plane: Int) {
  for part in parts {
    start = threads.size
    match part {
      :listed(listed) if plane < listed.planes.size => threads.extend(listed.planes[plane])
      :listed(listed) => threads.grow_by(listed.size(), 0)
      :straight(first, last) => {
        direction = (last - first).sign()
        for step in 0..=(last - first).abs() {
          threads.push(byte_of(first + step * direction, plane))
        }
      }
      :repeat(body, length) => {
        add_parts(edit threads, body, plane)
        finish_repeat(edit threads, start, length)
      }
      :reversal(body, turn) => {
        add_parts(edit threads, body, plane)
        finish_reversal(edit threads, start, turn)
      }
    }
  }
}

// Repeats the threads from `start` on, until there are `length` of them.
fn finish_repeat(edit threads: List<u8>, start: Size, length: Size) {
  require start < threads.size <= start + length

  // It stops at exactly that length, even in the middle of a repeat.
  claim threads.size == start + length
  claim threads[..old threads.size] == old threads
  claim every i in old threads.size..threads.size {
    threads[i] == threads[i - (old threads.size - start)]
  }

  // Each copy doubles what's there.
  period = threads.size - start
  var done = period
  threads.grow_to(start + length, 0)
  while done < length {
    invariant period <= done <= length and threads.size == start + length
    invariant done == length
      or every i in start..start + period { threads[i] == threads[i + done - period] }

    size = min(done, length - done)
    threads.copy_items(start, start + done, size)
    done += size
  }
}

// Adds the threads from `start` on again, backward.
fn finish_reversal(edit threads: List<u8>, start: Size, turn: Turn) {
  require start < threads.size

  claim threads.size - start == 2 * (old threads.size - start) - turn.shared_threads
  claim threads[..old threads.size] == old threads
  claim every i in start..threads.size { threads[i] == threads[start + threads.size - 1 - i] }

  for i in reverse start..threads.size - turn.shared_threads { threads.push(threads[i]) }
}

// Writes the parts as a planner would read them, with groups numbered from 1.
pub fn notation(parts: [Part]) -> Text { parts.map(part => part.notation()).join(" ") }

fn Part.notation(self) -> Text {
  match self {
    :listed(threads) => threads.list().map(thread => "{thread + 1}").join(" ")
    :straight(first, last) => "{first + 1}-{last + 1}"
    :repeat(body, length) => {
      period = length_of(body)
      left_over = if length % period == 0 { "" } else { "+{length % period}" }
      "({notation(body)})x{length / period}{left_over}"
    }
    :reversal(body, turn) => "{turn.name}({notation(body)})"
  }
}
