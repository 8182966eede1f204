// Packs a sequence as nested repeats and reversals.
import parallel
import ./candidates { Candidate }
import ./choice
import ./sequence { Body, Part }
import ./sequence_code { ThreadBits }
import ./threads { Threads }

// A shorter sequence's bodies aren't worth starting the other cores for.
const min_parallel_length = 1 << 14

pub fn pack(threads: Threads, group_count: Size) -> List<Part> {
  // These hold by the check below, whatever the search chooses.
  claim sequence.expand(result) == threads
  claim sequence.threads_of(result) == threads.items() and sequence.are_sound(result)

  parts = pack_stretch(threads, sequence_code.thread_bits(group_count))
  if sequence.expand(parts) != threads { panic("a packed sequence differs from the design's") }
  parts
}

fn pack_stretch(threads: Threads, width: ThreadBits) -> List<Part> {
  chosen = choice.choose(threads, width)

  // Stripes use the same few bodies over and over, so each different one is only packed once.
  var numbers = Map<Threads, Size>()
  body_numbers = chosen.map(candidate => {
    body = threads.part(candidate.start, candidate.start + candidate.body_length())
    next_number = numbers.size
    numbers.get_or_insert(body, next_number)
  })

  bodies = if threads.size() < min_parallel_length {
    numbers.map((body, _) => pack_body(body, width))
  } else {
    parallel.map(numbers.keys(), body => pack_body(body, width))
  }

  var parts = List<Part>(), done: Size = 0
  for i, candidate in chosen {
    if done < candidate.start { parts.push(:listed(threads.part(done, candidate.start))) }
    parts.push(part_for(candidate, threads, bodies[body_numbers[i]]))
    done = candidate.end
  }

  if done < threads.size() { parts.push(:listed(threads.part(done, threads.size()))) }
  parts
}

// A straight's body is empty.
fn pack_body(body: Threads, width: ThreadBits) -> Body {
  Frozen.of(if body.size() == 0 { [] } else { pack_stretch(body, width) })
}

fn part_for(chosen: Candidate, threads: Threads, body: Body) -> Part {
  match chosen.shape {
    :straight => :straight(threads.get(chosen.start), threads.get(chosen.end - 1))
    :repeat(_) => :repeat(body, chosen.length())
    :reversal => :reversal(body, if chosen.length() % 2 == 1 { :point } else { :mirror })
  }
}
