// Packs a sequence as nested repeats and reversals.
//
// It takes the longest candidate first, since a shorter one inside it turns up again when its body
// is packed. That finds the structure of a regular design, but not always the smallest code.
import ./candidates { Candidate }
import ./scan
import ./sequence { Part }
import ./sequence_code { ThreadBits }
import ./threads { Threads }

pub fn pack(threads: Threads, group_count: Size) -> List<Part> {
  claim sequence.expand(result) == threads

  parts = pack_stretch(threads.list(), sequence_code.thread_bits(group_count))
  if sequence.expand(parts) != threads { panic("a packed sequence differs from the design's") }
  parts
}

fn pack_stretch(threads: [Size], width: ThreadBits) -> List<Part> {
  var parts = List<Part>(), done: Size = 0
  for chosen in choose(threads, width) {
    if done < chosen.start { parts.push(:listed(threads[done..chosen.start].list())) }
    parts.push(part_for(chosen, threads[chosen.start..chosen.end], width))
    done = chosen.end
  }

  if done < threads.size { parts.push(:listed(threads[done..].list())) }
  parts
}

fn part_for(chosen: Candidate, stretch: [Size], width: ThreadBits) -> Part {
  body = stretch[..chosen.body_length()]
  match chosen.shape {
    :straight => :straight(stretch[0], stretch[stretch.size - 1])
    :repeat(_) => :repeat(pack_stretch(body, width), stretch.size)
    :reversal =>
      :reversal(pack_stretch(body, width), if stretch.size % 2 == 1 { :point } else { :mirror })
  }
}

// Returns candidates that don't overlap, from left to right.
fn choose(threads: [Size], width: ThreadBits) -> List<Candidate> {
  var queue = Heap.of(candidates_in(threads, width), is_better)
  var chosen = List<Candidate>()
  var owners = List.filled(threads.size, no_owner)  // each thread's position in `chosen`
  while queue.pop(is_better) is some(best) {
    // What's been chosen is at least as long as this, so it can only overlap this at an end.
    start = if owners[best.start] == no_owner { best.start } else { chosen[owners[best.start]].end }
    end = if owners[best.end - 1] == no_owner {
      best.end
    } else {
      chosen[owners[best.end - 1]].start
    }

    if start == best.start and end == best.end {
      owners[start..end].fill(chosen.size)
      chosen.push(best)
    } else if best.within(start, end) is some(rest) and rest.is_worthwhile(threads.size, width) {
      queue.push(rest, is_better)
    }
  }

  chosen.sorted_by(candidate => candidate.start)
}

fn candidates_in(threads: [Size], width: ThreadBits) -> List<Candidate> {
  if threads.size < min_scanned_length { return candidates.find(threads, width) }
  planes = Threads.of(threads)
  scan.in_plain_order(planes, scan.find(planes, width)) catch _ { candidates.find(threads, width) }
}

const min_scanned_length = 128
const no_owner = -1

fn is_better(a: Candidate, b: Candidate) -> Bool {
  (-a.length(), a.body_length(), a.start) < (-b.length(), b.body_length(), b.start)
}
