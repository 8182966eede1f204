// The plain packer, whose parts the fast one has to match exactly.
import ./candidates { Candidate }
import ./fixtures { listed, repeat, reversal }
import ./sequence { Part }
import ./sequence_code { ThreadBits }

pub fn pack_stretch(threads: [Size], width: ThreadBits) -> List<Part> {
  var parts = List<Part>(), done: Size = 0
  for chosen in choose(threads, width) {
    if done < chosen.start { parts.push(listed(threads[done..chosen.start])) }
    parts.push(part_for(chosen, threads[chosen.start..chosen.end], width))
    done = chosen.end
  }

  if done < threads.size { parts.push(listed(threads[done..])) }
  parts
}

fn part_for(chosen: Candidate, stretch: [Size], width: ThreadBits) -> Part {
  body = stretch[..chosen.body_length()]
  match chosen.shape {
    :straight => :straight(stretch[0], stretch[stretch.size - 1])
    :repeat(_) => repeat(pack_stretch(body, width), stretch.size)
    :reversal =>
      reversal(pack_stretch(body, width), if stretch.size % 2 == 1 { :point } else { :mirror })
  }
}

// Returns candidates that don't overlap, from left to right.
pub fn choose(threads: [Size], width: ThreadBits) -> List<Candidate> {
  var queue = Heap.of(candidates.find(threads, width), is_better)
  var chosen = List<Candidate>()
  var owners = List.filled(threads.size, no_owner)  // each thread's position in `chosen`
  while queue.pop(is_better) is some(best) {
    // What's been chosen is at least as long as this, so it can only overlap this at an end.
    start = if owners[best.start] == no_owner { best.start } else { chosen[owners[best.start]].end }
    end = if owners[best.end - 1] == no_owner {
      best.end
    } else {
      chosen[owners[best.end - 1]].start
    }

    if start == best.start and end == best.end {
      owners[start..end].fill(chosen.size)
      chosen.push(best)
    } else if best.within(start, end) is some(rest) and rest.is_worthwhile(threads.size, width) {
      queue.push(rest, is_better)
    }
  }

  chosen.sorted_by(candidate => candidate.start)
}

const no_owner = -1

fn is_better(a: Candidate, b: Candidate) -> Bool {
  (-a.length(), a.body_length(), a.start) < (-b.length(), b.body_length(), b.start)
}
