// Finds the stretches of a sequence that repeat.

// Each thread from `start + period` up to `end` equals the one a period before it.
pub data Run { start: Size, end: Size, period: Size }

// Returns the smallest shift at which the threads match themselves, which is their number if no
// smaller one does. The last repeat may be incomplete.
pub fn shortest_period(threads: [Size]) -> Size {
  // borders[n] is the length of the longest shorter start of threads[..n] that's also its end.
  var borders = List.filled(threads.size + 1, 0), border = 0
  for i in 1..threads.size {
    while border > 0 and threads[i] != threads[border] { border = borders[border] }
    if threads[i] == threads[border] { border += 1 }
    borders[i + 1] = border
  }

  threads.size - border
}

// Returns every stretch that has at least two whole repeats and can't be made longer, once, with
// its shortest period. It takes O(n log n) time at worst.
//
// With the threads ranked one of the two ways, a run has a position whose next smaller suffix
// starts exactly one period later (Bannai and others, "The Runs Theorem"). So there are only two
// periods to try at each position.
pub fn find_runs(threads: [Size]) -> List<Run> {
  var runs = List<Run>()
  for is_ascending in [true, false] {
    for at, next in next_smaller_suffixes(threads, is_ascending) {
      if next.at == no_suffix { continue }
      period = next.at - at
      end = next.at + next.shared

      // Both rankings find a run that ends the sequence.
      if end == threads.size and not is_ascending { continue }

      // If a whole period matches before this one, the run was found there.
      before = threads[..at].common_suffix(threads[at..next.at]).size
      if period - next.shared <= before < period {
        runs.push(Run { start: at - before, end, period })
      }
    }
  }

  runs
}

const no_suffix = -1

// Where another suffix starts, and how many of its first threads are the same as this one's.
type Neighbor { at: Int = no_suffix, shared: Size = 0 }

// The match that has reached furthest: the threads before `end` equal those `shift` earlier.
type Match { end: Size = 0, shift: Size = 0 }

type Suffixes { previous: List<Neighbor>, next: List<Neighbor>, furthest: Match = Match {} }

// Returns the nearest later suffix that's smaller than each one, in linear time (Ellert, "Lyndon
// Arrays Simplified").
fn next_smaller_suffixes(threads: [Size], is_ascending: Bool) -> List<Neighbor> {
  var suffixes = Suffixes {
    previous: List.filled(threads.size, Neighbor {}),
    next: List.filled(threads.size, Neighbor {}),
  }

  for right in 1..threads.size {
    var left = right - 1
    var shared = suffixes.shared_length(threads, left, right, 0)
    while left != no_suffix {
      is_right_smaller = right + shared == threads.size
        or (threads[right + shared] < threads[left + shared]) == is_ascending
      if not is_right_smaller { break }

      suffixes.next[left] = Neighbor { at: right, shared }
      previous = suffixes.previous[left]
      left = previous.at
      shared = if left != no_suffix and previous.shared == shared {
        suffixes.shared_length(threads, left, right, shared)
      } else {
        min(previous.shared, shared)
      }
    }

    suffixes.previous[right] = Neighbor { at: left, shared }
  }

  take suffixes.next
}

// Returns how many threads two suffixes share, given that they share `known`. Inside the furthest
// match, the same comparison has already been made one shift earlier.
fn Suffixes.shared_length(
  edit self,
  threads: [Size],
  left: Size,
  right: Size,
  known: Size,
) -> Size {
  var shared = known
  if right + known < @furthest.end {
    earlier = @next[left - @furthest.shift]
    shared = if earlier.at == right - @furthest.shift {
      earlier.shared
    } else {
      @previous[right - @furthest.shift].shared
    }

    if right + shared < @furthest.end { return shared }
    shared = @furthest.end - right
  }

  shared += threads[left + shared..].common_prefix(threads[right + shared..]).size
  @furthest = Match { end: right + shared, shift: right - left }
  shared
}
