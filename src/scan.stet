// Finds the same candidates as `candidates.find`, on all cores and with vectors.
//
// It picks out the few places where a candidate could be, and measures each. In a sequence that's
// full of them, such as a long plain weave with a flaw, that could take quadratic time. So it has a
// budget, and gives up if that runs out.
import parallel
import cpu/simd512
import ./candidates { Candidate, Shape }
import ./matching {
  count_matches, each_bit, match_after, match_before, matches, places_of, steps, window,
}
import ./sequence_code { ThreadBits }
import ./threads { Threads }

// A streak is recognized by at most this many of its first matches.
const max_streak = 8

// A shorter sequence could be one candidate with fewer matches than that.
pub const min_length = 2 * max_streak + 1

// Shorter periods are tried at every position, and longer ones only at *probes*: short stretches of
// threads at even intervals.
const min_probed_period = 16

pub data Effort {
  section_size: Size where it > 0 = 1 << 15,  // the fewest threads that are worth a core
  budget_per_thread: Size = 192,              // how many threads may be compared for each
}

// Each place that's measured costs as much as comparing this many threads.
const place_cost = 256

const max_sections = 16

pub type TooCostly {}

// Returns lists of candidates, in no particular order.
pub fn find(
  threads: Threads,
  width: ThreadBits,
  effort: Effort = Effort {},
) -> List<List<Candidate>> fails TooCostly {
  require threads.size() >= min_length

  length = threads.size()
  var all = Section.new(threads, width, 0, length, effort)
  all.budget /= 8  // This has only one core, and needs to compare each thread just once.
  all.add_whole()
  if all.found.first() is some(whole) and 2 * whole.body_length() <= length { return [[whole]] }

  count = (length / effort.section_size).clamp(1, max_sections)
  bounds = List.filled_by(count + 1, i => Size(i * length / count))
  var runs = parallel
    .filled_by(count, i => {
      var section = Section.new(threads, width, bounds[i], bounds[i + 1], effort)
      section.add_short_runs()
      section.add_long_runs()
      take section.found
    })
    .flatten()

  keep_shortest_periods(edit runs)
  reach = reach_of(runs)
  var found = parallel.filled_by(count, i => {
    var section = Section.new(threads, width, bounds[i], bounds[i + 1], effort)
    section.add_reversals(reach)
    for step in [1, -1] { section.add_straights(step) }
    take section.found
  })

  found.push(take all.found)
  found.push(runs)
  found
}

// Looks for the candidates that are first noticed between two positions.
type Section {
  threads: read Threads,
  width: ThreadBits,
  start: Size,
  end: Size,
  budget: Int,
  found: List<Candidate> = [],
}

fn Section.new(
  threads: Threads,
  width: ThreadBits,
  start: Size,
  end: Size,
  effort: Effort,
) -> Section {
  Section { threads, width, start, end, budget: effort.budget_per_thread * (end - start) }
}

inline fn Section.spend(edit self, compared: Size) {
  @budget -= place_cost + compared
  if @budget < 0 { fail TooCostly {} }
}

inline fn Section.offer(edit self, start: Size, end: Size, shape: Shape) {
  candidate = Candidate { start, end, shape }
  if candidate.is_worthwhile(@threads.size(), @width) { @found.push(candidate) }
}

// Returns the fewest matches that a candidate needs to be worthwhile, up to `max_streak`.
// `length_for` gives the length of one that has so many.
fn Section.streak_for(self, shape: Shape, length_for: fn(Size) -> Size) -> Size {
  for streak in 1..max_streak {
    at_edge = Candidate { start: 0, end: length_for(streak), shape }
    if at_edge.is_worthwhile(at_edge.end + 1, @width) { return streak }
  }

  max_streak
}

// Adds the whole sequence as a repeat. That's only worthwhile if its first fifth comes again.
simd fn Section.add_whole(edit self) {
  (threads, length) = (@threads, @threads.size())
  for at in 1..=4 * length / 5 by window {
    each_bit(likely_copies(threads.planes[0], 0, length / 5, at), k => {
      if @found.is_empty() {
        period = at + k
        count = match_after(threads, 0, period)
        @spend(count)
        if period + count == length { @offer(0, length, :repeat(period)) }
      }
    })

    if not @found.is_empty() { return }
  }
}

simd fn Section.add_short_runs(edit self) {
  threads = @threads
  for period in 1..min_probed_period {
    streak = max(min(period, max_streak), @streak_for(:repeat(period), count => period + count))
    each_streak(
      @start,
      @end,
      streak,
      at => matches(threads, at, at + period),
      start => {
        count = match_after(threads, start, start + period)
        @spend(count)
        if count >= period { @offer(start, start + period + count, :repeat(period)) }
      },
    )
  }
}

// A run has a period's worth of threads that come again one period later. So for periods from
// `least` up, it's enough to look for copies of probes that lie less than `least` apart.
simd fn Section.add_long_runs(edit self) {
  simd512.enable()
  (threads, length) = (@threads, @threads.size())
  plane = threads.planes[0]
  var least = min_probed_period
  while 2 * least <= length {
    probe_size = least / 4
    spacing = least - probe_size
    most = least + least.round_up(window)

    // Most hits are in a run that's been measured. These are such periods of the first window.
    var known = u64(0), known_until = 0
    for probe in @start.round_up(spacing)..@end by spacing {
      if probe > known_until { (known, known_until) = (0, length) }
      for at in probe + least..min(probe + most, length - probe_size + 1) by window {
        is_first = at == probe + least
        hits = likely_copies(plane, probe, probe_size, at)
        each_bit(if is_first { hits & ~known } else { hits }, k => {
          matched_until = probe + @measure_run(probe, at + k - probe, spacing)
          if is_first and matched_until >= probe + spacing {
            (known, known_until) = (known | (u64(1) << k), min(known_until, matched_until))
          }
        })
      }
    }

    least = most
  }
}

// Adds the run of this period that goes through a probe, unless it does so through the last one.
// Returns how many threads it found to match from the probe on.
inline fn Section.measure_run(edit self, probe: Size, period: Size, spacing: Size) -> Size {
  before = match_before(@threads, probe, probe + period, spacing)
  after = if before < spacing { match_after(@threads, probe, probe + period) } else { 0 }
  @spend(before + after)
  if before < spacing and before + after >= period {
    @offer(probe - before, probe + period + after, :repeat(period))
  }

  after
}

// Returns a mask of where four bytes from across a probe come again.
inline fn likely_copies(plane: [u8], probe: Size, probe_size: Size, at: Size) -> u64 {
  last = probe_size - 1
  (second, third) = (last / 3, last - last / 3)
  (copied, copies) = (plane[probe..], plane[at..])
  if last + window > copies.size {
    var mask = u64(0)
    for k in 0..copies.size - last {
      mask |= u64(Int((copies[k] == copied[0]) & (copies[k + last] == copied[last]))) << k
    }

    return mask
  }

  places_of(copied[0], copies)
    & places_of(copied[second], copies[second..])
    & places_of(copied[third], copies[third..])
    & places_of(copied[last], copies[last..])
}

// A run is also found with multiples of its period. This sorts the runs by their starts too.
fn keep_shortest_periods(edit runs: List<Candidate>) {
  runs.sort_by_int(run => run.start)
  var kept: Size = 0
  for i in 0..runs.size {
    run = runs[i]
    var same = kept - 1
    while same >= 0 and runs[same].start == run.start and runs[same].end != run.end { same -= 1 }
    if same < 0 or runs[same].start != run.start {
      runs[kept] = run
      kept += 1
    } else if run.body_length() < runs[same].body_length() {
      runs[same] = run
    }
  }

  runs.truncate(kept)
}

// Returns the start and end of each run that ends after all the earlier ones.
fn reach_of(runs: [Candidate]) -> List<(Size, Size)> {
  var reach: List<(Size, Size)> = [(0, 0)]
  for run in runs {
    if run.end > reach[reach.size - 1].1 { reach.push((run.start, run.end)) }
  }

  reach
}

// Adds the reversals that aren't inside a run.
simd fn Section.add_reversals(edit self, reach: [(Size, Size)]) {
  threads = @threads
  plane = threads.planes[0]
  for shared in 0..=1 {
    arm = @streak_for(:reversal, count => 2 * count + shared)
    var run = 0  // the last in `reach` that starts no later than the reversal
    for at in @start..@end by window {
      var mask = low_bits(@end - at)
      for i in 0..arm { mask &= steps(plane, at - 1 - i, at + shared + i, 0) }
      each_bit(mask, k => {
        middle = at + k
        length = matching.mirror_length(threads, middle, middle + shared)
        @spend(length)
        (start, end) = (middle - length, middle + shared + length)
        while run + 1 < reach.size and reach[run + 1].0 <= start { run += 1 }
        while reach[run].0 > start { run -= 1 }
        if end > reach[run].1 { @offer(start, end, :reversal) }
      })
    }
  }
}

simd fn Section.add_straights(edit self, step: Int) {
  threads = @threads
  (plane, low_step) = (threads.planes[0], u8.wrap(step))
  streak = @streak_for(:straight, count => count + 1)
  each_streak(
    @start,
    @end,
    streak,
    at => steps(plane, at, at + 1, low_step),
    start => {
      end = start + 1 + count_matches(plane.size, done => {
        (~steps(plane, start + done, start + done + 1, low_step)).trailing_zeros()
      })

      // The lowest bytes may go on where the threads don't, as from 255 to 0.
      var from = start
      if threads.planes.size > 1 or Int(plane[end - 1]) - plane[start] != step * (end - 1 - start) {
        for i in start + 1..end {
          if threads.get(i) - threads.get(i - 1) == step { continue }
          @offer(from, i, :straight)
          from = i
        }
      }

      @offer(from, end, :straight)
    },
  )
}

// Calls `visit` with each position from `start` up to `end` at which a streak of set bits begins,
// if it's at least `streak` long. `mask_at` gives the bits from a position on.
inline fn each_streak<E>(
  start: Size,
  end: Size,
  streak: Size,
  mask_at: fn(Int) -> u64,
  visit: fn(Size) fails E,
) {
  require 1 <= streak <= max_streak

  (near, far) = (min(streak - 1, 1), (streak - 2).clamp(0, 2))
  stride = window - max_streak
  for at in start..end by stride {
    mask = mask_at(at - 1)
    var long = mask & (mask >> near)
    long &= long >> far
    long &= long >> (streak - 1 - near - far)
    if long != 0 {
      each_bit((long >> 1) & ~mask & low_bits(min(stride, end - at)), k => visit(at + k))
    }
  }
}

inline fn low_bits(count: Size) -> u64 {
  if count < 64 { (u64(1) << count) - 1 } else { u64.max_value() }
}

// Returns the candidates in the order in which `candidates.find` lists them.
pub fn in_plain_order(threads: Threads, found: [List<Candidate>]) -> List<Candidate> {
  listed = found.flatten()
  ranks = parallel.map(listed, candidate => rank_of(threads, candidate))
  var order = List.filled_by(listed.size, i => i)
  order.sort_by_int(i => ranks[i])
  order.map(i => listed[i])
}

// First comes the whole, then the runs for each way of ranking the threads, then the reversals and
// then the straights.
fn rank_of(threads: Threads, candidate: Candidate) -> Int {
  Candidate { start, end, shape } = candidate
  length = threads.size()
  match shape {
    :repeat(period) if 2 * period > end - start => -1
    :repeat(period) => {
      is_ascending = end == length or threads.get(end) < threads.get(end - period)
      Int(not is_ascending) * length + least_rotation(threads, start, period, is_ascending)
    }
    :reversal => 2 * length + start + end
    :straight => 4 * length + start
  }
}

// Returns where the copy of a run's period that sorts first begins, which is where `find_runs`
// notices the run.
fn least_rotation(threads: Threads, start: Size, period: Size, is_ascending: Bool) -> Size {
  var best = start, rival = start + 1
  while rival < start + period {
    var same = 0
    while threads.get(best + same) == threads.get(rival + same) { same += 1 }
    if (threads.get(best + same) < threads.get(rival + same)) == is_ascending {
      rival += same + 1
    } else {
      best = max(best + same + 1, rival)
      rival = best + 1
    }
  }

  best
}
