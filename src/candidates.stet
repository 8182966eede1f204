// The stretches of a sequence that could each be written as one part.
import ./repeats
import ./reversals
import ./sequence_code { ThreadBits }

// About what it costs to cut a listed part in two.
const cut_bits = 8

pub type Shape = straight | repeat(period: Size) | reversal

pub data Candidate { start: Size, end: Size, shape: Shape } where start <= end

pub fn Candidate.length(self) -> Size { @end - @start }

// Returns how many of its first threads have to be stored.
pub fn Candidate.body_length(self) -> Size {
  match @shape {
    :straight => 0
    :repeat(period) => period
    :reversal => (@length() + 1) / 2
  }
}

// Returns what's left of it between two positions. A reversal has to lose as much on both sides.
pub fn Candidate.within(self, start: Size, end: Size) -> Candidate? {
  require @start <= start, end <= @end

  middle = @start + @end
  (from, to) = if @shape is :reversal {
    (max(start, middle - end), min(end, middle - start))
  } else {
    (start, end)
  }

  if from < to { Candidate { start: from, end: to, shape: @shape } } else { none }
}

// Whether it's smaller as a part than as listed threads, in a sequence of this length.
pub fn Candidate.is_worthwhile(self, sequence_length: Size, width: ThreadBits) -> Bool {
  // A body that shrinks this fast keeps the nesting shallow, and the packer's time near linear.
  if @length() < 2 or 5 * @body_length() > 4 * @length() { return false }

  own_bits = match @shape {
    :straight => sequence_code.straight_bits(width)
    :repeat(period) => sequence_code.repeat_bits(period, @length(), width)
    :reversal => sequence_code.reversal_bits(@body_length(), width)
  }

  cuts = Int(@start > 0) + Int(@end < sequence_length)
  own_bits + cuts * cut_bits < sequence_code.listed_bits(@length(), width)
}

// Returns the worthwhile candidates, which may overlap.
pub fn find(threads: [Size], width: ThreadBits) -> List<Candidate> {
  period = repeats.shortest_period(threads)
  whole = Candidate { start: 0, end: threads.size, shape: :repeat(period) }

  // Most designs are one repeat from edge to edge, and no other candidate can beat that.
  if 2 * period <= threads.size and whole.is_worthwhile(threads.size, width) { return [whole] }

  // The whole is the only repeat that may have fewer than two full copies.
  var found: List<Candidate> = [whole]
  for run in repeats.find_runs(threads) {
    found.push(Candidate { start: run.start, end: run.end, shape: :repeat(run.period) })
  }

  found.retain(candidate => candidate.is_worthwhile(threads.size, width))

  // A plain weave has a reversal around every thread, and its repeat beats them all.
  reach = furthest_ends(found, threads.size)
  reversals.each_reversal(threads, (start, end) => {
    candidate = Candidate { start, end, shape: :reversal }
    if candidate.is_worthwhile(threads.size, width) and end > reach[start] { found.push(candidate) }
  })

  each_straight(threads, (start, end) => {
    candidate = Candidate { start, end, shape: :straight }
    if candidate.is_worthwhile(threads.size, width) { found.push(candidate) }
  })

  found
}

// Returns, for each position, the furthest end of the repeats that start there or earlier and have
// at least two full copies.
fn furthest_ends(found: [Candidate], sequence_length: Size) -> List<Size> {
  var ends = List.filled(sequence_length, Size(0))
  for repeat in found {
    if 2 * repeat.body_length() <= repeat.length() {
      ends[repeat.start] = max(ends[repeat.start], repeat.end)
    }
  }

  for i in 1..ends.size { ends[i] = max(ends[i], ends[i - 1]) }
  ends
}

// Calls `visit` with each longest stretch that keeps going up by one, or down by one.
fn each_straight(threads: [Size], visit: fn(Size, Size)) {
  var start: Size = 0
  while start + 1 < threads.size {
    step = threads[start + 1] - threads[start]
    var last: Size = start + 1
    while last + 1 < threads.size and threads[last + 1] - threads[last] == step { last += 1 }
    if step.abs() == 1 { visit(start, last + 1) }
    start = last
  }
}
