// Chooses among a sequence's candidates, so that none overlap.
//
// It takes the longest candidate first, since a shorter one inside it turns up again when its body
// is packed. That finds the structure of a regular design, but not always the smallest code.
import ./candidates { Candidate }
import ./scan
import ./sequence_code { ThreadBits }
import ./threads { Threads }

// The plain search is quicker for a shorter sequence.
const min_scanned_length = 128

// Returns the chosen candidates, from left to right.
pub fn choose(threads: Threads, width: ThreadBits) -> List<Candidate> {
  length = threads.size()
  if length < min_scanned_length { return choose_plainly(threads, width) }
  found = scan.find(threads, width) catch _ { return choose_plainly(threads, width) }
  chooser = choose_by_class(found, length, width)
  tie_length = chooser.shortest_tie else return chooser.finish()

  // Which of two equal candidates leaves the queue first depends on all that has been in it. So
  // that a design is always packed the same way, this takes the plain search's very steps, as far
  // as the last tie.
  var replay = Chooser.new(scan.in_plain_order(threads, found), length, width)
  replay.choose_down_to(tie_length)
  rest = replace(edit replay.queue, Heap<Candidate>())
  for candidate in rest.unordered() { replay.offer(candidate) }
  replay.finish()
}

fn choose_plainly(threads: Threads, width: ThreadBits) -> List<Candidate> {
  Chooser.new(candidates.find(threads.list(), width), threads.size(), width).finish()
}

// Queues the candidates one class of lengths at a time. Most are inside a longer one that has been
// chosen by then, and needn't be queued at all.
fn choose_by_class(found: [List<Candidate>], length: Size, width: ThreadBits) -> Chooser {
  var classes = List.filled(class_of(length) + 1, List<read Candidate>())
  for list in found {
    for candidate in list { classes[class_of(candidate.length())].push(candidate) }
  }

  var chooser = Chooser.new([], length, width)
  for class, members in reverse classes {
    for candidate in members { chooser.offer(candidate) }
    chooser.choose_down_to((1 << class) / 2)
  }

  chooser
}

fn class_of(length: Size) -> Int { u64(length).bit_width() }

// The words from `first` to `last`.
type Span { first: Size, last: Size }

type Chooser {
  length: Size,
  width: ThreadBits,
  queue: Heap<Candidate>,
  taken: List<u64>,   // a bit for each thread that's in a chosen candidate
  spans: List<Span>,  // for each word, those that can be skipped with it if it's full
  chosen: List<Candidate> = [],
  shortest_tie: Size? = none,  // the least length at which one was chosen over another shape
}

fn Chooser.new(take found: List<Candidate>, length: Size, width: ThreadBits) -> Chooser {
  queue = Heap.of(found, is_better)
  taken = List.filled(length / 64 + 1, u64(0))
  spans = List.filled_by(taken.size, word => Span { first: word, last: word })
  Chooser { length, width, queue, taken, spans }
}

// Queues a candidate, unless all of it is taken.
inline fn Chooser.offer(edit self, candidate: Candidate) {
  if @first_free(candidate) < candidate.end { @queue.push(candidate, is_better) }
}

fn Chooser.choose_down_to(edit self, min_length: Size) {
  while (@queue.peek()?.length() else -1) >= min_length {
    best = @queue.pop(is_better) else panic("it was just seen")
    if @chosen.last() is some(last) and not is_better(last, best) and last.shape != best.shape {
      @shortest_tie = best.length()
    }

    // What's been chosen is at least as long as this, so it can only overlap this at an end.
    start = @first_free(best)
    if start >= best.end { continue }

    end = @free_end(best)
    if start == best.start and end == best.end {
      @choose(best)
    } else if best.within(start, end) is some(rest) and rest.is_worthwhile(@length, @width) {
      @queue.push(rest, is_better)
    }
  }
}

// Returns a candidate's first thread that isn't taken, or a position past its last if all are.
inline fn Chooser.first_free(self, candidate: Candidate) -> Size {
  var word = candidate.start / 64
  var free = ~@taken[word] & bits_from(candidate.start)
  while free == 0 and 64 * (word + 1) < candidate.end {
    word = @spans[word].last + 1
    free = ~@taken[word]
  }

  64 * word + free.trailing_zeros()
}

// Returns the position after a candidate's last thread that isn't taken. It has to have one.
fn Chooser.free_end(self, candidate: Candidate) -> Size {
  var word = candidate.end / 64
  var free = ~@taken[word] & ~bits_from(candidate.end)
  while free == 0 {
    word = @spans[word].first - 1
    free = ~@taken[word]
  }

  64 * word + free.bit_width()
}

fn Chooser.choose(edit self, candidate: Candidate) {
  Candidate { start, end, .. } = candidate
  if start / 64 == end / 64 {
    @taken[start / 64] |= bits_from(start) & ~bits_from(end)
  } else {
    @taken[start / 64] |= bits_from(start)
    @taken[start / 64 + 1..end / 64].fill(u64.max_value())
    @spans[start / 64 + 1..end / 64].fill(Span { first: start / 64 + 1, last: end / 64 - 1 })
    @taken[end / 64] |= ~bits_from(end)
  }

  @chosen.push(candidate)
}

fn Chooser.finish(take self) -> List<Candidate> {
  @choose_down_to(0)
  var chosen = take @chosen
  chosen.sort_by_int(candidate => candidate.start)
  chosen
}

// Returns the bits of a position's word for it and the later ones.
inline fn bits_from(position: Size) -> u64 { u64.max_value() <<% (position % 64) }

// The longer is better, then the one with the shorter body, and then the earlier. The queue's
// comparisons are hard to predict, so this has no branches.
inline fn is_better(a: Candidate, b: Candidate) -> Bool {
  (a_body, b_body) = (a.body_length(), b.body_length())
  wins_tie = (a_body < b_body) | ((a_body == b_body) & (a.start < b.start))
  (a.length() > b.length()) | ((a.length() == b.length()) & wins_tie)
}
