// Chooses among a sequence's candidates, so that none overlap.
//
// It takes the longest candidate first, since a shorter one inside it turns up again when its body
// is packed. That finds the structure of a regular design, but not always the smallest code.
import ./candidates { Candidate }
import ./scan
import ./sequence_code { ThreadBits }
import ./threads { Threads }

// The plain search is quicker for a shorter sequence.
const min_scanned_length = 128

// Returns the chosen candidates, from left to right.
pub fn choose(threads: Threads, width: ThreadBits) -> List<Candidate> {
  length = threads.size()
  if length < min_scanned_length { return choose_plainly(threads, width) }
  found = scan.find(threads, width) catch _ { return choose_plainly(threads, width) }
  chooser = choose_by_class(found, length, width)
  if not chooser.has_tie { return chooser.finish() }

  // Which of two equal candidates leaves the queue first depends on all that has been in it. So
  // that a design is always packed the same way, this goes through the plain search's very steps.
  choose_among(scan.in_plain_order(threads, found), length, width)
}

fn choose_plainly(threads: Threads, width: ThreadBits) -> List<Candidate> {
  choose_among(candidates.find(threads.list(), width), threads.size(), width)
}

fn choose_among(take found: List<Candidate>, length: Size, width: ThreadBits) -> List<Candidate> {
  var chooser = Chooser.new(Heap.of(found, is_better), length, width)
  chooser.choose_down_to(0)
  chooser.finish()
}

// Queues the candidates one class of lengths at a time. Most are inside a longer one that has been
// chosen by then, and needn't be queued at all.
fn choose_by_class(found: [List<Candidate>], length: Size, width: ThreadBits) -> Chooser {
  var classes = List.filled(class_of(length) + 1, List<read Candidate>())
  for list in found {
    for candidate in list { classes[class_of(candidate.length())].push(candidate) }
  }

  var chooser = Chooser.new(Heap<Candidate>(), length, width)
  for class, members in reverse classes {
    for candidate in members {
      if chooser.first_free(candidate) < candidate.end { chooser.queue.push(candidate, is_better) }
    }

    chooser.choose_down_to((1 << class) / 2)
  }

  chooser
}

fn class_of(length: Size) -> Int { u64(length).bit_width() }

type Chooser {
  length: Size,
  width: ThreadBits,
  queue: Heap<Candidate>,
  taken: List<u64>,  // a bit for each thread that's in a chosen candidate
  chosen: List<Candidate> = [],
  has_tie: Bool = false,  // whether one was chosen over an equal candidate of another shape
}

fn Chooser.new(take queue: Heap<Candidate>, length: Size, width: ThreadBits) -> Chooser {
  Chooser { length, width, queue, taken: List.filled(length / 64 + 1, u64(0)) }
}

fn Chooser.choose_down_to(edit self, min_length: Size) {
  while (@queue.peek()?.length() else -1) >= min_length {
    best = @queue.pop(is_better) else panic("it was just seen")
    if @chosen.last() is some(last) and not is_better(last, best) and last.shape != best.shape {
      @has_tie = true
    }

    // What's been chosen is at least as long as this, so it can only overlap this at an end.
    start = @first_free(best)
    if start >= best.end { continue }

    end = @free_end(best)
    if start == best.start and end == best.end {
      @choose(best)
    } else if best.within(start, end) is some(rest) and rest.is_worthwhile(@length, @width) {
      @queue.push(rest, is_better)
    }
  }
}

// Returns a candidate's first thread that isn't taken, or a position past its last if all are.
inline fn Chooser.first_free(self, candidate: Candidate) -> Size {
  var word = candidate.start / 64
  var free = ~@taken[word] & bits_from(candidate.start)
  while free == 0 and 64 * (word + 1) < candidate.end {
    word += 1
    free = ~@taken[word]
  }

  64 * word + free.trailing_zeros()
}

// Returns the position after a candidate's last thread that isn't taken. It has to have one.
fn Chooser.free_end(self, candidate: Candidate) -> Size {
  var word = candidate.end / 64
  var free = ~@taken[word] & ~bits_from(candidate.end)
  while free == 0 {
    word -= 1
    free = ~@taken[word]
  }

  64 * word + free.bit_width()
}

fn Chooser.choose(edit self, candidate: Candidate) {
  Candidate { start, end, .. } = candidate
  if start / 64 == end / 64 {
    @taken[start / 64] |= bits_from(start) & ~bits_from(end)
  } else {
    @taken[start / 64] |= bits_from(start)
    @taken[start / 64 + 1..end / 64].fill(u64.max_value())
    @taken[end / 64] |= ~bits_from(end)
  }

  @chosen.push(candidate)
}

fn Chooser.finish(take self) -> List<Candidate> {
  var chosen = take @chosen
  chosen.sort_by_int(candidate => candidate.start)
  chosen
}

// Returns the bits of a position's word for it and the later ones.
inline fn bits_from(position: Size) -> u64 { u64.max_value() <<% (position % 64) }

inline fn is_better(a: Candidate, b: Candidate) -> Bool {
  (-a.length(), a.body_length(), a.start) < (-b.length(), b.body_length(), b.start)
}
