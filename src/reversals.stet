// Finds the stretches of a sequence that read the same in both directions.

// Calls `visit` with the start and end of the longest such stretch around each thread, and around
// each gap between two threads, where it may be empty. This is Manacher's linear algorithm.
pub fn each_reversal(threads: [Size], visit: fn(Size, Size)) {
  // A stretch's middle is named by start + end, which is odd on a thread and even in a gap.
  var lengths = List.filled(2 * threads.size, 0)
  var furthest_middle = 0, furthest_end = 0
  for middle in 1..2 * threads.size {
    // Inside the stretch that reaches furthest, this one is the image of an earlier one.
    room = 2 * furthest_end - middle
    known = if room > 0 { min(lengths[2 * furthest_middle - middle], room) } else { middle % 2 }

    var start = (middle - known) / 2, end = (middle + known) / 2
    while start > 0 and end < threads.size and threads[start - 1] == threads[end] {
      start -= 1
      end += 1
    }

    lengths[middle] = end - start
    if end > furthest_end { (furthest_middle, furthest_end) = (middle, end) }
    visit(start, end)
  }
}
