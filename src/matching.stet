// Compares stretches of a sequence, 64 threads at a time. In a mask, bit k is for the kth thread
// from the given position, and is clear if any thread that it's about is outside the sequence.
import ./threads { Threads }

pub const window = 64

// Returns a mask of where the byte at `a`, plus `step`, is the one at `b`.
pub inline fn steps(plane: [u8], a: Int, b: Int, step: u8) -> u64 {
  require a <= b

  if a < 0 or b > plane.size - window { return steps_near_edge(plane, a, b, step) }

  var mask = u64(0)
  for k in 0..window {
    mask |= if plane[a + k] +% step == plane[b + k] { u64(1) << k } else { 0 }
  }

  mask
}

fn steps_near_edge(plane: [u8], a: Int, b: Int, step: u8) -> u64 {
  var mask = u64(0)
  for k in max(0, -a)..min(window, plane.size - b) {
    mask |= u64(Int(plane[a + k] +% step == plane[b + k])) << k
  }

  mask
}

// Returns a mask of where the threads at `a` and `b` are the same.
pub inline fn matches(threads: Threads, a: Int, b: Int) -> u64 {
  var mask = u64.max_value()
  for plane in threads.planes { mask &= steps(plane, a, b, 0) }
  mask
}

// Returns a mask of where this byte is.
pub inline fn places_of(byte: u8, bytes: [u8]) -> u64 {
  require bytes.size >= window

  var mask = u64(0)
  for k in 0..window {
    mask |= if bytes[k] == byte { u64(1) << k } else { 0 }
  }

  mask
}

// Returns how many threads match from `a` and `b` on.
pub inline fn match_after(threads: Threads, a: Size, b: Size) -> Size {
  count_matches(threads.size(), done => (~matches(threads, a + done, b + done)).trailing_zeros())
}

// Returns how many threads match before `a` and `b`, or at least `enough` if that many do.
pub inline fn match_before(threads: Threads, a: Size, b: Size, enough: Size) -> Size {
  count_matches(enough, done => {
    (~matches(threads, a - done - window, b - done - window)).leading_zeros()
  })
}

// Returns how many threads from `end` on are those before `start`, backward.
pub inline fn mirror_length(threads: Threads, start: Size, end: Size) -> Size {
  count_matches(start, done => {
    var length = window
    for plane in threads.planes {
      length = min(length, mirrored_bytes(plane[..start - done], plane[end + done..]))
    }

    length
  })
}

inline fn mirrored_bytes(before: [u8], after: [u8]) -> Int {
  most = min(before.size, after.size)
  if most < window {
    var length = 0
    while length < most and before[before.size - 1 - length] == after[length] { length += 1 }
    return length
  }

  var last = [u8(0); window], turned = [u8(0); window], differences = u64(0)
  for k in 0..window { last[k] = before[before.size - window + k] }
  for k in 0..window { turned[k] = last[window - 1 - k] }
  for k in 0..window {
    differences |= if turned[k] != after[k] { u64(1) << k } else { 0 }
  }

  differences.trailing_zeros()
}

// Adds up how many threads match in each window, until one falls short or there are enough.
pub inline fn count_matches(enough: Size, in_window: fn(Size) -> Int) -> Size {
  var done: Size = 0
  loop {
    count = in_window(done)
    done += count
    if count < window or done >= enough { return done }
  }
}

// Calls `visit` with the position of each set bit, from the lowest.
pub inline fn each_bit<E>(mask: u64, visit: fn(Size) fails E) {
  var rest = mask
  while rest != 0 {
    visit(rest.trailing_zeros())
    rest &= rest - 1
  }
}
