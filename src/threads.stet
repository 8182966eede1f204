// A sequence of threads, each of which is its group's number.
//
// The numbers are split into *planes*: one with the lowest byte of each, one with the next byte,
// and so on, as far as the highest number needs. So up to 256 groups take a byte for each thread,
// and stretches of any sequence can be compared and copied as bytes.

pub type Threads { pub readonly planes: List<List<u8>> } where 1 <= planes.size <= 8
  claim every plane in @planes { plane.size == @planes[0].size }

// Returns the number of planes that this thread needs.
pub fn planes_for(thread: Size) -> Int { max(1, (u64(thread).bit_width() + 7) / 8) }

// Returns the byte of a thread that goes in this plane.
pub inline fn byte_of(thread: Size, plane: Int) -> u8 { u8.wrap(thread >> (8 * plane)) }

pub fn Threads.new() -> Threads { Threads { planes: [[]] } }

pub fn Threads.of(threads: [Size]) -> Threads {
  var result = Threads.new()
  result.extend(threads)
  result
}

pub fn Threads.of_planes(take planes: List<List<u8>>) -> Threads {
  require planes.all(plane => plane.size == planes[0].size)

  Threads { planes }
}

pub inline fn Threads.size(self) -> Size { @planes[0].size }

pub inline fn Threads.get(self, i: Size) -> Size {
  var thread = Int(@planes[0][i])
  for plane in 1..@planes.size { thread |= Int(@planes[plane][i]) << (8 * plane) }
  thread
}

pub fn Threads.list(self) -> List<Size> { List.filled_by(@size(), i => @get(i)) }

pub fn Threads.part(self, start: Size, end: Size) -> Threads {
  var count = @planes.size
  while count > 1 and @planes[count - 1][start..end].all(byte => byte == 0) { count -= 1 }
  Threads { planes: List.filled_by(count, plane => @planes[plane][start..end].list()) }
}

pub fn Threads.push(edit self, thread: Size) {
  tested claim @size() == old @size() + 1 and @get(old @size()) == thread
  tested claim every i in 0..old @size() { @get(i) == (old self).get(i) }

  @widen(planes_for(thread))
  for plane in 0..@planes.size { @planes[plane].push(byte_of(thread, plane)) }
}

pub fn Threads.extend(edit self, threads: [Size]) {
  @widen(planes_for(threads.max() else 0))
  for plane in 0..@planes.size { add_plane(edit @planes[plane], threads, plane) }
}

pub fn Threads.reserve(edit self, more: Size) {
  for edit plane in @planes { plane.reserve_exact(more) }
}

pub fn Threads.append(edit self, more: Threads) {
  @widen(more.planes.size)
  size = @size() + more.size()
  for i, plane in more.planes { @planes[i].extend(plane) }
  for edit plane in @planes { plane.grow_to(size, 0) }
}

// Adds each thread's byte of this plane.
simd fn add_plane(edit bytes: List<u8>, threads: [Size], plane: Int) {
  require 0 <= plane < 8

  for thread in threads { bytes.push(byte_of(thread, plane)) }
}

inline fn Threads.widen(edit self, plane_count: Int) {
  while @planes.size < plane_count { @planes.push(List.filled(@size(), u8(0))) }
}
