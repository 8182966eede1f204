// A sequence of threads, each of which is its group's number.
//
// The numbers are split into *planes*: one with the lowest byte of each, one with the next byte,
// and so on, as far as the highest number needs. So up to 256 groups take a byte for each thread,
// and stretches of any sequence can be compared and copied as bytes.

pub type Threads { pub readonly planes: List<List<u8>> } where 1 <= planes.size <= 8
  claim every plane in @planes { plane.size == @planes[0].size }

// Returns the number of planes that this thread needs.
pub fn planes_for(thread: Size) -> Int {
  claim 1 <= result <= 8 and thread < 1 << (8 * result)

  max(1, (u64(thread).bit_width() + 7) / 8)
}

// Returns the byte of a thread that goes in this plane.
pub inline fn byte_of(thread: Size, plane: Int) -> u8 {
  claim result == byte_in(thread, plane)

  u8.wrap(thread >> (8 * plane))
}

pub spec fn byte_in(thread: Int, plane: Int) -> u8 {
  if 0 <= thread < 1 << 64 and 0 <= plane < 8 { u8.wrap(u64(thread) >> (8 * plane)) } else { 0 }
}

pub spec fn Threads.items(self) -> [Int] { range_list(0, @size()).map(i => @at(i)) }

// The number that the planes stand for at this position.
pub spec fn Threads.at(self, i: Int) -> Int {
  claim result >= 0

  Int(word_at(@planes, i, 8))
}

pub spec fn Threads.is_below(self, limit: Int) -> Bool {
  every i in 0..@size() { @at(i) < limit }
}

pub spec fn Threads.has(self, thread: Int) -> Bool {
  any i in 0..@size() { @at(i) == thread }
}

// A thread's bytes in the lowest `count` planes.
spec fn word_at(planes: [List<u8>], i: Int, count: Int) -> u64 {
  require count <= 8

  if count <= 0 { return 0 }
  word_at(planes, i, count - 1) | (u64(byte_at(planes, count - 1, i)) <<% (8 * (count - 1)))
}

// A plane that isn't there counts as zeros.
pub spec fn byte_at(planes: [List<u8>], plane: Int, i: Int) -> u8 {
  if 0 <= plane < planes.size and 0 <= i < planes[plane].size { planes[plane][i] } else { 0 }
}

pub fn Threads.new() -> Threads { Threads { planes: [[]] } }

pub fn Threads.of(threads: [Size]) -> Threads {
  claim result.size() == threads.size and every i, thread in threads { result.at(i) == thread }

  var made = Threads.new()
  made.extend(threads)
  made
}

pub fn Threads.of_bytes(take bytes: List<u8>) -> Threads {
  claim result.size() == old bytes.size
  claim every i, byte in old bytes { result.at(i) == byte }

  Threads { planes: [bytes] }
}

pub fn Threads.of_planes(take planes: List<List<u8>>) -> Threads {
  require planes.all(plane => plane.size == planes[0].size)

  Threads { planes }
}

pub inline fn Threads.size(self) -> Size { @planes[0].size }

pub inline fn Threads.get(self, i: Size) -> Size {
  claim i < @size() and result == @at(i)

  var thread = Int(@planes[0][i])
  for plane in 1..@planes.size {
    invariant thread == word_at(@planes, i, plane)

    thread |= Int(@planes[plane][i]) << (8 * plane)
  }

  thread
}

pub fn Threads.list(self) -> List<Size> {
  claim result.size == @size() and every i, thread in result { thread == @at(i) }

  List.filled_by(@size(), i => @get(i))
}

pub fn Threads.part(self, start: Size, end: Size) -> Threads {
  var count = @planes.size
  while count > 1 and @planes[count - 1][start..end].all(byte => byte == 0) { count -= 1 }
  Threads { planes: List.filled_by(count, plane => @planes[plane][start..end].list()) }
}

pub fn Threads.push(edit self, thread: Size) {
  claim @size() == old @size() + 1 and @at(old @size()) == thread
  claim every i in 0..old @size() { @at(i) == (old self).at(i) }

  @widen(planes_for(thread))
  for plane in 0..@planes.size { @planes[plane].push(byte_of(thread, plane)) }

  proof bytes_make_thread(@planes, old @size(), thread)
}

pub fn Threads.extend(edit self, threads: [Size]) {
  claim @size() == old @size() + threads.size
  claim every i in 0..old @size() { @at(i) == (old self).at(i) } by {
    same_bytes(@planes, i, old @planes, i, 8)
  }

  claim every i in old @size()..@size() { @at(i) == threads[i - old @size()] } by {
    bytes_make_thread(@planes, i, threads[i - old @size()])
  }

  @widen(planes_for(threads.max() else 0))
  spec wide = @planes
  for plane in 0..@planes.size {
    invariant every p, bytes in @planes {
      bytes == if p < plane { wide[p] + threads.map(thread => byte_of(thread, p)) } else { wide[p] }
    }

    add_plane(edit @planes[plane], threads, plane)
  }
}

pub fn Threads.reserve(edit self, more: Size) {
  claim self == old self

  for edit plane in @planes { plane.reserve_exact(more) }
}

pub fn Threads.append(edit self, more: Threads) {
  claim @size() == old @size() + more.size()
  claim every i in 0..old @size() { @at(i) == (old self).at(i) }

  claim every i in old @size()..@size() { @at(i) == more.at(i - old @size()) } by {
    same_bytes(@planes, i, more.planes, i - old @size(), 8)
  }

  @widen(more.planes.size)
  size = @size() + more.size()
  for i, plane in more.planes { @planes[i].extend(plane) }

  for edit plane in @planes { plane.grow_to(size, 0) }
}

// Adds each thread's byte of this plane.
simd fn add_plane(edit bytes: List<u8>, threads: [Size], plane: Int) {
  require 0 <= plane < 8

  claim bytes == old bytes + threads.map(thread => byte_of(thread, plane))

  for thread in threads { bytes.push(byte_of(thread, plane)) }
}

inline fn Threads.widen(edit self, plane_count: Int) {
  claim @planes.size >= plane_count and @size() == old @size()
  claim every plane in 0..8 {
    every i in 0..@size() { byte_at(@planes, plane, i) == byte_at(old @planes, plane, i) }
  }

  while @planes.size < plane_count { @planes.push(List.filled(@size(), u8(0))) }
}

// Threads with the same bytes are the same.
proof fn same_bytes(a: [List<u8>], i: Int, b: [List<u8>], j: Int, count: Int) {
  require count <= 8, every plane in 0..count { byte_at(a, plane, i) == byte_at(b, plane, j) }

  claim word_at(a, i, count) == word_at(b, j, count)
}

// Splitting a thread into planes loses nothing.
proof fn bytes_make_thread(planes: [List<u8>], i: Int, thread: Int) {
  require 1 <= planes.size <= 8, 0 <= thread < 1 << (8 * planes.size)
  require every plane in 0..planes.size { byte_at(planes, plane, i) == byte_in(thread, plane) }

  claim word_at(planes, i, 8) == thread
}

pub proof fn planes_make_threads(threads: Threads, items: [Int]) {
  require every item in items { 0 <= item < 1 << (8 * threads.planes.size) }
  require every plane, bytes in threads.planes { bytes == items.map(item => byte_in(item, plane)) }

  claim threads.items() == items

  prove every i, item in items { threads.at(i) == item }
}

pub proof fn items_have_planes(threads: Threads, plane: Int) {
  claim every i in 0..threads.size() {
    byte_in(threads.at(i), plane) == byte_at(threads.planes, plane, i)
  }
}

pub proof fn Threads.small_ones_are_bytes(self) {
  claim every i in 0..@size() {
    if @at(i) < 256 { @at(i) == @planes[0][i] }
  }
}
