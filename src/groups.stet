// Sorts threads into groups of identical ones, by a hash table of their rows of bits.
import ./matrix { Matrix }

const no_group = -1
const first_bucket_count = 16

// The groups in a bucket form a chain, from the newest to the oldest.
type Link { hash: u64, older: Int }

// Groups are numbered from 0, in the order in which their first threads came.
pub type Groups {
  pub readonly distinct: Matrix,  // a row for each group
  links: List<Link>,              // a link for each group
  newest: List<Int>,              // a group for each bucket, of which there are a power of two
}

pub fn Groups.new(width: Size) -> Groups {
  Groups {
    distinct: Matrix.new(width),
    links: [],
    newest: List.filled(first_bucket_count, no_group),
  }
}

// Returns the group of a thread, which is a new one if no earlier thread had this row.
pub fn Groups.add(edit self, row: [u64]) -> Size { @add_hashed(row, hash_of(row)) }

pub fn Groups.into_distinct(take self) -> Matrix { take @distinct }

fn Groups.add_hashed(edit self, row: [u64], hash: u64) -> Size {
  if @find(row, hash) is some(group) { return group }

  group = @links.size
  @distinct.push(row)
  @links.push(Link { hash, older: no_group })
  if @links.size <= @newest.size / 2 { @link(group) } else { @double_buckets() }
  group
}

fn Groups.find(self, row: [u64], hash: u64) -> Size? {
  var group = @newest[@bucket(hash)]
  while group != no_group {
    // Different rows can have one hash, so only the rows themselves can show a match.
    if @links[group].hash == hash and @distinct.row(group) == row { return group }
    group = @links[group].older
  }

  none
}

fn Groups.bucket(self, hash: u64) -> Size { Size(hash & u64(@newest.size - 1)) }

fn Groups.link(edit self, group: Size) {
  bucket = @bucket(@links[group].hash)
  @links[group].older = replace(edit @newest[bucket], group)
}

fn Groups.double_buckets(edit self) {
  @newest = List.filled(2 * @newest.size, no_group)
  for group in 0..@links.size { @link(group) }
}

// Keeps four hashes side by side, so that the multiplications don't wait for each other.
fn hash_of(row: [u64]) -> u64 {
  var lanes: [u64; 4] = [1, 2, 3, 4], at: Size = 0
  while at + 4 <= row.size {
    for k in 0..4 { lanes[k] = mix(lanes[k] ^ row[at + k]) }
    at += 4
  }

  var hash = u64(0)
  if at > 0 {
    for lane in lanes { hash = mix(hash ^ lane) }
  }

  for word in row[at..] { hash = mix(hash ^ word) }
  mix(hash)
}

// Folds the two halves of a wide product together, so that high bits reach the low ones too.
fn mix(word: u64) -> u64 {
  multiplier: u64 = 0x9e37_79b9_7f4a_7c15  // 2^64 divided by the golden ratio
  (word *% multiplier) ^ word.mul_high(multiplier)
}
