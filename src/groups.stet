// Sorts threads into groups of identical ones, by a hash table of their rows of bits.
import ./matrix { Matrix }

const no_group = -1
const first_bucket_count = 16

// The groups in a bucket form a chain, from the newest to the oldest.
type Link { hash: u64, older: Int }

// Groups are numbered from 0, in the order in which their first threads came.
pub type Groups {
  pub readonly distinct: Matrix,  // a row for each group
  links: List<Link>,              // a link for each group
  newest: List<Int>,              // a group for each bucket, of which there are a power of two
}
  // No two groups are identical.
  claim every a in 0..@distinct.height() {
    every b in 0..a { @distinct.row(a) != @distinct.row(b) }
  }

  claim @links.size == @distinct.height() and @newest.size > 0
  claim every group, link in @links { link.hash == hash_of(@distinct.row(group)) }
  claim is_chained(@links, @newest, @links.size)

pub fn Groups.new(width: Size) -> Groups {
  Groups {
    distinct: Matrix.new(width),
    links: [],
    newest: List.filled(first_bucket_count, no_group),
  }
}

// Returns the group of a thread, which is a new one if no earlier thread had this row.
pub inline fn Groups.add(edit self, row: [u8]) -> Size { @add_hashed(row, hash_of(row)) }

pub fn Groups.add_hashed(edit self, row: [u8], hash: u64) -> Size {
  proved require hash == hash_of(row)

  // The thread's group has exactly its row, and no earlier group changes.
  claim result < @distinct.height() and @distinct.row(result) == row
  claim every group in 0..old @distinct.height() {
    @distinct.row(group) == (old @distinct).row(group)
  }

  // No group is made but the thread's own.
  claim @distinct.height() == max(old @distinct.height(), result + 1) <= old @distinct.height() + 1

  if @find(row, hash) is some(group) { return group }

  group = @links.size
  @distinct.push(row)
  enter(edit @links, edit @newest, hash)
  group
}

// Adds another set's rows, and returns the group here for each of its groups.
pub fn Groups.merge(edit self, take other: Groups) -> List<Size> {
  require other.distinct.width == @distinct.width

  claim result.size == old other.distinct.height()
  claim every i, group in result {
    group < @distinct.height() and @distinct.row(group) == (old other).distinct.row(i)
  }

  // No group is made but those, and no earlier one changes.
  claim old @distinct.height() <= @distinct.height() <= old @distinct.height() + result.size
  claim every group in old @distinct.height()..@distinct.height() { result.has(group) }
  claim every group in 0..old @distinct.height() {
    @distinct.row(group) == (old @distinct).row(group)
  }

  var groups = List<Size>(), fresh = List<Size>()
  for i, link in other.links {
    // The fresh rows get the next numbers, in order.
    invariant every k, j in fresh {
      j < i and groups[j] == @links.size + k and every l in 0..k { fresh[l] < j }
    }

    invariant every j in fresh {
      every group in 0..@links.size { @distinct.row(group) != other.distinct.row(j) }
    }

    invariant every j, group in groups {
      if group < @links.size {
        @distinct.row(group) == other.distinct.row(j)
      } else {
        group - @links.size < fresh.size and fresh[group - @links.size] == j
      }
    }

    found = @find(other.distinct.row(i), link.hash)
    groups.push(found else @links.size + fresh.size)
    if found is none { fresh.push(i) }
  }

  @distinct.append(take other.distinct, fresh)
  for k, i in fresh {
    invariant @links.size == old @links.size + k and is_chained(@links, @newest, @links.size)
    invariant every group, link in @links { link.hash == hash_of(@distinct.row(group)) }

    enter(edit @links, edit @newest, other.links[i].hash)
  }

  groups
}

pub fn Groups.reserve(edit self, rows: Size) { @distinct.reserve(rows) }
pub fn Groups.shrink(edit self) { @distinct.shrink() }

pub fn Groups.into_distinct(take self) -> Matrix { take @distinct }

pub inline fn Groups.find(self, row: [u8], hash: u64) -> Size? {
  claim if result is some(group) {
    group < @links.size and @distinct.row(group) == row
  } else {
    every other, link in @links { link.hash != hash or @distinct.row(other) != row }
  }

  var group = @newest[bucket_of(hash, @newest.size)]
  while group != no_group {
    invariant group == no_group
      or bucket_of(@links[group].hash, @newest.size) == bucket_of(hash, @newest.size)
    invariant every later in group + 1..@links.size {
      @links[later].hash != hash or @distinct.row(later) != row
    }

    // Different rows can have one hash, so only the rows themselves can show a match.
    if @links[group].hash == hash and @distinct.row(group) == row { return group }
    group = @links[group].older
  }

  none
}

fn bucket_of(hash: u64, bucket_count: Size) -> Size {
  require bucket_count > 0

  claim result < bucket_count

  Size(hash & u64(bucket_count - 1))
}

// Enters the next group in the table.
fn enter(edit links: List<Link>, edit newest: List<Int>, hash: u64) {
  proved require is_chained(links, newest, links.size)

  claim is_chained(links, newest, links.size)
  claim links.size == old links.size + 1 and links[old links.size].hash == hash
  claim every i in 0..old links.size { links[i].hash == (old links)[i].hash }

  group = links.size
  links.push(Link { hash, older: no_group })
  if links.size <= newest.size / 2 {
    chain(edit links, edit newest, group)
  } else {
    newest = rechain(edit links, 2 * newest.size)
  }
}

// Puts the next group at the front of its bucket's chain.
fn chain(edit links: [Link], edit newest: [Int], group: Size) {
  proved require group < links.size and is_chained(links, newest, group)

  claim is_chained(links, newest, group + 1)
  claim every i, link in links { link.hash == (old links)[i].hash }

  bucket = bucket_of(links[group].hash, newest.size)
  links[group].older = replace(edit newest[bucket], group)
}

// Chains all the groups again in this many buckets, and returns the newest group of each.
fn rechain(edit links: [Link], bucket_count: Size) -> List<Int> {
  require bucket_count > 0

  claim is_chained(links, result, links.size)
  claim every i, link in links { link.hash == (old links)[i].hash }

  var newest = List.filled(bucket_count, no_group)
  for group in 0..links.size { chain(edit links, edit newest, group) }

  newest
}

// Whether each bucket's chain passes through all of its groups, among the first `count`.
spec fn is_chained(links: [Link], newest: [Int], count: Int) -> Bool {
  newest.size > 0
    and 0 <= count <= links.size
    and (every bucket, group in newest { is_last_in(bucket, group, count, links, newest.size) })
    and every group in 0..count {
      is_last_in(
        bucket_of(links[group].hash, newest.size),
        links[group].older,
        group,
        links,
        newest.size,
      )
    }
}

// Whether `group` is a bucket's last one before `end`, or is no_group and there are none.
spec fn is_last_in(bucket: Int, group: Int, end: Int, links: [Link], bucket_count: Int) -> Bool {
  no_group <= group < end <= links.size
    and 0 < bucket_count <= 1 << 56
    and (group == no_group or bucket_of(links[group].hash, bucket_count) == bucket)
    and every later in group + 1..end { bucket_of(links[later].hash, bucket_count) != bucket }
}

const stripe_size = 64

// These are the first digits of pi's fraction.
const keys: [u64; 8] = [
  0x243f_6a88_85a3_08d3, 0x1319_8a2e_0370_7344, 0xa409_3822_299f_31d0, 0x082e_fa98_ec4e_6c89,
  0x4528_21e6_38d0_1377, 0xbe54_66cf_34e9_0c6c, 0xc0ac_29b7_c97c_50dd, 0x3f84_d5b5_b547_0917,
]

// Where a row doesn't divide into words or stripes, its last one overlaps the one before.
pub inline fn hash_of(row: [u8]) -> u64 {
  if row.size >= stripe_size { return hash_of_long(row) }
  if row.size < 8 { return mix(mix(row.load_le64_padded())) }

  // `mix` leaves a word of all zeros or all ones as it is, so this starts from a key.
  var hash = keys[0] ^ row.load_le64(row.size - 8)
  for word in 0..(row.size - 1) / 8 { hash = mix(hash) ^ row.load_le64(8 * word) }
  mix(mix(hash))
}

// As in XXH3, each vector lane sums the products of its words' halves, after a key is mixed in.
// The keys change at every stripe, so that the order of the stripes matters. They take a xorshift's
// steps, since with even ones, changes to stripes 1 and 4 would sum to the same as to 2 and 3.
simd fn hash_of_long(row: [u8]) -> u64 {
  require row.size >= stripe_size

  var sums = [u64(0); 8], stripe_keys = keys
  for at in 0..row.size by stripe_size {
    stripe = row[min(at, row.size - stripe_size)..][..stripe_size]
    for k in 0..8 {
      word = stripe.load_le64(8 * k) ^ stripe_keys[k]
      sums[k] +%= (word & 0xffff_ffff) *% (word >> 32) +% word
      stripe_keys[k] ^= stripe_keys[k] <<% 7
      stripe_keys[k] ^= stripe_keys[k] >> 9
    }
  }

  var hash = u64(0)
  for k in 0..8 { hash +%= mix(sums[k] ^ keys[k]) }
  mix(hash)
}

// Folds the two halves of a wide product together, so that high bits reach the low ones too.
fn mix(word: u64) -> u64 {
  multiplier: u64 = 0x9e37_79b9_7f4a_7c15  // 2^64 divided by the golden ratio
  (word *% multiplier) ^ word.mul_high(multiplier)
}
