// A row of 320 bits, which has one of a few values in one of its words.
data Thread { word: u8, value: u8 }

fn Thread.row(self) -> List<u8> {
  bytes_of(List.filled_by(5, i => if i == @word % 5 { u64(@value % 8) } else { 0 }))
}

fn bytes_of(words: [u64]) -> List<u8> { words.flat_map(word => word.le_bytes().list()) }

fn plain_add(edit seen: List<List<u8>>, row: List<u8>) -> Size {
  if seen.find(row) is some(group) { return group }
  seen.push(row)
  seen.size - 1
}

test "groups agree with a plain list" (threads: List<Thread>) {
  var groups = Groups.new(320), seen = List<List<u8>>()
  for thread in threads {
    expect groups.add(thread.row()) == plain_add(edit seen, thread.row())
  }

  expect groups.distinct.height() == seen.size
  for group, row in seen { expect groups.distinct.row(group) == row }
}

test "different rows with one hash stay apart" {
  var groups = Groups.new(128)
  for _ in 0..2 {
    for n in 0..100 {
      row = bytes_of([mix(u64(n)), u64(n)])  // The first word cancels the last one's hash.
      expect hash_of(row) == 0
      expect groups.add(row) == n
    }
  }
}

test "every group is still found after the table has grown" {
  var groups = Groups.new(64)
  for n in 0..3000 {
    expect groups.add(u64(n).le_bytes()) == n
    expect groups.add(u64(n / 2).le_bytes()) == n / 2
  }

  for n in 0..3000 { expect groups.add(u64(n).le_bytes()) == n }
}

test "rows that have a single bit spread over the buckets" {
  width = 2048 + 64
  var buckets = Set<u64>()
  for column in 0..width {
    var row = List.filled(width / 8, u8(0))
    row[column / 8] = matrix.column_bit(column)
    buckets.add(hash_of(row) % 8192)
  }

  expect buckets.size > 1800  // A random hash would fill about 1,860.
}

test "rows that only differ in every 512th end have different hashes" {
  var hashes = Set<u64>()
  for choice in 0..1 << 12 {
    row = List.filled_by(12 * 64, i => if i % 64 == 0 { u8((choice >> (i / 64)) & 1) } else { 0 })
    hashes.add(hash_of(row))
  }

  expect hashes.size == 1 << 12
}
