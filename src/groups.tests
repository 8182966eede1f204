// A row of 320 bits, which has one of a few values in one of its words.
data Thread { word: u8, value: u8 }

fn Thread.row(self) -> List<u8> {
  bytes_of(List.filled_by(5, i => if i == @word % 5 { u64(@value % 8) } else { 0 }))
}

fn bytes_of(words: [u64]) -> List<u8> { words.flat_map(word => word.le_bytes().list()) }

fn plain_add(edit seen: List<List<u8>>, row: List<u8>) -> Size {
  if seen.find(row) is some(group) { return group }
  seen.push(row)
  seen.size - 1
}

test "groups agree with a plain list" (threads: List<Thread>) {
  var groups = Groups.new(320), seen = List<List<u8>>()
  for thread in threads {
    expect groups.add(thread.row()) == plain_add(edit seen, thread.row())
  }

  expect groups.distinct.height() == seen.size
  for group, row in seen { expect groups.distinct.row(group) == row }
}

test "different rows with one hash stay apart" {
  var groups = Groups.new(128)
  for _ in 0..2 {
    for n in 0..100 {
      row = bytes_of([mix(keys[0] ^ u64(n)), u64(n)])  // The first word cancels the last's hash.
      expect hash_of(row) == 0
      expect groups.add(row) == n
    }
  }
}

test "every group is still found after the table has grown" {
  var groups = Groups.new(64)
  for n in 0..3000 {
    expect groups.add(u64(n).le_bytes()) == n
    expect groups.add(u64(n / 2).le_bytes()) == n / 2
  }

  for n in 0..3000 { expect groups.add(u64(n).le_bytes()) == n }
}

test "rows that have a single bit spread over the buckets" {
  width = 2048 + 64
  var buckets = Set<u64>()
  for column in 0..width {
    var row = List.filled(width / 8, u8(0))
    row[column / 8] = matrix.column_bit(column)
    buckets.add(hash_of(row) % 8192)
  }

  expect buckets.size > 1800  // A random hash would fill about 1,860.
}

test "rows that only differ in every 512th end have different hashes" {
  var hashes = Set<u64>()
  for choice in 0..1 << 12 {
    row = List.filled_by(12 * 64, i => if i % 64 == 0 { u8((choice >> (i / 64)) & 1) } else { 0 })
    hashes.add(hash_of(row))
  }

  expect hashes.size == 1 << 12
}

test "evenly spaced stripes don't make rows share a hash" (ground: u8, first: u8, breadth: u16) {
  (count, spacing) = (each(7, 10), each(8, 64, 100, 128, 256, 512, 1024))
  (start, end) = each((0, spacing), (Int(first), Int(first) + 1 + Int(breadth) % spacing))

  // There's a row for each choice of the stripes in which the ground is turned over.
  var rows: List<List<u8>> = [List.filled(matrix.size_for((count - 1) * spacing + end), ground)]
  for stripe in 0..count {
    var mask = List.filled(rows[0].size, u8(0))
    for x in stripe * spacing + start..stripe * spacing + end {
      mask[x / 8] |= matrix.column_bit(x)
    }

    rows.append(rows.map(row => List.filled_by(row.size, i => row[i] ^ mask[i])))
  }

  var counts = Map<u64, Int>()
  for row in rows { counts.increment(hash_of(row)) }
  expect counts.values().max() is some(1 | 2)  // Two may meet by chance.
}
