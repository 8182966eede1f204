// Groups a design's ends, without holding all of its transposition.
//
// All ends start in one group. A block of rows at a time is transposed, and the ends that differ
// there from the first of their group are split off, by a hash table of their bits.
import parallel
import ./groups { Groups }
import ./matrix { Matrix }
import ./transposition { Area, transpose }

const block_height = transposition.tile_size

// The rows are divided among this many cores, and then their groupings are combined.
const max_parts = 4

// Returns, for each column, the first that's identical to it.
pub fn first_alike(rows: Matrix) -> List<Size> {
  // Two columns get the same answer exactly when they're identical.
  claim result.size == rows.width
  tested claim every a, first in result {
    every b in 0..=a { (first == result[b]) == are_alike(rows, a, b) }
  }

  // The answer is one of them.
  tested claim every x, first in result { first <= x and result[first] == first }

  blocks = rows.height().ceil_div(block_height)
  parts = blocks.clamp(1, max_parts)
  var groupings = parallel.filled_by(parts, part => {
    group_by_blocks(rows, part * blocks / parts, (part + 1) * blocks / parts)
  })

  var firsts = groupings.swap_remove(0)
  for other in groupings {
    var keys = List<u8>()
    keys.put_le64s(other, first => u64(first))
    split(edit firsts, keys, 8)
  }

  firsts
}

spec fn are_alike(rows: Matrix, a: Size, b: Size) -> Bool {
  every y in 0..rows.height() { rows.bit(a, y) == rows.bit(b, y) }
}

fn group_by_blocks(rows: Matrix, first_block: Size, end_block: Size) -> List<Size> {
  var firsts = List.filled(rows.width, Size(0)), columns = List<u8>()
  for block in first_block..end_block {
    // Ends that are all different stay so.
    if is_each_alone(firsts) { break }

    top = block * block_height
    area = Area { left: 0, right: rows.width, top, bottom: min(top + block_height, rows.height()) }
    size = matrix.size_for(area.bottom - top)
    columns.grow_to(rows.width * size, 0)
    transpose(rows, area, edit columns[..rows.width * size])
    split(edit firsts, columns, size)
  }

  firsts
}

fn is_each_alone(firsts: [Size]) -> Bool {
  for x, first in firsts {
    if first != x { return false }
  }

  true
}

// Splits the groups, so that two ends only stay together if they have the same key.
fn split(edit firsts: [Size], keys: [u8], key_size: Size) {
  var stray_keys = Groups.new(8 * key_size)
  var splinters = Map<(Size, Size), Size>()  // the first stray with each old group and key
  for x in 0..firsts.size {
    (first, key) = (firsts[x], keys.chunk(x, key_size))
    if first == x or key == keys.chunk(first, key_size) { continue }
    firsts[x] = splinters.get_or_insert((first, stray_keys.add(key)), x)
  }
}
