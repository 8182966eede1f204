// Groups a design's ends, without holding all of its transposition.
//
// All ends start in one group. A block of rows at a time is transposed, and the ends that differ
// there from the first of their group are split off, by a hash table of their bits.
part proofs/shafts

import parallel
import ./groups { Groups }
import ./matrix { Matrix }
import ./transposition { Area, transpose }

const block_height = transposition.tile_size

// The rows are divided among this many cores, and then their groupings are combined.
const max_parts = 4

// Returns, for each column, the first that's identical to it.
pub fn first_alike(rows: Matrix) -> List<Size> {
  // Two columns get the same answer exactly when they're identical.
  claim result.size == rows.width
  claim every a, first in result {
    every b, other in result { (first == other) == are_alike(rows, a, b) }
  }

  // The answer is one of them.
  claim every x, first in result { first <= x and result[first] == first }

  blocks = rows.height().ceil_div(block_height)
  parts = blocks.clamp(1, max_parts)
  bounds = List.filled_by(parts + 1, part => Size(part * blocks / parts))
  var groupings =
    parallel.filled_by(parts, part => group_by_blocks(rows, bounds[part], bounds[part + 1]))
  prove bounds[0] == 0 and bounds[parts] == blocks

  var firsts = groupings.remove(0)
  for i, other in groupings {
    invariant is_grouping(firsts, rows, 0, bounds[i + 1])

    var keys = List<u8>()
    keys.put_le64s(other, first => u64(first))
    split(edit firsts, keys, 8)
    proof firsts_are_keys(keys, other, rows, bounds[i + 1], bounds[i + 2])
  }

  firsts
}

pub spec fn are_alike(rows: Matrix, a: Int, b: Int) -> Bool {
  every y in 0..rows.height() { rows.at(a, y) == rows.at(b, y) }
}

fn group_by_blocks(rows: Matrix, first_block: Size, end_block: Size) -> List<Size> {
  claim is_grouping(result, rows, first_block, end_block)

  var firsts = List.filled(rows.width, Size(0)), columns = List<u8>()
  for block in first_block..end_block {
    invariant is_grouping(firsts, rows, first_block, block)

    // Ends that are all different stay so.
    if is_each_alone(firsts) { break }

    top = block * block_height
    area = Area { left: 0, right: rows.width, top, bottom: min(top + block_height, rows.height()) }
    size = matrix.size_for(area.bottom - top)
    columns.grow_to(rows.width * size, 0)
    edit keys = columns[..rows.width * size]
    transpose(rows, area, edit keys)
    split(edit firsts, keys, size)
    proof columns_are_keys(keys, rows, area, block)
  }

  firsts
}

fn is_each_alone(firsts: [Size]) -> Bool {
  claim if result {
    every x, first in firsts { first == x }
  }

  for x, first in firsts {
    if first != x { return false }
  }

  true
}

// Splits the groups, so that two ends only stay together if they have the same key.
fn split(edit firsts: [Size], keys: [u8], key_size: Size) {
  proved require are_firsts(firsts)

  claim is_split(firsts, old firsts, keys, key_size)

  var stray_keys = Groups.new(8 * key_size)
  var splinters = Map<(Size, Size), Size>()  // the first stray with each old group and key
  spec was = firsts
  spec var key_numbers = firsts
  for x in 0..firsts.size {
    invariant key_numbers.size == firsts.size
    invariant every i in x..firsts.size { firsts[i] == was[i] }
    invariant every i in 0..x {
      firsts[i] <= i and was[firsts[i]] == was[i] and have_one_key(keys, key_size, firsts[i], i)
    }

    invariant every i in 0..x {
      if have_one_key(keys, key_size, was[i], i) {
        firsts[i] == was[i]
      } else {
        is_key_of(stray_keys.distinct, key_numbers[i], keys, key_size, i)
          and splinters.get((was[i], key_numbers[i])) == firsts[i]
      }
    }

    invariant every pair, stray in splinters {
      stray < x
        and was[stray] == pair.0
        and is_key_of(stray_keys.distinct, pair.1, keys, key_size, stray)
    }

    (first, key) = (firsts[x], keys.chunk(x, key_size))
    prove key == key_of(keys, key_size, x)
    if first == x or key == keys.chunk(first, key_size) { continue }
    prove not have_one_key(keys, key_size, first, x)
    key_number = stray_keys.add(key)
    spec key_numbers[x] = key_number
    firsts[x] = splinters.get_or_insert((first, key_number), x)
  }

  prove every a in 0..firsts.size {
    every b in 0..firsts.size {
      if was[a] == was[b] and have_one_key(keys, key_size, a, b) { firsts[a] == firsts[b] }
    }
  }
}
