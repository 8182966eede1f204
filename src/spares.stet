// Looks for shafts and lifts that a packed design doesn't need. `pack` never writes any, but a file
// from another program may have them, and a good checksum.
import ./packed { Packed }
import ./sequence { Part }
import ./shafts

// Whether some shaft or lift has no thread, or is just like another.
pub fn are_in(design: Packed) -> Bool {
  (outline, crossings) = (design.outline, design.crossings)
  var rows = Set<List<u8>>()
  for shaft in 0..outline.shafts { rows.add(crossings.row(shaft).list()) }

  rows.size < outline.shafts
    or Set.of(shafts.first_alike(crossings)).size < outline.lifts
    or skips_a_group(outline.warp, outline.shafts)
    or skips_a_group(outline.weft, outline.lifts)
}

// The parts aren't expanded, since they may stand for more threads than memory can hold.
fn skips_a_group(parts: [Part], group_count: Size) -> Bool {
  var changes = List.filled(group_count + 1, 0), mentions = 0
  add_mentions(edit changes, parts)
  for change in changes[..group_count] {
    mentions += change
    if mentions == 0 { return true }
  }

  false
}

// `changes` has how many more times each group is mentioned than the one before it.
fn add_mentions(edit changes: [Int], parts: [Part]) {
  for part in parts {
    match part {
      :listed(threads) => for thread in threads.list() { mention(edit changes, thread, thread) }
      :straight(first, last) => mention(edit changes, min(first, last), max(first, last))
      :repeat(body, _) | :reversal(body, _) => add_mentions(edit changes, body)
    }
  }
}

fn mention(edit changes: [Int], lowest: Size, highest: Size) {
  changes[lowest] += 1
  changes[highest + 1] -= 1
}
