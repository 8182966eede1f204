// Describes a packed design to a planner.
import ./columns { Columns }
import ./contents { Contents }
import ./packed { Outline, Packed }
import ./sequence

pub fn summary(design: Outline, file_size: Size) -> Text {
  require file_size > 0

  grid_size = (design.crossing_count() + 7) / 8
  ratio = F64(grid_size) / F64(file_size)
  saving = if ratio >= 1.1 { ", {ratio.to_fixed(1).with_commas()} times smaller" } else { "" }
  [
    "ends:   {design.ends().with_commas()}",
    "picks:  {design.picks().with_commas()}",
    "shafts: {design.shafts.with_commas()}",
    "lifts:  {design.lifts.with_commas()}",
    "grid:   {bytes_text(grid_size)}, at one bit for each crossing",
    "packed: {bytes_text(file_size)}{saving}",
  ].join("\n")
}

// Writes both sequences, and the crossing table the same way up as the design.
pub fn write_draft<E>(design: Packed, add: fn([u8]) fails E) {
  add("warp:   {sequence.notation(design.outline.warp)}\n")
  add("weft:   {sequence.notation(design.outline.weft)}\n")
  add("crossings, with a column for each shaft and a row for each lift:\n")
  Contents { rows: Columns.in_order(design.crossings), form: :text }.write(add)
}

fn bytes_text(size: i128) -> Text {
  if size == 1 { "1 byte" } else { "{size}".with_commas() + " bytes" }
}
