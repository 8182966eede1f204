import ./fixtures { noise, rows_of, text_of }
import ./output { Output }

test "pieces of any size make up the file" (width: u8, height: u8, piece: u8, seed: u64) {
  design = noise(1 + Int(width), 1 + height % 9, seed)
  form = each(Form.all)
  file = Contents { head: copy "head".bytes, rows: rows_of(design), form }
  expect Output.rows(file).to_bytes(1 + Int(piece)) == concat([
    "head",
    match form {
      :bits => List.filled_by(design.height(), y => copy design.row(y)).flatten()
      :text => text_of(design, "#", ".").into_bytes()
    },
  ])
}
