import ./fixtures { noise, rows_of, text_of }

test "pieces of any size make up the file" (width: u8, height: u8, piece: u8, seed: u64) {
  design = noise(1 + Int(width), 1 + height % 9, seed)
  form = each(Form.all)
  var bytes = List<u8>()
  Contents { head: copy "head".bytes, rows: rows_of(design), form }.write(
    part => bytes.extend(part),
    1 + Int(piece),
  )

  expect bytes == concat([
    "head",
    match form {
      :bits => List.filled_by(design.height(), y => copy design.row(y)).flatten()
      :text => text_of(design, "#", ".").into_bytes()
    },
  ])
}
