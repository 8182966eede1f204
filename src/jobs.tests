import ./fixtures { noise, rows_of }

test "jobs follow one another to the file's end" (head: u8, piece: u8, rows: u16) {
  design = noise(9, 1 + rows % 1200, 1)
  file = Contents { head: List.filled(head, u8(0)), rows: rows_of(design), form: :bits }
  var queue = JobQueue {}, covered = 0
  loop {
    match queue.next(file, 1 + Int(piece)) {
      :write(start, end) => {
        expect covered == start < end
        covered = end
      }
      :stop => break
    }
  }

  expect covered == Int(head) + 2 * design.height()
}
