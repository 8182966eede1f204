import io
import system { FakeDisk }

test "space is reserved in steps, and not once the save is canceled"
    with Fs, Disk, FileInfo, FileControl = FakeDisk.new() {
  file = io.open_to_write("hidden")
  tasks.cancel_when(
    () => {
      _ = tasks.sleep(1s)
      expect reserve(file.handle, 80 << 20) fails :canceled
    },
    () => {},
  )

  for _ in 0..3 { Disk.reserve.answer_next(:done) }
  reserve(file.handle, 80 << 20)
  expect Disk.reserve.calls.map(call => (call.args.at >> 20, call.args.count >> 20))
    == [(0, 32), (32, 32), (64, 16)]
}
