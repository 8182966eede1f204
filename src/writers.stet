// Writes an output's bytes into its hidden file, at the pace of the disk.
//
// A large file takes as long to reach the disk as to be copied to the system. So its space is
// reserved first, and then two threads write its pieces while a third syncs those that are written.
// A loom file's size isn't known beforehand, so one thread writes it in order, and syncs as it
// goes.
import cores
import system { Disk, FsError, OpenFile }
import tasks { StopReport }
import ./backlog { Backlog, Unsynced }
import ./checksum
import ./columns { Band }
import ./contents { Contents }
import ./jobs { JobQueue, Jobs }
import ./stopping
import ./wif_writer { LoomFile }

// The system takes one write of a file at a time, so a second writer makes its piece meanwhile, and
// a third thread syncs. More of either is no faster.
const thread_count = 3

// Some disks take as long to reserve space as to write it, and can't be stopped meanwhile.
const reserve_size = 32 << 20

// Call this before the hidden file exists. Starting a thread takes memory outside any isolated
// task, so running out there would end the run and leave that file. This starts each thread once,
// with nothing to do, and the runtime then reuses that memory for `write_on_threads`.
pub fn prepare_threads() fails StopReport {
  cores.each(thread_count, _ => tasks.isolated(() => {}))
}

pub fn write_on_threads(hidden: OpenFile, file: Contents, piece_size: Size)
    fails FsError | StopReport {
  reserve(hidden, file.size())
  with Jobs = JobQueue.new(), Unsynced = Backlog.new() {
    cores.each(thread_count, _ => tasks.isolated(() => work(hidden, file, piece_size)))

    // Reserved space reads as zeros, so a piece that was skipped wouldn't show in the file's size.
    if Jobs.written_size() != file.body_size() { panic("part of the output wasn't written") }
    if file.has_checksum {
      hidden.write_at(file.body_size(), Jobs.checksum().le_bytes())
    }
  }
}

pub fn write_in_order(hidden: OpenFile, file: LoomFile, piece_size: Size) fails FsError {
  var done = 0
  with Unsynced = Backlog.new() {
    file.write(piece => {
      hidden.write_at(done, piece)
      done += piece.size
      Unsynced.add_piece()
      keep_pace(hidden)
    }, piece_size)
  }
}

// This is only for speed. If there's really no room, a write will say so.
fn reserve(hidden: OpenFile, size: Int) fails FsError {
  for at in 0..size by reserve_size {
    stopping.check()
    if Disk.reserve(hidden, at, min(reserve_size, size - at)) is :failed(_) { return }
  }
}

fn work(hidden: OpenFile, file: Contents, piece_size: Size) fails FsError {
  require piece_size > 0

  // It writes all that it's given, and nothing else, and only stops when nothing is left.
  claim before write_stretch(_, _, start, end, _, _) {
    last Jobs.next returned job and job == :write(start, end)
  }

  claim before Jobs.next(_, _) { has_done_its_jobs() }
  claim if succeeds { has_done_its_jobs() and last Jobs.next returned :stop }

  // It only reports what it has written.
  claim before Jobs.end_write(size, sum) {
    last write_stretch(_, _, start, end, _, _) returned sum and size == end - start
  }

  var buffer = List.filled(piece_size, u8(0)), band = Band.new()
  loop {
    invariant has_done_its_jobs() and file.rows.may_use(band)

    match Jobs.next(file, piece_size) {
      :write(start, end) => {
        share = write_stretch(hidden, file, start, end, edit buffer, edit band)
        Jobs.end_write(end - start, share)
      }
      :stop => return
    }
  }
}

spec fn has_done_its_jobs() -> Bool {
  write_stretch.calls.size == Jobs.next.calls.count(call => call.result is some(:write(_, _)))
    and Jobs.end_write.calls.size == write_stretch.calls.size
}

// Writes the body's bytes from `start` up to `end`, and returns their share of the checksum.
fn write_stretch(
  hidden: OpenFile,
  file: Contents,
  start: Int,
  end: Int,
  edit buffer: [u8],
  edit band: Band,
) -> u32 fails FsError {
  require start <= end, buffer.size > 0
  proved require file.rows.may_use(band)

  // Each write has the file's bytes for its place, and together they cover the stretch just once.
  claim before OpenFile.write_at(_, at, piece) {
    has_written(start, at) and appears_at(file.body(), piece, at)
  }

  claim if succeeds { has_written(start, end) }
  claim if succeeds and file.has_checksum { result == checksum.share_of(file.body(), start, end) }
  claim file.rows.may_use(band)

  var done = start, share = u32(0)
  while done < end {
    edit bytes = buffer.first_items(end - done)
    share ^= file.fill(done, edit bytes, edit band)
    hidden.write_at(done, bytes)
    done += bytes.size
    Unsynced.add_piece()
    keep_pace(hidden)
  }

  share
}

spec fn has_written(start: Int, end: Int) -> Bool {
  (end == start and not OpenFile.write_at called)
    or (last OpenFile.write_at(_, at, piece) returned _ and at + piece.size == end)
}

// Syncs or waits until this thread may write another piece, and fails if the run is to stop.
fn keep_pace(hidden: OpenFile) fails FsError {
  loop {
    stopping.check()
    match Unsynced.next() {
      :write => return
      :sync => {
        if Disk.sync(hidden, whole: false) is :failed(reason) { fail reason }
        Unsynced.end_sync()
      }
      :wait => { _ = tasks.sleep(1ms) }
    }
  }
}
