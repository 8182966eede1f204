// Saves a file, all or nothing, or prints it.
//
// A large file takes as long to reach the disk as to be copied to the system. So its space is
// reserved first, and then two threads write its pieces while a third syncs those that are written.
import cores
import io
import system { Disk, FsError, OpenFile }
import ./columns { Band }
import ./contents { Contents }

// The system takes one write of a file at a time, so a second writer makes its piece meanwhile, and
// a third thread syncs. More of either is no faster.
const thread_count = 3
const pieces_per_sync = 8

// Writes to standard output if there's no path.
pub fn save(out: Path?, file: Contents, piece_size: Size = contents.piece_size) fails io.Error {
  require piece_size > 0

  if out is some(path) and file.size() > 2 * piece_size and save_large(path, file, piece_size) {
    return
  }

  io.save_or_print(out, add => file.write(add, piece_size))
}

// Takes the same steps as `io.save`. It returns false, having done nothing, if it can't start a
// plain file there, since `io.save_or_print` knows what to do about links, pipes and refusals.
fn save_large(path: Path, file: Contents, piece_size: Size) -> Bool {
  existing = io.stat_no_follow(path) catch _ { return false }
  if existing is some(stat) and stat.kind != :file { return false }

  name = path.name() else return false
  if path.display().ends_with("/") { return false }
  :ok(folder) = Disk.open_to_change(:path(path)) else return false
  :ok(draft) = Disk.draft(folder, name.bytes, :writable, none) else return false
  write_and_publish(draft, file, piece_size) catch reason {
    _ = Disk.unlink(draft)
    fail io.error(path, reason)
  }

  io.sync_parent(path)
  true
}

fn write_and_publish(draft: OpenFile, file: Contents, piece_size: Size) fails FsError {
  // This is only for speed. If there's really no room, a write will say so.
  _ = Disk.reserve(draft, 0, file.size())

  with Jobs = JobQueue { sync_size: pieces_per_sync * piece_size } {
    cores.each(thread_count, _ => work(draft, file, piece_size))
    if file.has_checksum { draft.write_at(file.body_size(), Jobs.checksum().le_bytes()) }
  }

  draft.sync()
  match Disk.publish(draft, even_if_canceled: false, stays_open: false) {
    :done => {}
    :failed(reason) => fail reason
    :canceled => fail FsError.canceled
    :timed_out | :malformed => fail FsError.other
  }
}

fn work(draft: OpenFile, file: Contents, piece_size: Size) fails FsError {
  var buffer = List.filled(piece_size, u8(0)), band = Band.new()
  loop {
    match Jobs.next(file, piece_size) {
      :write(start, end) => for at in start..end by piece_size {
        edit piece = buffer.first_items(end - at)
        Jobs.add_share(file.fill(at, edit piece, edit band))
        draft.write_at(at, piece)
      }
      :sync => {
        if Disk.sync(draft, whole: false) is :failed(reason) { fail reason }
        Jobs.end_sync()
      }
      :stop => return
    }
  }
}

type Job = write(start: Int, end: Int) | sync | stop

// `given` and `synced` are how many bytes had been given out, now and when the last sync began.
type JobQueue {
  sync_size: Int,
  given: Int = 0,
  synced: Int = 0,
  is_syncing: Bool = false,
  sum: u32 = 0,
}

locked port Jobs = JobQueue { next, end_sync, add_share, checksum }

fn JobQueue.next(edit self, file: Contents, piece_size: Size) -> Job {
  if @given == file.body_size() { return :stop }
  if not @is_syncing and @given - @synced >= @sync_size {
    @is_syncing = true
    @synced = @given
    return :sync
  }

  start = @given
  @given = file.next_break((start + 1).round_up(piece_size))
  :write(start, @given)
}

fn JobQueue.end_sync(edit self) { @is_syncing = false }
fn JobQueue.add_share(edit self, share: u32) { @sum ^= share }
fn JobQueue.checksum(self) -> u32 { @sum }
