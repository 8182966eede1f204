// Saves a file, all or nothing, or prints it.
//
// A large file takes as long to reach the disk as to be copied to the system. So its space is
// reserved first, and then two threads write its pieces while a third syncs those that are written.
// A loom file's size isn't known beforehand, so one thread writes it in order, and syncs as it
// goes.
//
// Running out of memory ends a run at once, unless that's in an isolated task. So whatever takes
// memory is either isolated, or done before there's a hidden file to remove.
import cores
import file_details
import io
import system { Disk, FsError, OpenFile }
import tasks { StopReport }
import ./backlog { Backlog, Unsynced }
import ./checksum
import ./columns { Band }
import ./contents { Contents }
import ./stopping
import ./wif_writer { LoomFile }

// The system takes one write of a file at a time, so a second writer makes its piece meanwhile, and
// a third thread syncs. More of either is no faster.
const thread_count = 3

// Some disks take as long to reserve space as to write it, and can't be stopped meanwhile.
const reserve_size = 32 << 20

pub type Output = rows(Contents) | loom(LoomFile)

// Its ends and its picks.
pub spec fn Output.size(self) -> (Int, Int) {
  match self {
    :rows(file) => (file.rows.width(), file.rows.height())
    :loom(file) => file.size()
  }
}

// Whether it has end x on top of pick y.
pub spec fn Output.at(self, x: Int, y: Int) -> Bool {
  match self {
    :rows(file) => file.rows.at(x, y)
    :loom(file) => file.at(x, y)
  }
}

fn Output.write<E>(self, add: fn([u8]) fails E, piece_size: Size) {
  match self {
    :rows(file) => file.write(add, piece_size)
    :loom(file) => file.write(add, piece_size)
  }
}

fn Output.may_be_large(self, piece_size: Size) -> Bool {
  match self {
    :rows(file) => file.size() > 2 * piece_size
    :loom(_) => true
  }
}

// Writes to standard output if there's no path. If the run is told to stop, this doesn't return.
pub fn save(out: Path?, file: Output, piece_size: Size = contents.piece_size) fails io.Error {
  require piece_size > 0

  if out is some(path) and plain_target(path) is some(target) {
    stopping.cancel_at_signal(() => save_file(path, target, file, piece_size))
  } else {
    io.save_or_print(out, add => file.write(add, piece_size))
  }
}

// Returns the plain file that a save would replace or create, behind any links. Anything else gets
// no hidden file: it's either a stream, which may block for ever, or a name that the save refuses.
fn plain_target(path: Path) -> Path? {
  target = file_details.resolve_link(path) catch _ { return none }
  existing = io.stat_no_follow(target) catch _ { return none }
  if existing is some(stat) and stat.kind != :file { none } else { target }
}

fn save_file(path: Path, target: Path, file: Output, piece_size: Size) fails io.Error {
  if not file.may_be_large(piece_size) {
    var bytes = List<u8>()
    file.write(piece => bytes.extend(piece), piece_size)
    return io.save(target, bytes)
  }

  if save_large(target, file, piece_size) { return }

  io.save_or_print(path, add => {
    file.write(piece => {
      stopping.check() catch reason { fail io.error(path, reason) }
      add(piece)
    }, piece_size)
  })
}

// Takes the same steps as `io.save`. It returns false, having done nothing, if it can't start a
// hidden file there, since `io.save_or_print` knows how to word the refusal.
fn save_large(path: Path, file: Output, piece_size: Size) -> Bool {
  // However it ends, the hidden file has become the output, or else it's removed.
  claim after Disk.draft returned :ok(_) { Disk.publish returned :done or Disk.unlink called }

  name = path.name() else return false
  if path.display().ends_with("/") { return false }

  // Starting a writer can't be isolated, but what that takes will be used again.
  if file is :rows(_) {
    cores.each(thread_count, _ => tasks.isolated(() => {})) catch stop {
      fail io.error(path, reason_for(stop))
    }
  }

  :ok(folder) = Disk.open_to_change(:path(path)) else return false
  :ok(draft) = Disk.draft(folder, name.bytes, :writable, none) else return false
  write_and_publish(draft, file, piece_size) catch e {
    _ = Disk.unlink(draft)
    match e {
      FsError(reason) => fail io.error(path, reason)
      StopReport(stop) => fail io.error(path, reason_for(stop))
    }
  }

  io.sync_parent(path)
  true
}

// Unless a writer was only canceled, this ends the run as it would have without the isolation.
fn reason_for(stop: StopReport) -> FsError {
  match stop.reason {
    :canceled | :shutdown => :canceled
    :memory => out_of_memory()
    :panic | :cpu => panic("a writer of the output was stopped")
  }
}

fn write_and_publish(draft: OpenFile, file: Output, piece_size: Size) fails FsError | StopReport {
  // It's only published once its writers have reported all of its body, and it has been synced.
  claim before Disk.publish(_, _, _) {
    last OpenFile.sync returned _ and match file {
      :rows(rows) => JobQueue.written_size returned rows.body_size()
      :loom(_) => write_in_order returned _
    }
  }

  // Nothing is written after that sync, and success means that the file has its name.
  claim before OpenFile.write_at(_, _, _) { not OpenFile.sync called }
  claim if succeeds { Disk.publish returned :done }

  match file {
    :rows(rows) => write_on_threads(draft, rows, piece_size)
    :loom(loom) => tasks.isolated(() => write_in_order(draft, loom, piece_size))
  }

  draft.sync()
  match Disk.publish(draft, even_if_canceled: false, stays_open: false) {
    :done => {}
    :failed(reason) => fail reason
    :canceled => fail FsError.canceled
    :timed_out | :malformed => fail FsError.other
  }
}

fn write_on_threads(draft: OpenFile, file: Contents, piece_size: Size) fails FsError | StopReport {
  reserve(draft, file.size())
  with Jobs = JobQueue {}, Unsynced = Backlog.new() {
    cores.each(thread_count, _ => tasks.isolated(() => work(draft, file, piece_size)))

    // Reserved space reads as zeros, so a piece that was skipped wouldn't show in the file's size.
    if Jobs.written_size() != file.body_size() { panic("part of the output wasn't written") }
    if file.has_checksum { draft.write_at(file.body_size(), Jobs.checksum().le_bytes()) }
  }
}

fn write_in_order(draft: OpenFile, file: LoomFile, piece_size: Size) fails FsError {
  var done = 0
  with Unsynced = Backlog.new() {
    file.write(piece => {
      draft.write_at(done, piece)
      done += piece.size
      Unsynced.add_piece()
      keep_pace(draft)
    }, piece_size)
  }
}

// This is only for speed. If there's really no room, a write will say so.
fn reserve(draft: OpenFile, size: Int) fails FsError {
  for at in 0..size by reserve_size {
    stopping.check()
    if Disk.reserve(draft, at, min(reserve_size, size - at)) is :failed(_) { return }
  }
}

fn work(draft: OpenFile, file: Contents, piece_size: Size) fails FsError {
  require piece_size > 0

  // It writes all that it's given, and nothing else, and only stops when nothing is left.
  claim before write_stretch(_, _, start, end, _, _) {
    last Jobs.next returned job and job == :write(start, end)
  }

  claim before Jobs.next(_, _) { has_done_its_jobs() }
  claim if succeeds { has_done_its_jobs() and last Jobs.next returned :stop }

  // It only reports what it has written.
  claim before Jobs.end_write(size, sum) {
    last write_stretch(_, _, start, end, _, _) returned sum and size == end - start
  }

  var buffer = List.filled(piece_size, u8(0)), band = Band.new()
  loop {
    invariant has_done_its_jobs() and file.rows.may_use(band)

    match Jobs.next(file, piece_size) {
      :write(start, end) => {
        share = write_stretch(draft, file, start, end, edit buffer, edit band)
        Jobs.end_write(end - start, share)
      }
      :stop => return
    }
  }
}

spec fn has_done_its_jobs() -> Bool {
  write_stretch.calls.size == Jobs.next.calls.count(call => call.result is some(:write(_, _)))
    and Jobs.end_write.calls.size == write_stretch.calls.size
}

// Writes the body's bytes from `start` up to `end`, and returns their share of the checksum.
fn write_stretch(
  draft: OpenFile,
  file: Contents,
  start: Int,
  end: Int,
  edit buffer: [u8],
  edit band: Band,
) -> u32 fails FsError {
  require start <= end, buffer.size > 0
  proved require file.rows.may_use(band)

  // Each write has the file's bytes for its place, and together they cover the stretch just once.
  claim before OpenFile.write_at(_, at, piece) {
    has_written(start, at) and appears_at(file.body(), piece, at)
  }

  claim if succeeds { has_written(start, end) }
  claim if succeeds and file.has_checksum { result == checksum.share_of(file.body(), start, end) }
  claim file.rows.may_use(band)

  var done = start, share = u32(0)
  while done < end {
    edit bytes = buffer.first_items(end - done)
    share ^= file.fill(done, edit bytes, edit band)
    draft.write_at(done, bytes)
    done += bytes.size
    Unsynced.add_piece()
    keep_pace(draft)
  }

  share
}

spec fn has_written(start: Int, end: Int) -> Bool {
  (end == start and not OpenFile.write_at called)
    or (last OpenFile.write_at(_, at, piece) returned _ and at + piece.size == end)
}

// Syncs or waits until this thread may write another piece, and fails if the run is to stop.
fn keep_pace(draft: OpenFile) fails FsError {
  loop {
    stopping.check()
    match Unsynced.next() {
      :write => return
      :sync => {
        if Disk.sync(draft, whole: false) is :failed(reason) { fail reason }
        Unsynced.end_sync()
      }
      :wait => { _ = tasks.sleep(1ms) }
    }
  }
}

type Job = write(start: Int, end: Int) | stop

// `given` is how many bytes have been given out.
type JobQueue {
  given: Int = 0,
  written: Int = 0,
  sum: u32 = 0,
  stretches: ProofOnly<List<(Int, Int)>> = proof_only([]),  // those that have been given out
}
  // Each byte before `given` is in exactly one job, and no other byte is in any.
  claim @given >= 0 and every at: Int {
    @stretches.count(((start, end)) => start <= at < end) == Int(0 <= at < @given)
  }
  claim every method except [next] { @stretches == old @stretches }

locked port Jobs = JobQueue { next, end_write, written_size, checksum }

fn JobQueue.next(edit self, file: Contents, piece_size: Size) -> Job {
  claim @stretches
    == if result is :write(start, end) { old @stretches + [(start, end)] } else { old @stretches }

  // It says to stop exactly when the whole body has been given out, and no job is empty or goes
  // past it.
  claim (result is :stop) == (old @given >= file.body_size())
  claim if result is :write(start, end) { start < end <= file.body_size() }

  if @given >= file.body_size() { return :stop }

  start = @given
  @given = file.next_break((start + 1).round_up(piece_size))
  @stretches = proof_only(@stretches + [(start, @given)])
  :write(start, @given)
}

fn JobQueue.end_write(edit self, size: Int, share: u32) {
  @written += size
  @sum ^= share
}

fn JobQueue.written_size(self) -> Int { @written }
fn JobQueue.checksum(self) -> u32 { @sum }
