// Saves a file, all or nothing, or prints it.
//
// Running out of memory ends a run at once, unless that's in an isolated task. So whatever takes
// memory is either isolated, or done before there's a hidden file to remove.
import cores
import file_details
import io
import system { Disk, FsError, OpenFile }
import tasks { StopReport }
import ./contents { Contents }
import ./jobs { JobQueue }
import ./stopping
import ./wif_writer { LoomFile }
import ./writers

pub type Output = rows(Contents) | loom(LoomFile)

// Its ends and its picks.
pub spec fn Output.size(self) -> (Int, Int) {
  match self {
    :rows(file) => (file.rows.width(), file.rows.height())
    :loom(file) => file.size()
  }
}

// Whether it has end x on top of pick y.
pub spec fn Output.at(self, x: Int, y: Int) -> Bool {
  match self {
    :rows(file) => file.rows.at(x, y)
    :loom(file) => file.at(x, y)
  }
}

fn Output.write<E>(self, add: fn([u8]) fails E, piece_size: Size) {
  match self {
    :rows(file) => file.write(add, piece_size)
    :loom(file) => file.write(add, piece_size)
  }
}

fn Output.may_be_large(self, piece_size: Size) -> Bool {
  match self {
    :rows(file) => file.size() > 2 * piece_size
    :loom(_) => true
  }
}

// Writes to standard output if there's no path. If the run is told to stop, this doesn't return.
pub fn save(out: Path?, file: Output, piece_size: Size = contents.piece_size) fails io.Error {
  require piece_size > 0

  if out is some(path) and plain_target(path) is some(target) {
    stopping.cancel_at_signal(() => save_file(path, target, file, piece_size))
  } else {
    io.save_or_print(out, add => file.write(add, piece_size))
  }
}

// Returns the plain file that a save would replace or create, behind any links. Anything else gets
// no hidden file: it's either a stream, which may block for ever, or a name that the save refuses.
fn plain_target(path: Path) -> Path? {
  target = file_details.resolve_link(path) catch _ { return none }
  existing = io.stat_no_follow(target) catch _ { return none }
  if existing is some(stat) and stat.kind != :file { none } else { target }
}

fn save_file(path: Path, target: Path, file: Output, piece_size: Size) fails io.Error {
  if not file.may_be_large(piece_size) {
    var bytes = List<u8>()
    file.write(piece => bytes.extend(piece), piece_size)
    return io.save(target, bytes)
  }

  if save_large(target, file, piece_size) { return }

  io.save_or_print(path, add => {
    file.write(piece => {
      stopping.check() catch reason { fail io.error(path, reason) }
      add(piece)
    }, piece_size)
  })
}

// Takes the same steps as `io.save`. It returns false, having done nothing, if it can't start a
// hidden file there, since `io.save_or_print` knows how to word the refusal.
fn save_large(path: Path, file: Output, piece_size: Size) -> Bool {
  // However it ends, the hidden file has become the output, or else it's removed.
  claim after Disk.draft returned :ok(_) { Disk.publish returned :done or Disk.unlink called }

  name = path.name() else return false
  if path.display().ends_with("/") { return false }

  // Starting a writer can't be isolated, but what that takes will be used again.
  if file is :rows(_) {
    cores.each(writers.thread_count, _ => tasks.isolated(() => {})) catch stop {
      fail io.error(path, reason_for(stop))
    }
  }

  :ok(folder) = Disk.open_to_change(:path(path)) else return false
  :ok(draft) = Disk.draft(folder, name.bytes, :writable, none) else return false
  write_and_publish(draft, file, piece_size) catch e {
    _ = Disk.unlink(draft)
    match e {
      FsError(reason) => fail io.error(path, reason)
      StopReport(stop) => fail io.error(path, reason_for(stop))
    }
  }

  io.sync_parent(path)
  true
}

// Unless a writer was only canceled, this ends the run as it would have without the isolation.
fn reason_for(stop: StopReport) -> FsError {
  match stop.reason {
    :canceled | :shutdown => :canceled
    :memory => out_of_memory()
    :panic | :cpu => panic("a writer of the output was stopped")
  }
}

fn write_and_publish(draft: OpenFile, file: Output, piece_size: Size) fails FsError | StopReport {
  // It's only published once its writers have reported all of its body, and it has been synced.
  claim before Disk.publish(_, _, _) {
    last OpenFile.sync returned _ and match file {
      :rows(rows) => JobQueue.written_size returned rows.body_size()
      :loom(_) => writers.write_in_order returned _
    }
  }

  // Nothing is written after that sync, and success means that the file has its name.
  claim before OpenFile.write_at(_, _, _) { not OpenFile.sync called }
  claim if succeeds { Disk.publish returned :done }

  match file {
    :rows(rows) => writers.write_on_threads(draft, rows, piece_size)
    :loom(loom) => tasks.isolated(() => writers.write_in_order(draft, loom, piece_size))
  }

  draft.sync()
  match Disk.publish(draft, even_if_canceled: false, stays_open: false) {
    :done => {}
    :failed(reason) => fail reason
    :canceled => fail FsError.canceled
    :timed_out | :malformed => fail FsError.other
  }
}
