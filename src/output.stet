// Saves a file, all or nothing, or prints it.
//
// A file is first written under a hidden name beside the output. It only gets the output's name
// once it's whole and synced, and otherwise it's removed.
//
// Running out of memory ends a run at once, unless that's in an isolated task. So whatever takes
// memory is either isolated, or done before there's a hidden file to remove.
import file_details
import io
import system { Disk, FsError, OpenFile }
import tasks { StopReport }
import ./contents { Contents }
import ./jobs { JobQueue }
import ./stopping
import ./wif_writer { LoomFile }
import ./writers

pub type Output = rows(Contents) | loom(LoomFile)

// Its ends and its picks.
pub spec fn Output.size(self) -> (Int, Int) {
  match self {
    :rows(file) => (file.rows.width(), file.rows.height())
    :loom(file) => file.size()
  }
}

// Whether it has end x on top of pick y.
pub spec fn Output.at(self, x: Int, y: Int) -> Bool {
  match self {
    :rows(file) => file.rows.at(x, y)
    :loom(file) => file.at(x, y)
  }
}

fn Output.write<E>(self, add: fn([u8]) fails E, piece_size: Size) {
  match self {
    :rows(file) => file.write(add, piece_size)
    :loom(file) => file.write(add, piece_size)
  }
}

pub fn Output.to_bytes(self, piece_size: Size = contents.piece_size) -> List<u8> {
  var bytes = List<u8>()
  @write(piece => bytes.extend(piece), piece_size)
  bytes
}

fn Output.is_known_to_be_small(self, piece_size: Size) -> Bool {
  match self {
    :rows(file) => file.size() <= 2 * piece_size
    :loom(_) => false  // Its size isn't known until it has been written.
  }
}

// Writes to standard output if there's no path. If the run is told to stop, this doesn't return.
pub fn save(out: Path?, file: Output, piece_size: Size = contents.piece_size) fails io.Error {
  require piece_size > 0

  if out is some(path) and Destination.of(path) is some(to) {
    stopping.cancel_at_signal(() => save_file(to, file, piece_size))
  } else {
    io.save_or_print(out, add => file.write(add, piece_size))
  }
}

// A regular file that a save replaces or creates.
type Destination {
  given: Path,     // as the user named it, which may be a link
  resolved: Path,  // the file itself, behind any links
}

// Anything else gets no hidden file: it's either a stream, which may block for ever, or a name that
// the save refuses.
fn Destination.of(given: Path) -> Destination? {
  resolved = file_details.resolve_link(given) catch _ { return none }
  existing = io.stat_no_follow(resolved) catch _ { return none }
  if existing is some(stat) and stat.kind != :file { return none }
  Destination { given, resolved }
}

fn save_file(to: Destination, file: Output, piece_size: Size) fails io.Error {
  if file.is_known_to_be_small(piece_size) {
    return io.save(to.resolved, file.to_bytes(piece_size))
  }

  save_in_pieces(to.resolved, file, piece_size) catch e {
    match e {
      NoHiddenFile(_) => leave_to_io(to.given, file, piece_size)
      io.Error(error) => fail error
      FsError(reason) => fail io.error(to.resolved, reason)
      StopReport(stop) => fail io.error(to.resolved, reason_for(stop))
    }
  }
}

// This is for a path at which no hidden file could be created. The io library nearly always refuses
// it too, and says why in the same words as for a small file.
fn leave_to_io(path: Path, file: Output, piece_size: Size) fails io.Error {
  io.save_or_print(path, add => {
    file.write(piece => {
      stopping.check() catch reason { fail io.error(path, reason) }
      add(piece)
    }, piece_size)
  })
}

// Unless a writer was only canceled, this ends the run as it would have without the isolation.
fn reason_for(stop: StopReport) -> FsError {
  match stop.reason {
    :canceled | :shutdown => :canceled
    :memory => out_of_memory()
    :panic | :cpu => panic("a writer of the output was stopped")
  }
}

// Takes the same steps as `io.save`, but with our own writers, and never holds all of the bytes.
fn save_in_pieces(path: Path, file: Output, piece_size: Size) {
  // However it ends, the hidden file has become the output, or else it's removed.
  claim after Disk.draft returned :ok(_) { Disk.publish returned :done or Disk.unlink called }

  if file is :rows(_) { writers.prepare_threads() }
  hidden = HiddenFile.beside(path) else fail NoHiddenFile {}
  write_and_publish(hidden.file, file, piece_size) catch e {
    _ = Disk.unlink(hidden.file)
    fail e
  }

  io.sync_parent(path)
}

// The folder has to stay open for as long as the file is.
type HiddenFile { file: OpenFile, folder: OpenFile }

type NoHiddenFile {}

// Creates an empty file that `Disk.publish` will rename to `path`, or does nothing if it can't.
fn HiddenFile.beside(path: Path) -> HiddenFile? {
  name = try path.name()
  if path.display().ends_with("/") { return none }  // That's a folder's path, but has a name too.

  :ok(folder) = Disk.open_to_change(:path(path)) else return none
  :ok(file) = Disk.draft(folder, name.bytes, :writable, none) else return none
  HiddenFile { file, folder }
}

fn write_and_publish(hidden: OpenFile, file: Output, piece_size: Size) fails FsError | StopReport {
  // It's only published once its writers have reported all of its body, and it has been synced.
  claim before Disk.publish(_, _, _) {
    last OpenFile.sync returned _ and match file {
      :rows(rows) => JobQueue.written_size returned rows.body_size()
      :loom(_) => writers.write_in_order returned _
    }
  }

  // Nothing is written after that sync, and success means that the file has its name.
  claim before OpenFile.write_at(_, _, _) { not OpenFile.sync called }
  claim if succeeds { Disk.publish returned :done }

  match file {
    :rows(rows) => writers.write_on_threads(hidden, rows, piece_size)
    :loom(loom) => tasks.isolated(() => writers.write_in_order(hidden, loom, piece_size))
  }

  hidden.sync()
  match Disk.publish(hidden, even_if_canceled: false, stays_open: false) {
    :done => {}
    :failed(reason) => fail reason
    :canceled => fail FsError.canceled
    :timed_out | :malformed => fail FsError.other
  }
}
