// Reads an input, on all cores if it's a large file.
//
// A design's rows are read for as long as they're evenly spaced and well formed. Whatever is left,
// including any mistake, is for the format's own reader. That goes in rounds. Each core looks up a
// batch of rows among the lifts of the earlier rounds, and then the batches are added in order, so
// lifts get the same numbers as from one reader.
import cores
import io
import system { FileTime, Stdin }
import ./factors { Batch, Factorizer }
import ./matrix
import ./packed
import ./text_grid

// How many bytes a core takes at once, unless a test says otherwise.
pub const batch_size = 1 << 20

// A read is small enough to stay in the core's own cache.
const reads_per_batch = 8

// A packed file's pieces are large enough to get huge pages.
const batches_per_piece = 8

// Once this many bytes of rows are kept, huge pages save more time than they waste memory.
const huge_page_threshold = 10 << 20

// Rounds start short, because every batch of a round has to keep its own copy of a new lift.
const first_round_batches = 4
const max_round_batches = 64

// Some editors start a text file with this.
pub const byte_order_mark = "\u{feff}"

// The reader only works while its file is open.
pub data Input { reader: io.Reader, file: read io.File?, batch_size: Size = batch_size }

pub data Changed {}

// Opens standard input if there's no path, and returns none if that has to be read in order.
pub fn open(path: Path?) -> io.File? {
  if path is some(named) { io.open(named) } else { io.open_stdin() }
}

pub fn Input.of(file: io.File?) -> Input {
  opened = file else return Input { reader: io.stdin(), file: none }
  Input { reader: opened.reader(), file: opened }
}

// Fails with `Changed` if the file's size or time changes before `parse` is done. That overrides
// its own failure, since a mixture of two good files may be malformed.
pub fn read_unchanged<T: Owned, E>(
  path: Path?,
  parse: fn(take Input) -> T fails E | io.Error,
) -> T {
  file = open(path)
  before = version_of(file)
  parsed = parse(Input.of(file)) catch e {
    if version_of(file) != before { fail Changed {} }
    fail e
  }

  if version_of(file) != before { fail Changed {} }
  parsed
}

// A pipe has none, since its time changes with each write.
fn version_of(file: io.File?) -> (Int, FileTime)? {
  stat = if file is some(opened) { opened.stat() } else { try stat_stdin() }
  if stat.kind is :file { (stat.size, stat.modified) } else { none }
}

// Describes what the path names, or else the file on standard input. That's none for a stream, such
// as a terminal or a socket, which may well be the output too.
pub fn stat_of(path: Path?) -> io.Stat? {
  if path is some(named) { return io.stat(named) }

  stat = try stat_stdin()
  if stat.kind is :file { stat } else { none }
}

// `Stdin` doesn't describe a file that's open for writing too, or has been partly read.
fn stat_stdin() -> io.Stat? {
  if Stdin.stat_file() is :ok(stat) { stat } else { io.stat("/dev/stdin") }
}

// Returns the file if it can be read at any offset, and is large enough to be worth the cores.
pub fn Input.large_file(self) -> read io.File? {
  if (@reader.size() else 0) >= 2 * @batch_size { @file } else { none }
}

// Returns all of a packed file, in pieces for `packed.decode`. It refuses another kind unread.
pub fn Input.read_packed(take self) -> List<List<u8>> {
  _ = @reader.fill(packed.max_header_size)
  if not @reader.buffered().starts_with(packed.magic) { fail packed.Refusal.not_packed }
  if @large_file() is none { return [(take @reader).read_all()] }

  size = @reader.size() else panic("a large file has a size")
  first_bytes = @reader.buffered().first_items(packed.max_header_size)
  bounds = packed.piece_bounds(first_bytes, size, batches_per_piece * @batch_size)
  file = @large_file() else panic("it was just seen")
  cores.map(List.filled_by(bounds.size - 1, i => i), i => {
    // As with a Reader, a file that has become shorter is busy.
    file.read_exact(bounds[i], bounds[i + 1] - bounds[i]) else fail file.error(:busy)
  })
}

// How a row is stored: as bits, or as a line of text with this ending.
pub type Encoding = bits | line(ending: Text)

// Adds up to `max_rows` rows from the reader's position, moves past them, and returns their number.
pub fn Input.read_rows(
  edit self,
  encoding: Encoding,
  max_rows: Size,
  edit factorizer: Factorizer,
) -> Size {
  file = @large_file() else return 0
  stride = match encoding {
    :bits => matrix.size_for(factorizer.ends())
    :line(ending) => factorizer.ends() + ending.size
  }

  rows = Rows { encoding, start: @reader.position(), stride }
  count = min(max_rows, ((@reader.size() else 0) - rows.start) / stride)
  done = rows.read_rounds(file, count, max(1, @batch_size / stride), edit factorizer)
  _ = @reader.seek(rows.start + done * stride)
  done
}

type Rows { encoding: Encoding, start: Size, stride: Size }

fn Rows.read_rounds(
  self,
  file: io.File,
  count: Size,
  batch_rows: Size,
  edit factorizer: Factorizer,
) -> Size {
  var done: Size = 0, round_batches = first_round_batches
  while done < count {
    batch_count = min(round_batches, (count - done).ceil_div(batch_rows))
    firsts = List.filled_by(batch_count, i => done + i * batch_rows)
    batches = cores.map(firsts, first => {
      @read_batch(file, first, min(first + batch_rows, count), factorizer)
    })

    for batch in take batches {
      is_whole = batch.size() == min(batch_rows, count - done)
      done += batch.size()
      factorizer.add_batch(batch)
      if not is_whole { return done }
    }

    factorizer.reserve(count - done)
    if factorizer.kept_size() >= huge_page_threshold { cores.use_huge_pages() }
    round_batches = min(2 * round_batches, max_round_batches)
  }

  done
}

// Returns the rows from `first` up to `end`, or fewer if it meets a bad one or the file's end.
fn Rows.read_batch(self, file: io.File, first: Size, end: Size, known: Factorizer) -> Batch {
  claim if succeeds { result.is_for(known) }

  read_rows = (end - first).ceil_div(reads_per_batch)
  var buffer = List.filled(read_rows * @stride, u8(0)), parsed = List<u8>()
  var batch = known.new_batch(end - first)
  for y in first..end by read_rows {
    edit bytes = buffer.first_items((end - y) * @stride)
    if file.read_at(@start + y * @stride, edit bytes) < bytes.size { break }

    match @encoding {
      :bits => {
        matrix.clear_paddings(edit bytes, known.ends())
        batch.add_picks(bytes, known)
      }
      :line(ending) => {
        if not text_grid.parse_lines(bytes, known.ends(), ending, edit parsed) { break }
        batch.add_picks(parsed, known)
      }
    }
  }

  batch.shrink()
  batch
}
