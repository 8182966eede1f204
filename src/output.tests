// These tests save a small file in tiny pieces, so that it takes the path of a large one.
import crc
import file_details
import server/scenarios {
  CommandResult, check_all_or_nothing, check_concurrent, read_file_bytes, run_command,
  set_disk_fault, start_command,
}
import sim
import sockets { FakeSignals }
import system { FakeDisk }
import unix { SignalKind }
import ./columns
import ./fixtures { drawn, factorize, noise, packed_bytes, rows_of, text_of }
import ./packed
import ./threads { Threads }

fn noisy_grid(picks: Size) -> Output {
  :rows(Contents { rows: rows_of(noise(11, picks, 1)), form: :text, has_checksum: true })
}

fn noisy_loom_file(picks: Size) -> Output {
  design = packed.decode([packed_bytes(factorize(noise(5, picks, 1)))]) catch _ {
    panic("it's sound")
  }

  :loom(LoomFile.new(design, :lift_plan))
}

// Its command line is `NAME PICKS`, and then `--wif` for a loom file.
fn save_noise() -> u8 {
  arguments = Env.args()
  [name, count, ..] = arguments else return 2
  picks = count.to_int() else return 2
  if picks < 1 { return 2 }

  (file, piece_size) = if arguments is [_, _, "--wif"] {
    (noisy_loom_file(picks), 1)
  } else {
    (noisy_grid(picks), 8)
  }

  save("{name}", file, piece_size) catch e { return io.report(3, "{e}") }

  0
}

fn saved_noise(height: Size) -> List<u8> {
  text = text_of(noise(11, height, 1), "#", ".")
  concat([text, crc.crc32c(0, text).le_bytes()])
}

fn with_tool(scene: fn()) {
  scenarios.run(save_noise, autostart: false, files: [("old", "old"), ("folder/file", "")], scene)
}

// The contents of every file, hidden or not. Folders and links have none.
fn all_files() -> Map<Text, List<u8>?> {
  entries = scenarios.main_host().run_function(() => {
    io.walk(".", _ => true) catch e { panic("{e}") }
  })

  Map.of(entries, entry => {
    (entry.name, if entry.stat.kind is :file { read_file_bytes(entry.name) } else { none })
  })
}

fn make_link(target: Str) {
  scenarios.main_host().run_function(() => {
    file_details.make_symlink(system.any_path(target), "link") catch e { panic("{e}") }
  })
}

const requests_to_stop: List<SignalKind> = [:int, :term, :hup, :quit, :xcpu]

test "a file that's written by several threads has all its bytes" with scenarios {
  (name, height) = (each("new", "old"), each(1, 2, 20, 600))
  with_tool(() => {
    expect run_command("{name} {height}") == CommandResult {}
    expect read_file_bytes(name) == saved_noise(height)
  })
}

test "a large file is refused where a small one is, in the same words" with scenarios {
  name = each("folder", "missing/file", "old/file", "new/", "old/", "new/.")
  with_tool(() => {
    refusal = run_command("{name} 1")
    expect refusal.exit_code == 3 and run_command("{name} 20") == refusal
  })
}

test "a large file is refused behind a link as a small one is" with scenarios {
  target = each("folder", "missing/file", "old/file", "new/", "old/", "link")
  with_tool(() => {
    make_link(target)
    refusal = run_command("link 1")
    expect refusal.exit_code == 3 and run_command("link 20") == refusal
  })
}

test "whatever fails, a large file is the old one or the new one" with scenarios {
  name = each("old", "link")
  with_tool(() => {
    make_link("folder/file")
    check_all_or_nothing("{name} 7")
  })
}

test "two large saves at once act as if one ran after the other" with scenarios {
  with_tool(() => check_concurrent("old 7", "old 3"))
}

// Its few rows are all kept, so each piece is a job, and syncs come between them.
fn stripes() -> Contents {
  order = Threads.of(List.filled_by(100, y => Size(y % 2)))
  Contents { rows: columns.Columns.new(drawn(["#.", ".#"]), order), form: :text }
}

test "a sync that fails partway fails the save, though the last one would pass"
    with Fs, Disk, FileInfo, FileControl = FakeDisk.new(), Signals = FakeSignals.new() {
  io.save("cloth", "old")
  Disk.sync.answer_next(:failed(:full))
  expect save("cloth", :rows(stripes()), piece_size: 8) fails io.Error { reason: :full, .. }
  expect io.read("cloth") == "old" and io.list_names(".") == ["cloth"]

  save("cloth", :rows(stripes()), piece_size: 8)
  expect io.read("cloth") == "#.\n.#\n".repeat(50)
}

test "a save that's stopped at any time leaves just the old file or the new one" with scenarios {
  signal = each(requests_to_stop)
  (name, target) =
    each(("new", "new"), ("old", "old"), ("link", "folder/file"), ("link", "folder/new"))

  (height, syncs_done) = (each(1, 600), each(0..4))
  with_tool(() => {
    if name == "link" { make_link(target) }
    before = all_files()
    var after = copy before
    after[target] = saved_noise(height)

    // Only syncs take any time here, so the signal comes during each of them in turn.
    set_disk_fault(:slow(200ms))
    run = start_command("{name} {height}")
    scenarios.wait(100ms + 200ms * syncs_done)
    if run.exit_code() == 0 and syncs_done > 0 { return }

    run.signal(signal)
    expect run.wait_for_exit(1s) == Int(signal.exit_code()) and run.stderr() == ""

    // A large file is far from whole at its first sync.
    may_be_whole = height == 1 or syncs_done > 0
    expect all_files() == before or (may_be_whole and all_files() == after)
  })
}

// How many pieces of the real size an ordinary disk takes in a second.
const pieces_per_second = 100_000_000 / contents.piece_size

// Reserved space reads as zeros, and text has none.
fn pieces_in_hidden_file() -> Int {
  hidden = all_files().filter_map((name, bytes) => if name.starts_with(".") { bytes } else { none })
  hidden.sum(bytes => bytes.count(byte => byte != 0)) / 8
}

test "writing doesn't run far ahead of a disk that has stalled" with scenarios {
  with_tool(() => {
    set_disk_fault(:slow(10s))
    run = start_command("new 600")
    scenarios.wait(1s)
    expect 0 < pieces_in_hidden_file() <= pieces_per_second
    run.signal(:kill)
  })
}

// A signal can't interrupt a sync. The shortest of these files is one job, and the others several.
test "no sync of a large file has more than a second's work" with scenarios {
  (name, height) = (each("new", "link"), each(500, 1100, 2500))
  with_tool(() => {
    make_link("new")
    set_disk_fault(:slow(1s))
    run = start_command("{name} {height}")
    scenarios.wait(500ms)

    var pieces_before = 0
    while run.exit_code() is none {
      pieces = pieces_in_hidden_file()
      expect pieces - pieces_before <= pieces_per_second
      pieces_before = pieces
      scenarios.wait(1s)
    }

    expect run.exit_code() == 0 and read_file_bytes("new") == saved_noise(height)
  })
}

test "a loom file that's saved in many pieces has all its bytes" with scenarios {
  with_tool(() => {
    expect run_command("old 40 --wif") == CommandResult {}
    expect read_file_bytes("old") == noisy_loom_file(40).to_bytes()
  })
}

test "whatever fails, a loom file is the old one or the new one" with scenarios {
  with_tool(() => check_all_or_nothing("old 4 --wif"))
}

test "two saves of a loom file at once act as if one ran after the other" with scenarios {
  with_tool(() => check_concurrent("old 4 --wif", "old 2 --wif"))
}

test "a loom file waits for a slow disk, and leaves nothing if it's stopped" with scenarios {
  signal = each(requests_to_stop)
  with_tool(() => {
    before = all_files()
    set_disk_fault(:slow(200ms))
    run = start_command("old 600 --wif")
    scenarios.wait(100ms)
    expect 0 < pieces_in_hidden_file() <= pieces_per_second
    run.signal(signal)
    expect run.wait_for_exit(1s) == Int(signal.exit_code()) and run.stderr() == ""
    expect all_files() == before
  })
}

// Saves a file as "cloth" within this many bytes of memory, and returns false if they run out.
fn save_within(memory: Int, file: Output, piece_size: Size) -> Bool {
  tasks.isolated(
    limits: tasks.Limits { memory },
    f: () => save("cloth", file, piece_size),
  ) catch tasks.StopReport { reason: :memory, .. } {
    return false
  }

  true
}

// Far smaller steps can run out in the task that waits for the writers, a gap that README.md gives.
test "as its memory is raised, each kind of save leaves the old file until it gives the new one"
    with Fs, Disk, FileInfo, FileControl = FakeDisk.new(), Signals = FakeSignals.new() {
  sim.allow_panics(1000)
  (file, piece_size, step) = each(
    (Output.rows(Contents { rows: rows_of(noise(300, 600, 1)), form: :text }), 100_000, 20_000),
    (Output.rows(Contents { rows: rows_of(noise(300, 700, 1)), form: :text }), 100_000, 20_000),
    (noisy_loom_file(12_000), 100_000, 20_000),
    (noisy_loom_file(100_000), contents.piece_size, 200_000),
  )

  whole = file.to_bytes(piece_size)
  io.save("cloth", "old")

  var memory = step
  while not save_within(memory, file, piece_size) {
    expect io.read("cloth") == "old" and io.list_names(".") == ["cloth"]
    memory += step
  }

  expect memory > step and io.read("cloth") == whole and io.list_names(".") == ["cloth"]
}
