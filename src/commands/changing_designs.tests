// Tests of `pack` on a design whose file is saved while it's being read.
import io
import sim
import server/scenarios { CommandResult, read_file_bytes, run_command, write_file }
import ../main { refused, with_tool }

// Saves a file in place, a second later, as `cp` would.
fn overwrite(path: Path, contents: [u8]) {
  scenarios.wait(1s)
  scenarios.main_host().run_function(() => {
    {
      file = io.open_to_write(path)
      file.resize(0)
      file.write_at(0, contents)
    } catch e {
      panic("{e}")
    }
  })
}

// Packs "design" as "out", and pauses for `meanwhile` before this file operation, if it gets there.
fn pack_with_pause(operation: Int, meanwhile: concurrent fn()) -> (CommandResult, Bool) {
  (result, pause) = sim.pause_at_file_operation(
    operation,
    1m,
    () => run_command("pack design -o out"),
    _ => meanwhile(),
  )

  (result, pause is not none)
}

type DesignFormat = raw_picture | plain_picture | text | loom

// A design with this digit for every crossing. With 100 picks or more, it takes several reads.
fn solid(format: DesignFormat, digit: Str, picks: Size) -> Text {
  match format {
    :raw_picture => "P4 480 {picks}\n" + digit.repeat(60 * picks)
    :plain_picture => "P1 60 {picks}\n" + digit.repeat(60 * picks)
    :text => "{digit.repeat(60)}\n".repeat(picks)
    :loom => "[WEAVING]\nShafts=1\n[WARP]\nThreads=1\n[WEFT]\nThreads={picks}\n[THREADING]\n1=1\n"
      + "[LIFTPLAN]\n"
      + List.filled_by(picks, y => "{y + 1}={digit.pad_start(60)}\n").join("")
  }
}

// Each is a design, and what it's overwritten with.
fn changes() -> List<(Text, Text)> {
  (white, black) = ("P1 200 200\n" + "0".repeat(40_000), "P1 200 200\n" + "1".repeat(40_000))
  var pairs: List<(Text, Text)> = [(white, black)]
  for format in DesignFormat.all {
    before = solid(format, "0", 200)
    pairs.push((before, ""))
    for (digit, picks) in [("1", 200), ("1", 300), ("1", 100), ("x", 200)] {
      pairs.push((before, solid(format, digit, picks)))
    }
  }

  pairs
}

test "whenever a design is saved, it packs as the old one or the new one, or is refused"
    with scenarios {
  (before, after) = each(changes())
  with_tool(() => {
    undisturbed = [after, before].map(design => {
      write_file("design", design)
      write_file("out", "old")
      (run_command("pack design -o out"), read_file_bytes("out"))
    })

    var outcomes = List<(CommandResult, List<u8>?)>()
    loop {
      write_file("design", before)
      write_file("out", "old")
      (result, has_paused) = pack_with_pause(outcomes.size + 1, () => overwrite("design", after))
      if not has_paused { break }
      outcomes.push((result, read_file_bytes("out")))
    }

    // The save comes before the reads, then among them, and then after them.
    outcomes.dedup()
    refusal = refused(2, "design: it changed while it was being read")
    expect outcomes == [undisturbed[0], (refusal, some(copy "old".bytes)), undisturbed[1]]
  })
}
