// These tests run the real main on a simulated machine.
import random
import server/scenarios {
  CommandResult, check_all_or_nothing, check_concurrent, read_file, read_file_bytes, run_command,
  write_file,
}
import sim
import ./fixtures {
  cropped, dobby, drawn, forged, listed, noise, random_span, raw_picture, repeat, reversal,
}
import ./sequence { Part }

const twill = "##..##..##\n.##..##..#\n..##..##..\n#..##..##.\n##..##..##\n"

pub fn with_tool(scene: fn()) {
  scenarios.run(main, autostart: false, files: [("twill.txt", twill), ("dot.txt", "#\n")], scene)
}

pub fn refused(exit_code: Int, message: Str) -> CommandResult {
  CommandResult { exit_code, stderr: "weave: {message}\n" }
}

// Packs a design from standard input, and returns it as unpack prints it.
pub fn round_trip(input: [u8]) -> Text {
  expect run_command("pack - -o packed", input: input).exit_code == 0
  result = run_command("unpack packed --text -o -")
  expect result.exit_code == 0 and result.stderr == ""
  result.stdout
}

test "a design is packed into a file and rebuilt from it" with scenarios {
  with_tool(() => {
    expect run_command("pack twill.txt -o twill.weave").exit_code == 0
    expect run_command("unpack twill.weave --text -o again.txt") == CommandResult {}
    expect read_file("again.txt") == twill
  })
}

const customers_twill = "[WIF]\nVersion=1.1\n[WEAVING]\nShafts=7\n[WARP]\nThreads=7\n"
  + "[WEFT]\nThreads=6\n[THREADING]\n1=5\n2=4\n3=3\n4=2\n5=1\n6=4\n7=6\n"
  + "[LIFTPLAN]\n1=1,4,5\n2=3,4\n3=2,3\n4=0\n5=1,2,5\n6=7,5,4,1\n"

test "a loom file is packed and reported as its grid is" with scenarios {
  grid = "##..##.\n.##..#.\n..##...\n.......\n#..##..\n##..##.\n"
  with_tool(() => {
    write_file("twill.wif", customers_twill)
    result = run_command("pack twill.wif -o twill.weave")
    expect result.exit_code == 0 and result.stdout == "" and result.stderr.contains("shafts: 5\n")
    expect run_command("pack - -o grid.weave", input: grid) == result
    expect read_file_bytes("twill.weave") == read_file_bytes("grid.weave")
  })
}

test "a design is written as a loom file, in either layout" with scenarios {
  start = "[WIF]\nVersion=1.1\nDate=April 20, 1997\nDevelopers=weave\nSource Program=weave\n"
    + "[CONTENTS]\nWEAVING=true\nWARP=true\nWEFT=true\nTHREADING=true\n"
  middle = "[WEAVING]\nShafts=5\nTreadles=5\nRising Shed=true\n[WARP]\nThreads=7\n"
    + "[WEFT]\nThreads=6\n[THREADING]\n1=1\n2=2\n3=3\n4=4\n5=1\n6=2\n7=5\n"
  lifts = "1=1,2\n2=2,3\n3=3,4\n4=0\n5=1,4\n"
  treadling = "[TREADLING]\n1=1\n2=2\n3=3\n4=4\n5=5\n6=1\n"
  (options, file) = each(
    ("--wif", "{start}LIFTPLAN=true\n{middle}[LIFTPLAN]\n{lifts}6=1,2\n"),
    ("--wif --tieup", "{start}TIEUP=true\nTREADLING=true\n{middle}[TIEUP]\n{lifts}{treadling}"),
  )

  with_tool(() => {
    _ = run_command("pack - -o twill.weave", input: customers_twill)
    expect run_command("unpack twill.weave {options} -o -") == CommandResult { stdout: file }
    expect run_command("unpack twill.weave {options} -o twill.wif") == CommandResult {}
    expect read_file("twill.wif") == file
  })
}

test "a lift plan has a treadle for each shaft, and a tie-up for each lift" with scenarios {
  with_tool(() => {
    _ = run_command("pack - -o packed", input: "#.\n.#\n##\n")
    expect run_command("unpack packed --wif -o -").stdout.contains("Shafts=2\nTreadles=2\n")
    expect run_command("unpack packed --wif --tieup -o -").stdout.contains("Shafts=2\nTreadles=3\n")
  })
}

test "an untidy loom file with a sinking shed is read" with scenarios {
  cord =
    "\u{feff}; from a customer\r\n\r\n[wif]\r\nversion=1.1\r\n[Notes]\r\nCôtelé, second try\r\n"
      + "[Treadling]\r\n2 = 2\r\n1 = 1\r\n3 = 1, 3 ; two feet\r\n4 =\r\n[LiftPlan]\r\n"
      + "[TieUp]\r\n1=1\r\n2=2,3,2\r\n3=3\r\n"
      + "[Weaving]\r\nrising shed = No\r\nshafts=3\r\ntreadles=4\r\n"
      + "[Warp]\r\nThreads=5\r\nColor=1\r\n[Weft]\r\nThreads=4\r\n"
      + "[Threading]\r\n1=1\r\n2=2\r\n3=3\r\n4=1, 2\r\n5=0\r\n"
  with_tool(() => {
    expect round_trip(cord) == ".##.#\n#...#\n.#..#\n#####\n"
    expect run_command("pack - -o cord.weave", input: cord).stderr.contains("lifts:  4\n")
  })
}

test "a bad loom file is refused, and the output is left alone" with scenarios {
  start = "[WEAVING]\nShafts=2\nTreadles=2\n[WARP]\nThreads=2\n[WEFT]\nThreads="
  (rest, message) = each(
    ("4\n[THREADING]\n1=1\n2=2\n[LIFTPLAN]\n1=1\n2=2\n", "pick 3 is missing from [LIFTPLAN]"),
    ("2\n[THREADING]\n1=1\n2=3\n[LIFTPLAN]\n1=1\n2=2\n", "line 10: shaft 3 isn't from 1 to 2"),
    (
      "3\n[THREADING]\n1=1\n2=2\n[LIFTPLAN]\n1=1\n2=2\n3=1,2\n"
        + "[TIEUP]\n1=2\n2=1\n[TREADLING]\n1=2\n2=2\n3=1,2\n",
      "pick 2: [LIFTPLAN] and [TREADLING] move different shafts",
    ),
  )

  with_tool(() => {
    write_file("bad.wif", start + rest)
    expect run_command("pack bad.wif -o dot.txt") == refused(1, "bad.wif: {message}")
    expect read_file("dot.txt") == "#\n"
  })
}

// These are eleven lines, which only lack [WEAVING].
const three_ends =
  "[WARP]\nThreads=3\n[WEFT]\nThreads=2\n" + "[THREADING]\n1=1\n2=2\n3=2\n[LIFTPLAN]\n1=1\n2=0\n"

test "a slip at Rising Shed is refused" with scenarios {
  weaving = "[WEAVING]\nShafts=2\n"
  misspelled = "expected just Rising Shed, with one plain space"
  (file, message) = each(
    ("{weaving}RisingShed=false\n{three_ends}", "line 3: {misspelled}"),
    ("{three_ends}{weaving}rising\u{a0}shed=false\n", "line 14: {misspelled}"),
    ("{weaving}Rising Shed=false\nRising  Shed=false\n{three_ends}", "line 4: {misspelled}"),
    ("{weaving}[x]=[y]\nRising Shed=false\n{three_ends}", "line 3: expected key=value"),
  )

  with_tool(() => {
    write_file("draft.wif", file)
    expect run_command("pack draft.wif -o cloth.weave") == refused(1, "draft.wif: {message}")
  })
}

test "keys with accents are skipped, like other keys and notes" with scenarios {
  file = "[NOTES]\n[x]=[y]\nRisingShed=true\n"
    + "[WEAVING]\nShafts=2\nRising Shed Note=see above\n RISING SHED = off\n"
    + three_ends.replace("2=2", "Étiquette=1\n2=2")
    + "色=赤\n"
  with_tool(() => {
    write_file("draft.wif", file)
    result = run_command("pack draft.wif -o cloth.weave")
    expect result.stderr.contains("shafts: 2\n") and result.exit_code == 0 and result.stdout == ""
    expect run_command("unpack cloth.weave --text -o -") == CommandResult { stdout: ".##\n###\n" }

    write_file("draft.wif", "[WEAVING]\nShafts=2\n" + three_ends.replace("2=2", "\u{a0}2=2"))
    expect run_command("pack draft.wif -o cloth.weave")
      == refused(1, "draft.wif: end 2 is missing from [THREADING], or line 9 is malformed")
  })
}

// Saves a file in place, a second later, as `cp` would.
fn overwrite(path: Path, contents: [u8]) {
  scenarios.wait(1s)
  scenarios.main_host().run_function(() => {
    {
      file = io.open_to_write(path)
      file.resize(0)
      file.write_at(0, contents)
    } catch e {
      panic("{e}")
    }
  })
}

// Packs "design" as "out", and pauses for `meanwhile` before this file operation, if it gets there.
fn pack_with_pause(operation: Int, meanwhile: concurrent fn()) -> (CommandResult, Bool) {
  (result, pause) = sim.pause_at_file_operation(
    operation,
    1m,
    () => run_command("pack design -o out"),
    _ => meanwhile(),
  )

  (result, pause is not none)
}

type DesignFormat = raw_picture | plain_picture | text | loom

// A design with this digit for every crossing. With 100 picks or more, it takes several reads.
fn solid(format: DesignFormat, digit: Str, picks: Size) -> Text {
  match format {
    :raw_picture => "P4 480 {picks}\n" + digit.repeat(60 * picks)
    :plain_picture => "P1 60 {picks}\n" + digit.repeat(60 * picks)
    :text => "{digit.repeat(60)}\n".repeat(picks)
    :loom => "[WEAVING]\nShafts=1\n[WARP]\nThreads=1\n[WEFT]\nThreads={picks}\n[THREADING]\n1=1\n"
      + "[LIFTPLAN]\n"
      + List.filled_by(picks, y => "{y + 1}={digit.pad_start(60)}\n").join("")
  }
}

// Each is a design, and what it's overwritten with.
fn changes() -> List<(Text, Text)> {
  (white, black) = ("P1 200 200\n" + "0".repeat(40_000), "P1 200 200\n" + "1".repeat(40_000))
  var pairs: List<(Text, Text)> = [(white, black)]
  for format in DesignFormat.all {
    before = solid(format, "0", 200)
    pairs.push((before, ""))
    for (digit, picks) in [("1", 200), ("1", 300), ("1", 100), ("x", 200)] {
      pairs.push((before, solid(format, digit, picks)))
    }
  }

  pairs
}

test "whenever a design is saved, it packs as the old one or the new one, or is refused"
    with scenarios {
  (before, after) = each(changes())
  with_tool(() => {
    undisturbed = [after, before].map(design => {
      write_file("design", design)
      write_file("out", "old")
      (run_command("pack design -o out"), read_file_bytes("out"))
    })

    var outcomes = List<(CommandResult, List<u8>?)>()
    loop {
      write_file("design", before)
      write_file("out", "old")
      (result, has_paused) = pack_with_pause(outcomes.size + 1, () => overwrite("design", after))
      if not has_paused { break }
      outcomes.push((result, read_file_bytes("out")))
    }

    // The save comes before the reads, then among them, and then after them.
    outcomes.dedup()
    refusal = refused(2, "design: it changed while it was being read")
    expect outcomes == [undisturbed[0], (refusal, some(copy "old".bytes)), undisturbed[1]]
  })
}

test "a damaged packed file is refused, and the output is left alone" with scenarios {
  with_tool(() => {
    _ = run_command("pack twill.txt -o packed")
    file = read_file_bytes("packed") else panic("pack wrote it")
    write_file("packed", file[..file.size - 1])
    expect run_command("unpack packed -o dot.txt")
      == refused(1, "packed: it's damaged or cut short")
    expect run_command("unpack packed --ends 1 -o dot.txt")
      == refused(1, "packed: it's damaged or cut short")
    expect run_command("show packed") == refused(1, "packed: it's damaged or cut short")
    expect run_command("unpack twill.txt -o dot.txt")
      == refused(1, "twill.txt: it isn't a packed design")
    expect read_file("dot.txt") == "#\n"
  })
}

test "a file with two shafts for identical ends isn't reported, but can be repacked"
    with scenarios {
  with_tool(() => {
    write_file("forged", forged(listed([0, 1]), listed([0]), drawn(["#", "#"])))
    expect run_command("show forged")
      == refused(1, "forged: it has shafts or lifts to spare, so unpack it and pack it again")
    for options in ["--wif", "--wif --tieup", "--wif --ends 1"] {
      expect run_command("unpack forged {options} -o -") == run_command("show forged")
    }

    expect run_command("unpack forged -o design") == CommandResult {}
    expect run_command("pack design -o packed").stderr.contains("shafts: 1\n")
  })
}

// It has every kind of part, and may leave some groups out.
fn any_sequence(group_count: Size, seed: u64) -> Part {
  var rng = random.new(seed)
  groups = List.filled_by(4, _ => Size(rng.below(group_count)))
  repeat([listed(groups[..2]), reversal([:straight(groups[2], groups[3])], :point)], 12)
}

test "show reports just the files with the fewest shafts and lifts" (seed: u64) with scenarios {
  (shafts, lifts) = (each(1..=4), each(1..=4))
  (warp, weft) = (any_sequence(shafts, seed +% 1), any_sequence(lifts, seed +% 2))
  crossings = noise(lifts, shafts, seed)
  (ends, picks) = (sequence.expand([warp]).list(), sequence.expand([weft]).list())
  columns = ends.map(shaft => picks.map(lift => crossings.bit(lift, shaft)))
  rows = picks.map(lift => ends.map(shaft => crossings.bit(lift, shaft)))
  with_tool(() => {
    result = run_command("show -", input: forged(warp, weft, crossings))
    if Set.of(columns).size == shafts and Set.of(rows).size == lifts {
      expect result.exit_code == 0 and result.stdout.contains("shafts: {shafts}\nlifts:  {lifts}\n")
    } else {
      expect result.exit_code == 1 and result.stdout == ""
    }
  })
}

test "a fabric that's too large for any file is refused" with scenarios {
  (ends, picks) = (1 << 56, 1 << 56)
  file = forged(repeat([listed([0])], ends), repeat([listed([0])], picks), drawn(["#"]))
  with_tool(() => {
    expect run_command("unpack - --text -o dot.txt", input: file)
      == refused(3, "couldn't write the output: the design is too large for any file")
  })
}

const cloth = "##..##...##\n.##..##.##.\n..##..###..\n#..##..#..#\n".repeat(2) + "..##..###..\n"

fn with_packed_cloth(scene: fn()) {
  with_tool(() => {
    write_file("cloth.txt", cloth)
    result = run_command("pack cloth.txt -o cloth.weave")
    expect result.exit_code == 0 and result.stdout == ""
    scene()
  })
}

test "a sample is unpacked in each form" with scenarios {
  start = "[WIF]\nVersion=1.1\nDate=April 20, 1997\nDevelopers=weave\nSource Program=weave\n"
    + "[CONTENTS]\nWEAVING=true\nWARP=true\nWEFT=true\nTHREADING=true\n"
  middle = "[WEAVING]\nShafts=4\nTreadles=4\nRising Shed=true\n[WARP]\nThreads=6\n"
    + "[WEFT]\nThreads=5\n[THREADING]\n1=1\n2=2\n3=3\n4=4\n5=3\n6=2\n"
  lifts = "1=1,2\n2=2,3\n3=3,4\n4=1,4\n"
  treadling = "[TREADLING]\n1=1\n2=2\n3=3\n4=4\n5=3\n"
  (options, file) = each(
    ("--ends 3-10 --picks 2-4 --text", "#..##.##\n##..###.\n.##..#..\n"),
    ("--picks 9 --text", "..##..###..\n"),
    ("--ends 11 --text", "#\n.\n.\n#\n#\n.\n.\n#\n.\n"),
    ("--ends 1-11 --picks 1-9 --text", cloth),
    ("--ends 3-7 --picks 4-5", "P4\n5 2\n`0"),
    ("--ends 5-10 --picks 5-9 --wif", "{start}LIFTPLAN=true\n{middle}[LIFTPLAN]\n{lifts}5=3,4\n"),
    (
      "--ends 5-10 --picks 5-9 --wif --tieup",
      "{start}TIEUP=true\nTREADLING=true\n{middle}[TIEUP]\n{lifts}{treadling}",
    ),
  )

  with_packed_cloth(() => {
    expect run_command("unpack cloth.weave {options} -o -") == CommandResult { stdout: file }
  })
}

test "any sample is written as if it had been cut out by hand" (seed: u64) with scenarios {
  var rng = random.new(seed)
  design = dobby(1 + rng.below(70), 1 + rng.below(70), 9, 6, seed)
  (ends, picks) = (random_span(design.width, edit rng), random_span(design.height(), edit rng))
  options = "--ends {ends.start + 1}-{ends.end} --picks {picks.start + 1}-{picks.end}"
  with_tool(() => {
    _ = run_command("pack - -o whole", input: raw_picture(design))
    _ = run_command("pack - -o by_hand", input: raw_picture(cropped(design, ends, picks)))
    for command in ["unpack", "unpack --text", "unpack --wif", "unpack --wif --tieup"] {
      expect run_command("{command} whole {options} -o sample") == CommandResult {}
      expect run_command("{command} by_hand -o expected") == CommandResult {}
      expect read_file_bytes("sample") == read_file_bytes("expected")
    }
  })
}

test "a range that doesn't fit is refused, and nothing is written" with scenarios {
  command = each("unpack", "unpack --text", "unpack --wif", "unpack --wif --tieup")
  (options, message) = each(
    ("--ends 5-12", "--ends goes past the design's edge: it has 11 ends\n"),
    ("--ends 12 --picks 1", "it has 11 ends\n"),
    ("--ends 1-11 --picks 9-10", "--picks goes past the design's edge: it has 9 picks\n"),
    ("--picks 1-99999999999999999999", "it has 9 picks\n"),
    ("--picks 4-2", "FIRST-LAST"),
    ("--ends 0-3", "FIRST-LAST"),
    ("--ends -3", "FIRST-LAST"),
    ("--ends=", "FIRST-LAST"),
    ("--picks 1,2", "FIRST-LAST"),
  )

  with_packed_cloth(() => {
    for out in ["-", "dot.txt", "new"] {
      result = run_command("{command} cloth.weave {options} -o {out}")
      expect result.exit_code == 2 and result.stdout == "" and result.stderr.contains(message)
    }

    expect read_file("dot.txt") == "#\n" and read_file("new") is none
  })
}

test "a sample doesn't replace its named design" with scenarios {
  with_packed_cloth(() => {
    expect run_command("unpack cloth.weave --picks 1 --text -o cloth.weave")
      == refused(2, "cloth.weave is both the input and the output")
    expect run_command("unpack cloth.weave --text -o -") == CommandResult { stdout: cloth }
  })
}

test "only a sample's own size can be too large" with scenarios {
  size = Size.largest()
  threads = repeat([listed([0, 1, 1])], size)  // The last thread starts a new repeat.
  corner = "--ends {size - 3}-{size} --picks {size - 1}-{size}"
  with_tool(() => {
    write_file("huge", forged(threads, threads, drawn(["#.", ".#"])))
    expect run_command("unpack huge {corner} --text -o -").stdout == ".##.\n#..#\n"
    expect round_trip(run_command("unpack huge {corner} --wif -o -").stdout) == ".##.\n#..#\n"
    expect run_command("unpack huge --ends 1-2 --picks 2-{size} -o -")
      == refused(3, "couldn't write the output: the design is too large for any file")
    expect run_command("unpack huge --ends 1 --picks {size + 1} -o -")
      == refused(2, "--picks goes past the design's edge: it has {size} picks")
  })
}

test "a wrong command line is refused" with scenarios {
  with_tool(() => {
    for command in ["", "weave", "pack twill.txt", "show"] {
      expect run_command(command).exit_code == 2
    }

    expect run_command("--help").stdout.starts_with("usage: weave COMMAND")
  })
}

test "options that don't go together are refused" with scenarios {
  options = each("--wif --text", "--tieup", "--tieup --text", "--wif --tieup --text")
  with_tool(() => {
    _ = run_command("pack twill.txt -o packed")
    result = run_command("unpack packed {options} -o dot.txt")
    expect result.exit_code == 2 and result.stderr.contains("--wif")
    expect read_file("dot.txt") == "#\n"
  })
}

test "wrong file names are refused" with scenarios {
  with_tool(() => {
    expect run_command("pack x -o y") == refused(2, "x: no such file or folder")
    expect run_command("unpack x -o y") == refused(2, "x: no such file or folder")
    expect run_command("pack twill.txt -o ./twill.txt")
      == refused(2, "./twill.txt is both the input and the output")
    _ = run_command("pack twill.txt -o packed")
    expect run_command("unpack packed -o packed")
      == refused(2, "packed is both the input and the output")
    expect run_command("pack twill.txt -o x/y")
      == refused(3, "couldn't write the output: x/y: no such file or folder")
    expect read_file("twill.txt") == twill
  })
}

test "the exit code says whether the input or the output has the bad name" with scenarios {
  (command, input) = each(("pack", "twill.txt"), ("unpack", "packed"), ("unpack --wif", "packed"))
  name = each("x/y", "dot.txt/y", ".", "x".repeat(300), "x/".repeat(3000), "locked/file")
  with_tool(() => {
    _ = run_command("pack twill.txt -o packed")
    write_file("locked/file", twill)
    scenarios.main_host().edit_disk(disk => { disk.denied = ["locked", "locked/file"] })
    expect run_command("{command} {name} -o dot.txt").exit_code == 2
    expect run_command("{command} {input} -o {name}").exit_code == 3
  })
}

test "whatever fails, an output is the old file or the new one" with scenarios {
  command = each("pack twill.txt -o dot.txt", "unpack packed -o dot.txt")
  with_tool(() => {
    _ = run_command("pack twill.txt -o packed")
    check_all_or_nothing(command)
  })
}

table Concurrent | arguments: Str {
  pack_twill     | "pack twill.txt -o packed"
  pack_dot       | "pack dot.txt -o packed"
  unpack         | "unpack packed --text -o -"
}

test "two commands at once act as if one ran after the other" (
  first: Concurrent,
  second: Concurrent,
) with scenarios {
  with_tool(() => {
    _ = run_command("pack dot.txt -o packed")
    check_concurrent(first.arguments, second.arguments)
  })
}
