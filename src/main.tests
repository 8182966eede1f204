// These tests run the real main on a simulated machine.
import random
import server/scenarios {
  CommandResult, check_all_or_nothing, check_concurrent, read_file, read_file_bytes, run_command,
  write_file,
}
import ./fixtures {
  cropped, dobby, drawn, forged, listed, loom_file_header, noise, random_span, raw_picture, repeat,
  reversal,
}
import ./sequence { Part }

const twill = "##..##..##\n.##..##..#\n..##..##..\n#..##..##.\n##..##..##\n"

pub fn with_tool(scene: fn()) {
  scenarios.run(main, autostart: false, files: [("twill.txt", twill), ("dot.txt", "#\n")], scene)
}

pub fn refused(exit_code: Int, message: Str) -> CommandResult {
  CommandResult { exit_code, stderr: "weave: {message}\n" }
}

// Packs a design from standard input, and returns it as unpack prints it.
pub fn round_trip(input: [u8]) -> Text {
  expect run_command("pack - -o packed", input: input).exit_code == 0
  result = run_command("unpack packed --text -o -")
  expect result.exit_code == 0 and result.stderr == ""
  result.stdout
}

test "a design is packed into a file and rebuilt from it" with scenarios {
  with_tool(() => {
    expect run_command("pack twill.txt -o twill.weave").exit_code == 0
    expect run_command("unpack twill.weave --text -o again.txt") == CommandResult {}
    expect read_file("again.txt") == twill
  })
}

test "a damaged packed file is refused, and the output is left alone" with scenarios {
  with_tool(() => {
    _ = run_command("pack twill.txt -o packed")
    file = read_file_bytes("packed") else panic("pack wrote it")
    write_file("packed", file[..file.size - 1])
    expect run_command("unpack packed -o dot.txt")
      == refused(1, "packed: it's damaged or cut short")
    expect run_command("unpack packed --ends 1 -o dot.txt")
      == refused(1, "packed: it's damaged or cut short")
    expect run_command("show packed") == refused(1, "packed: it's damaged or cut short")
    expect run_command("unpack twill.txt -o dot.txt")
      == refused(1, "twill.txt: it isn't a packed design")
    expect read_file("dot.txt") == "#\n"
  })
}

test "a file with two shafts for identical ends isn't reported, but can be repacked"
    with scenarios {
  with_tool(() => {
    write_file("forged", forged(listed([0, 1]), listed([0]), drawn(["#", "#"])))
    expect run_command("show forged")
      == refused(1, "forged: it has shafts or lifts to spare, so unpack it and pack it again")
    for options in ["--wif", "--wif --tieup", "--wif --ends 1"] {
      expect run_command("unpack forged {options} -o -") == run_command("show forged")
    }

    expect run_command("unpack forged -o design") == CommandResult {}
    expect run_command("pack design -o packed").stderr.contains("shafts: 1\n")
  })
}

// It has every kind of part, and may leave some groups out.
fn any_sequence(group_count: Size, seed: u64) -> Part {
  var rng = random.new(seed)
  groups = List.filled_by(4, _ => Size(rng.below(group_count)))
  repeat([listed(groups[..2]), reversal([:straight(groups[2], groups[3])], :point)], 12)
}

test "show reports just the files with the fewest shafts and lifts" (seed: u64) with scenarios {
  (shafts, lifts) = (each(1..=4), each(1..=4))
  (warp, weft) = (any_sequence(shafts, seed +% 1), any_sequence(lifts, seed +% 2))
  crossings = noise(lifts, shafts, seed)
  (ends, picks) = (sequence.expand([warp]).list(), sequence.expand([weft]).list())
  columns = ends.map(shaft => picks.map(lift => crossings.bit(lift, shaft)))
  rows = picks.map(lift => ends.map(shaft => crossings.bit(lift, shaft)))
  with_tool(() => {
    result = run_command("show -", input: forged(warp, weft, crossings))
    if Set.of(columns).size == shafts and Set.of(rows).size == lifts {
      expect result.exit_code == 0 and result.stdout.contains("shafts: {shafts}\nlifts:  {lifts}\n")
    } else {
      expect result.exit_code == 1 and result.stdout == ""
    }
  })
}

test "a fabric that's too large for any file is refused" with scenarios {
  (ends, picks) = (1 << 56, 1 << 56)
  file = forged(repeat([listed([0])], ends), repeat([listed([0])], picks), drawn(["#"]))
  with_tool(() => {
    expect run_command("unpack - --text -o dot.txt", input: file)
      == refused(3, "couldn't write the output: the design is too large for any file")
  })
}

const cloth = "##..##...##\n.##..##.##.\n..##..###..\n#..##..#..#\n".repeat(2) + "..##..###..\n"

fn with_packed_cloth(scene: fn()) {
  with_tool(() => {
    write_file("cloth.txt", cloth)
    result = run_command("pack cloth.txt -o cloth.weave")
    expect result.exit_code == 0 and result.stdout == ""
    scene()
  })
}

test "a sample is unpacked in each form" with scenarios {
  threading = "[THREADING]\n1=1\n2=2\n3=3\n4=4\n5=3\n6=2\n"
  plan_start = loom_file_header(:lift_plan, shafts: 4, ends: 6, picks: 5) + threading
  tieup_start = loom_file_header(:tieup, shafts: 4, ends: 6, picks: 5) + threading
  lifts = "1=1,2\n2=2,3\n3=3,4\n4=1,4\n"
  treadling = "[TREADLING]\n1=1\n2=2\n3=3\n4=4\n5=3\n"
  (options, file) = each(
    ("--ends 3-10 --picks 2-4 --text", "#..##.##\n##..###.\n.##..#..\n"),
    ("--picks 9 --text", "..##..###..\n"),
    ("--ends 11 --text", "#\n.\n.\n#\n#\n.\n.\n#\n.\n"),
    ("--ends 1-11 --picks 1-9 --text", cloth),
    ("--ends 3-7 --picks 4-5", "P4\n5 2\n`0"),
    ("--ends 5-10 --picks 5-9 --wif", "{plan_start}[LIFTPLAN]\n{lifts}5=3,4\n"),
    ("--ends 5-10 --picks 5-9 --wif --tieup", "{tieup_start}[TIEUP]\n{lifts}{treadling}"),
  )

  with_packed_cloth(() => {
    expect run_command("unpack cloth.weave {options} -o -") == CommandResult { stdout: file }
  })
}

test "any sample is written as if it had been cut out by hand" (seed: u64) with scenarios {
  var rng = random.new(seed)
  design = dobby(1 + rng.below(70), 1 + rng.below(70), 9, 6, seed)
  (ends, picks) = (random_span(design.width, edit rng), random_span(design.height(), edit rng))
  options = "--ends {ends.start + 1}-{ends.end} --picks {picks.start + 1}-{picks.end}"
  with_tool(() => {
    _ = run_command("pack - -o whole", input: raw_picture(design))
    _ = run_command("pack - -o by_hand", input: raw_picture(cropped(design, ends, picks)))
    for command in ["unpack", "unpack --text", "unpack --wif", "unpack --wif --tieup"] {
      expect run_command("{command} whole {options} -o sample") == CommandResult {}
      expect run_command("{command} by_hand -o expected") == CommandResult {}
      expect read_file_bytes("sample") == read_file_bytes("expected")
    }
  })
}

test "a range that doesn't fit is refused, and nothing is written" with scenarios {
  command = each("unpack", "unpack --text", "unpack --wif", "unpack --wif --tieup")
  (options, message) = each(
    ("--ends 5-12", "--ends goes past the design's edge: it has 11 ends\n"),
    ("--ends 12 --picks 1", "it has 11 ends\n"),
    ("--ends 1-11 --picks 9-10", "--picks goes past the design's edge: it has 9 picks\n"),
    ("--picks 1-99999999999999999999", "it has 9 picks\n"),
    ("--picks 4-2", "FIRST-LAST"),
    ("--ends 0-3", "FIRST-LAST"),
    ("--ends -3", "FIRST-LAST"),
    ("--ends=", "FIRST-LAST"),
    ("--picks 1,2", "FIRST-LAST"),
  )

  with_packed_cloth(() => {
    for out in ["-", "dot.txt", "new"] {
      result = run_command("{command} cloth.weave {options} -o {out}")
      expect result.exit_code == 2 and result.stdout == "" and result.stderr.contains(message)
    }

    expect read_file("dot.txt") == "#\n" and read_file("new") is none
  })
}

test "a sample doesn't replace its named design" with scenarios {
  with_packed_cloth(() => {
    expect run_command("unpack cloth.weave --picks 1 --text -o cloth.weave")
      == refused(2, "cloth.weave is both the input and the output")
    expect run_command("unpack cloth.weave --text -o -") == CommandResult { stdout: cloth }
  })
}

test "only a sample's own size can be too large" with scenarios {
  size = Size.largest()
  threads = repeat([listed([0, 1, 1])], size)  // The last thread starts a new repeat.
  corner = "--ends {size - 3}-{size} --picks {size - 1}-{size}"
  with_tool(() => {
    write_file("huge", forged(threads, threads, drawn(["#.", ".#"])))
    expect run_command("unpack huge {corner} --text -o -").stdout == ".##.\n#..#\n"
    expect round_trip(run_command("unpack huge {corner} --wif -o -").stdout) == ".##.\n#..#\n"
    expect run_command("unpack huge --ends 1-2 --picks 2-{size} -o -")
      == refused(3, "couldn't write the output: the design is too large for any file")
    expect run_command("unpack huge --ends 1 --picks {size + 1} -o -")
      == refused(2, "--picks goes past the design's edge: it has {size} picks")
  })
}

test "a wrong command line is refused" with scenarios {
  with_tool(() => {
    for command in ["", "weave", "pack twill.txt", "show"] {
      expect run_command(command).exit_code == 2
    }

    expect run_command("--help").stdout.starts_with("usage: weave COMMAND")
  })
}

test "options that don't go together are refused" with scenarios {
  options = each("--wif --text", "--tieup", "--tieup --text", "--wif --tieup --text")
  with_tool(() => {
    _ = run_command("pack twill.txt -o packed")
    result = run_command("unpack packed {options} -o dot.txt")
    expect result.exit_code == 2 and result.stderr.contains("--wif")
    expect read_file("dot.txt") == "#\n"
  })
}

test "wrong file names are refused" with scenarios {
  with_tool(() => {
    expect run_command("pack x -o y") == refused(2, "x: no such file or folder")
    expect run_command("unpack x -o y") == refused(2, "x: no such file or folder")
    expect run_command("pack twill.txt -o ./twill.txt")
      == refused(2, "./twill.txt is both the input and the output")
    _ = run_command("pack twill.txt -o packed")
    expect run_command("unpack packed -o packed")
      == refused(2, "packed is both the input and the output")
    expect run_command("pack twill.txt -o x/y")
      == refused(3, "couldn't write the output: x/y: no such file or folder")
    expect read_file("twill.txt") == twill
  })
}

test "the exit code says whether the input or the output has the bad name" with scenarios {
  (command, input) = each(("pack", "twill.txt"), ("unpack", "packed"), ("unpack --wif", "packed"))
  name = each("x/y", "dot.txt/y", ".", "x".repeat(300), "x/".repeat(3000), "locked/file")
  with_tool(() => {
    _ = run_command("pack twill.txt -o packed")
    write_file("locked/file", twill)
    scenarios.main_host().edit_disk(disk => { disk.denied = ["locked", "locked/file"] })
    expect run_command("{command} {name} -o dot.txt").exit_code == 2
    expect run_command("{command} {input} -o {name}").exit_code == 3
  })
}

test "whatever fails, an output is the old file or the new one" with scenarios {
  command = each("pack twill.txt -o dot.txt", "unpack packed -o dot.txt")
  with_tool(() => {
    _ = run_command("pack twill.txt -o packed")
    check_all_or_nothing(command)
  })
}

table Concurrent | arguments: Str {
  pack_twill     | "pack twill.txt -o packed"
  pack_dot       | "pack dot.txt -o packed"
  unpack         | "unpack packed --text -o -"
}

test "two commands at once act as if one ran after the other" (
  first: Concurrent,
  second: Concurrent,
) with scenarios {
  with_tool(() => {
    _ = run_command("pack dot.txt -o packed")
    check_concurrent(first.arguments, second.arguments)
  })
}
