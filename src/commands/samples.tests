// Tests of `unpack --ends` and `--picks`, which write part of a design.
import random
import server/scenarios { CommandResult, read_file, read_file_bytes, run_command, write_file }
import ../fixtures {
  cropped, dobby, drawn, forged, listed, loom_file_header, random_span, raw_picture, repeat,
}
import ../main { refused, round_trip, with_tool }

const cloth = "##..##...##\n.##..##.##.\n..##..###..\n#..##..#..#\n".repeat(2) + "..##..###..\n"

fn with_packed_cloth(scene: fn()) {
  with_tool(() => {
    write_file("cloth.txt", cloth)
    result = run_command("pack cloth.txt -o cloth.weave")
    expect result.exit_code == 0 and result.stdout == ""
    scene()
  })
}

test "a sample is unpacked in each form" with scenarios {
  threading = "[THREADING]\n1=1\n2=2\n3=3\n4=4\n5=3\n6=2\n"
  plan_start = loom_file_header(:lift_plan, shafts: 4, treadles: 4, ends: 6, picks: 5) + threading
  tieup_start = loom_file_header(:tieup, shafts: 4, treadles: 4, ends: 6, picks: 5) + threading
  lifts = "1=1,2\n2=2,3\n3=3,4\n4=1,4\n"
  treadling = "[TREADLING]\n1=1\n2=2\n3=3\n4=4\n5=3\n"
  (options, file) = each(
    ("--ends 3-10 --picks 2-4 --text", "#..##.##\n##..###.\n.##..#..\n"),
    ("--picks 9 --text", "..##..###..\n"),
    ("--ends 11 --text", "#\n.\n.\n#\n#\n.\n.\n#\n.\n"),
    ("--ends 1-11 --picks 1-9 --text", cloth),
    ("--ends 3-7 --picks 4-5", "P4\n5 2\n`0"),
    ("--ends 5-10 --picks 5-9 --wif", "{plan_start}[LIFTPLAN]\n{lifts}5=3,4\n"),
    ("--ends 5-10 --picks 5-9 --wif --tieup", "{tieup_start}[TIEUP]\n{lifts}{treadling}"),
  )

  with_packed_cloth(() => {
    expect run_command("unpack cloth.weave {options} -o -") == CommandResult { stdout: file }
  })
}

test "any sample is written as if it had been cut out by hand" (seed: u64) with scenarios {
  var rng = random.new(seed)
  design = dobby(1 + rng.below(70), 1 + rng.below(70), 9, 6, seed)
  (ends, picks) = (random_span(design.width, edit rng), random_span(design.height(), edit rng))
  options = "--ends {ends.start + 1}-{ends.end} --picks {picks.start + 1}-{picks.end}"
  with_tool(() => {
    _ = run_command("pack - -o whole", input: raw_picture(design))
    _ = run_command("pack - -o by_hand", input: raw_picture(cropped(design, ends, picks)))
    for command in ["unpack", "unpack --text", "unpack --wif", "unpack --wif --tieup"] {
      expect run_command("{command} whole {options} -o sample") == CommandResult {}
      expect run_command("{command} by_hand -o expected") == CommandResult {}
      expect read_file_bytes("sample") == read_file_bytes("expected")
    }
  })
}

test "a range that doesn't fit is refused, and nothing is written" with scenarios {
  command = each("unpack", "unpack --text", "unpack --wif", "unpack --wif --tieup")
  (options, message) = each(
    ("--ends 5-12", "--ends goes past the design's edge: it has 11 ends\n"),
    ("--ends 12 --picks 1", "it has 11 ends\n"),
    ("--ends 1-11 --picks 9-10", "--picks goes past the design's edge: it has 9 picks\n"),
    ("--picks 1-99999999999999999999", "it has 9 picks\n"),
    ("--picks 4-2", "FIRST-LAST"),
    ("--ends 0-3", "FIRST-LAST"),
    ("--ends -3", "FIRST-LAST"),
    ("--ends=", "FIRST-LAST"),
    ("--picks 1,2", "FIRST-LAST"),
  )

  with_packed_cloth(() => {
    for out in ["-", "dot.txt", "new"] {
      result = run_command("{command} cloth.weave {options} -o {out}")
      expect result.exit_code == 2 and result.stdout == "" and result.stderr.contains(message)
    }

    expect read_file("dot.txt") == "#\n" and read_file("new") is none
  })
}

test "a sample doesn't replace its named design" with scenarios {
  with_packed_cloth(() => {
    expect run_command("unpack cloth.weave --picks 1 --text -o cloth.weave")
      == refused(2, "cloth.weave is both the input and the output")
    expect run_command("unpack cloth.weave --text -o -") == CommandResult { stdout: cloth }
  })
}

test "only a sample's own size can be too large" with scenarios {
  size = Size.largest()
  threads = repeat([listed([0, 1, 1])], size)  // The last thread starts a new repeat.
  corner = "--ends {size - 3}-{size} --picks {size - 1}-{size}"
  with_tool(() => {
    write_file("huge", forged(threads, threads, drawn(["#.", ".#"])))
    expect run_command("unpack huge {corner} --text -o -").stdout == ".##.\n#..#\n"
    expect round_trip(run_command("unpack huge {corner} --wif -o -").stdout) == ".##.\n#..#\n"
    expect run_command("unpack huge --ends 1-2 --picks 2-{size} -o -")
      == refused(3, "couldn't write the output: the design is too large for any file")
    expect run_command("unpack huge --ends 1 --picks {size + 1} -o -")
      == refused(2, "--picks goes past the design's edge: it has {size} picks")
  })
}
