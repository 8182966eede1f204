// Tests of the command on text grids and pictures, and of its report.
import server/scenarios { CommandResult, read_file, read_file_bytes, run_command, write_file }
import ../fixtures { grid_of, noise, raw_picture, text_of }
import ../main { refused, round_trip, with_tool }

test "pack and show report the size and the shafts" with scenarios {
  // Its four shafts are threaded to a point, and it has a fifth lift for the first pick.
  design = grid_of(1001, 30, (x, y) => y > 0 and ([0, 1, 2, 3, 2, 1][x % 6] + y) % 4 == 1)
  summary = """
    ends:   1,001
    picks:  30
    shafts: 4
    lifts:  5
    grid:   3,754 bytes, at one bit for each crossing
    packed: 27 bytes, 139.0 times smaller

    """

  draft = """
    warp:   (1-4 3 2)x166+5
    weft:   1 (2-5)x7+1
    crossings, with a column for each shaft and a row for each lift:
    ....
    #...
    ...#
    ..#.
    .#..

    """

  with_tool(() => {
    expect run_command("pack - -o packed", input: raw_picture(design))
      == CommandResult { stderr: summary }
    expect read_file_bytes("packed")?.size == 27
    expect run_command("show packed") == CommandResult { stdout: summary }
    expect run_command("show packed --draft") == CommandResult { stdout: summary + draft }
  })
}

test "no saving is reported where there's none" with scenarios {
  with_tool(() => {
    expect run_command("pack dot.txt -o packed").stderr
      .ends_with("grid:   1 byte, at one bit for each crossing\npacked: 16 bytes\n")
  })
}

test "any text grid comes back" (ends: u8, picks: u8, seed: u64) with scenarios {
  design = noise(1 + Int(ends), 1 + picks % 9, seed)
  with_tool(() => {
    expect round_trip(text_of(design, "#", ".")) == text_of(design, "#", ".")
    expect round_trip(text_of(design, "1", "0")) == text_of(design, "#", ".")
  })
}

test "a text grid may end its lines in any of the usual ways" with scenarios {
  with_tool(() => {
    for text in ["#.\n.#", "#.\r\n.#\r\n", "#.\n.#\n\n\n"] { expect round_trip(text) == "#.\n.#\n" }
  })
}

test "a text grid is as high as its lines, and is refused if a later one is cut" with scenarios {
  with_tool(() => {
    write_file("short.txt", "##..##\n.##..#\n..##..")
    short = run_command("pack short.txt -o packed")
    expect short.exit_code == 0 and short.stdout == "" and short.stderr.contains("picks:  3\n")

    write_file("cut.txt", "#.#.#.\n.#.#.#\n#.#")
    expect run_command("pack cut.txt -o packed")
      == refused(1, "cut.txt: line 3 has 3 crossings, but line 1 has 6")
    expect run_command("unpack packed --text -o -")
      == CommandResult { stdout: "##..##\n.##..#\n..##..\n" }

    one_line = run_command("pack - -o packed", input: "##..#")
    expect one_line.exit_code == 0 and one_line.stdout == ""
    expect one_line.stderr.contains("picks:  1\n")
    expect run_command("unpack packed --text -o -") == CommandResult { stdout: "##..#\n" }
  })
}

test "ends that are never lifted count as a shaft" with scenarios {
  with_tool(() => {
    write_file("idle.txt", "#..#.\n.#..#\n#..#.\n")
    result = run_command("pack idle.txt -o packed")
    expect result.exit_code == 0 and result.stdout == "" and result.stderr.contains("shafts: 3\n")
  })
}

test "a bad text grid is refused, and says where" with scenarios {
  (input, message) = each(
    ("", "it has no crossings"),
    ("\n\n", "it has no crossings"),
    ("##\n#x\n", "line 2, column 2: expected #, ., 1 or 0"),
    ("#".repeat(70) + " " + "#".repeat(70), "line 1, column 71: expected #, ., 1 or 0"),
    ("##\n#\n", "line 2 has 1 crossing, but line 1 has 2"),
    ("##\n###\n", "line 2 has 3 crossings, but line 1 has 2"),
    ("##\n\n##\n", "line 2 is blank"),
    ("##\n\n\n##\n", "line 2 is blank"),
  )

  with_tool(() => {
    expect run_command("pack - -o dot.txt", input: input) == refused(1, "standard input: {message}")
    expect read_file("dot.txt") == "#\n"
  })
}

test "any picture comes back" (ends: u8, picks: u8, seed: u64) with scenarios {
  design = noise(1 + Int(ends), 1 + picks % 9, seed)
  digits = text_of(design, "1 ", "0")
  with_tool(() => {
    expect round_trip("P1 {design.width} {design.height()}\n{digits}") == text_of(design, "#", ".")
    expect round_trip(raw_picture(design)) == text_of(design, "#", ".")
    expect run_command("unpack packed -o again.pbm") == CommandResult {}
    expect read_file_bytes("again.pbm") == raw_picture(design)
  })
}

test "a picture may have comments, and pixels that look like spaces or comments" with scenarios {
  with_tool(() => {
    expect round_trip("P1\n# a sample\n2 # ends\r\n2\n10 # first\n01\n\n") == "#.\n.#\n"
    expect round_trip("P4 # a sample\n8 3# picks\n\n #") == "....#.#.\n..#.....\n..#...##\n"
  })
}

test "a plain picture's rows and comments may go on from one read to the next" with scenarios {
  gap = each("", " ", "\t\r\n", "#1\n", " # 0 # x\r")
  design = noise(301, 50, 1)
  with_tool(() => {
    expect round_trip("P1 301 50\n" + text_of(design, "1{gap}", "0{gap}"))
      == text_of(design, "#", ".")
  })
}

test "a picture's header is only read if spaces or comments end its three fields" with scenarios {
  var gaps: List<Text> = [" ", " ", " "]
  gap = each(" ", "\t", "\r\n", "#\n", " # 1\r ", "", "x", ",", "x ")
  gaps[each(0..3)] = gap
  with_tool(() => {
    result = run_command("pack - -o packed", input: "P1{gaps[0]}2{gaps[1]}1{gaps[2]}10")
    expect result.exit_code == if gap is "" | "x" | "," | "x " { 1 } else { 0 }
  })
}

test "a picture's padding doesn't tell identical picks apart" with scenarios {
  with_tool(() => {
    _ = run_command("pack - -o clean", input: "P4 4 2 00")
    _ = run_command("pack - -o padded", input: "P4 4 2 19")
    expect read_file_bytes("padded") is some(file) and file == read_file_bytes("clean")
  })
}

test "a bad picture is refused" with scenarios {
  bad_header = "expected a PBM header: P1 or P4, a width and a height"
  (input, message) = each(
    ("P5 1 1 255 x", bad_header),
    ("P4 -1 1 x", bad_header),
    ("P48 1 x", bad_header),
    ("P4 99999999999999999999 1 x", bad_header),
    ("P4 0 1 ", "it has no crossings"),
    ("P1 1 0 ", "it has no crossings"),
    ("P1 2 1 1 2", "a plain PBM picture can only have 0 and 1"),
    ("P4", "the picture is cut short"),
    ("P4 8", "the picture is cut short"),
    ("P4 9 2 abc", "the picture is cut short"),
    ("P1 2 2 101", "the picture is cut short"),
    ("P1 2 1 1#0", "the picture is cut short"),
    ("P4 9999999999999999 9999999999999999 x", "the picture is cut short"),
    ("P4 8 1\r\nx", "there's more after the picture's last row"),
    ("P4 8 1 x\n", "there's more after the picture's last row"),
    ("P1 1 1 1 P1 1 1 0", "there's more after the picture's last row"),
  )

  with_tool(() => {
    expect run_command("pack - -o dot.txt", input: input) == refused(1, "standard input: {message}")
    expect read_file("dot.txt") == "#\n"
  })
}
