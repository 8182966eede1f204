// Tests of the command on loom files, which it reads and writes.
import server/scenarios { CommandResult, read_file, read_file_bytes, run_command, write_file }
import ../fixtures { loom_file_header }
import ../main { refused, round_trip, with_tool }

const customers_twill = "[WIF]\nVersion=1.1\n[WEAVING]\nShafts=7\n[WARP]\nThreads=7\n"
  + "[WEFT]\nThreads=6\n[THREADING]\n1=5\n2=4\n3=3\n4=2\n5=1\n6=4\n7=6\n"
  + "[LIFTPLAN]\n1=1,4,5\n2=3,4\n3=2,3\n4=0\n5=1,2,5\n6=7,5,4,1\n"

// These are eleven lines, which only lack [WEAVING].
const three_ends =
  "[WARP]\nThreads=3\n[WEFT]\nThreads=2\n" + "[THREADING]\n1=1\n2=2\n3=2\n[LIFTPLAN]\n1=1\n2=0\n"

test "a loom file is packed and reported as its grid is" with scenarios {
  grid = "##..##.\n.##..#.\n..##...\n.......\n#..##..\n##..##.\n"
  with_tool(() => {
    write_file("twill.wif", customers_twill)
    result = run_command("pack twill.wif -o twill.weave")
    expect result.exit_code == 0 and result.stdout == "" and result.stderr.contains("shafts: 5\n")
    expect run_command("pack - -o grid.weave", input: grid) == result
    expect read_file_bytes("twill.weave") == read_file_bytes("grid.weave")
  })
}

test "a design is written as a loom file, in either layout" with scenarios {
  threading = "[THREADING]\n1=1\n2=2\n3=3\n4=4\n5=1\n6=2\n7=5\n"
  plan_start = loom_file_header(:lift_plan, shafts: 5, treadles: 5, ends: 7, picks: 6) + threading
  tieup_start = loom_file_header(:tieup, shafts: 5, treadles: 5, ends: 7, picks: 6) + threading
  lifts = "1=1,2\n2=2,3\n3=3,4\n4=0\n5=1,4\n"
  treadling = "[TREADLING]\n1=1\n2=2\n3=3\n4=4\n5=5\n6=1\n"
  (options, file) = each(
    ("--wif", "{plan_start}[LIFTPLAN]\n{lifts}6=1,2\n"),
    ("--wif --tieup", "{tieup_start}[TIEUP]\n{lifts}{treadling}"),
  )

  with_tool(() => {
    _ = run_command("pack - -o twill.weave", input: customers_twill)
    expect run_command("unpack twill.weave {options} -o -") == CommandResult { stdout: file }
    expect run_command("unpack twill.weave {options} -o twill.wif") == CommandResult {}
    expect read_file("twill.wif") == file
  })
}

test "a lift plan has a treadle for each shaft, and a tie-up for each lift" with scenarios {
  with_tool(() => {
    _ = run_command("pack - -o packed", input: "#.\n.#\n##\n")
    expect run_command("unpack packed --wif -o -").stdout.contains("Shafts=2\nTreadles=2\n")
    expect run_command("unpack packed --wif --tieup -o -").stdout.contains("Shafts=2\nTreadles=3\n")
  })
}

test "an untidy loom file with a sinking shed is read" with scenarios {
  cord =
    "\u{feff}; from a customer\r\n\r\n[wif]\r\nversion=1.1\r\n[Notes]\r\nCôtelé, second try\r\n"
      + "[Treadling]\r\n2 = 2\r\n1 = 1\r\n3 = 1, 3 ; two feet\r\n4 =\r\n[LiftPlan]\r\n"
      + "[TieUp]\r\n1=1\r\n2=2,3,2\r\n3=3\r\n"
      + "[Weaving]\r\nrising shed = No\r\nshafts=3\r\ntreadles=4\r\n"
      + "[Warp]\r\nThreads=5\r\nColor=1\r\n[Weft]\r\nThreads=4\r\n"
      + "[Threading]\r\n1=1\r\n2=2\r\n3=3\r\n4=1, 2\r\n5=0\r\n"
  with_tool(() => {
    expect round_trip(cord) == ".##.#\n#...#\n.#..#\n#####\n"
    expect run_command("pack - -o cord.weave", input: cord).stderr.contains("lifts:  4\n")
  })
}

test "a bad loom file is refused, and the output is left alone" with scenarios {
  start = "[WEAVING]\nShafts=2\nTreadles=2\n[WARP]\nThreads=2\n[WEFT]\nThreads="
  (rest, message) = each(
    ("4\n[THREADING]\n1=1\n2=2\n[LIFTPLAN]\n1=1\n2=2\n", "pick 3 is missing from [LIFTPLAN]"),
    ("2\n[THREADING]\n1=1\n2=3\n[LIFTPLAN]\n1=1\n2=2\n", "line 10: shaft 3 isn't from 1 to 2"),
    (
      "3\n[THREADING]\n1=1\n2=2\n[LIFTPLAN]\n1=1\n2=2\n3=1,2\n"
        + "[TIEUP]\n1=2\n2=1\n[TREADLING]\n1=2\n2=2\n3=1,2\n",
      "pick 2: [LIFTPLAN] and [TREADLING] move different shafts",
    ),
  )

  with_tool(() => {
    write_file("bad.wif", start + rest)
    expect run_command("pack bad.wif -o dot.txt") == refused(1, "bad.wif: {message}")
    expect read_file("dot.txt") == "#\n"
  })
}

test "a slip at Rising Shed is refused" with scenarios {
  weaving = "[WEAVING]\nShafts=2\n"
  misspelled = "expected just Rising Shed, with one plain space"
  (file, message) = each(
    ("{weaving}RisingShed=false\n{three_ends}", "line 3: {misspelled}"),
    ("{three_ends}{weaving}rising\u{a0}shed=false\n", "line 14: {misspelled}"),
    ("{weaving}Rising Shed=false\nRising  Shed=false\n{three_ends}", "line 4: {misspelled}"),
    ("{weaving}[x]=[y]\nRising Shed=false\n{three_ends}", "line 3: expected key=value"),
  )

  with_tool(() => {
    write_file("draft.wif", file)
    expect run_command("pack draft.wif -o cloth.weave") == refused(1, "draft.wif: {message}")
  })
}

test "keys with accents are skipped, like other keys and notes" with scenarios {
  file = "[NOTES]\n[x]=[y]\nRisingShed=true\n"
    + "[WEAVING]\nShafts=2\nRising Shed Note=see above\n RISING SHED = off\n"
    + three_ends.replace("2=2", "Étiquette=1\n2=2")
    + "色=赤\n"
  with_tool(() => {
    write_file("draft.wif", file)
    result = run_command("pack draft.wif -o cloth.weave")
    expect result.stderr.contains("shafts: 2\n") and result.exit_code == 0 and result.stdout == ""
    expect run_command("unpack cloth.weave --text -o -") == CommandResult { stdout: ".##\n###\n" }

    write_file("draft.wif", "[WEAVING]\nShafts=2\n" + three_ends.replace("2=2", "\u{a0}2=2"))
    expect run_command("pack draft.wif -o cloth.weave")
      == refused(1, "draft.wif: end 2 is missing from [THREADING], or line 9 is malformed")
  })
}
