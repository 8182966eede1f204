// One small design, taken through each command.
import server/scenarios { CommandResult, read_file_bytes, run_command, write_file }
import ../fixtures { loom_file_header }
import ../main { with_tool }

const stripe = """
  P1
  # a stripe that turns at pick 12
  18 23
  100010001000100010
  110011001100110011
  001000100010001000
  001100110011001100
  100010001000100010
  110011001100110011
  001000100010001000
  001100110011001100
  100010001000100010
  110011001100110011
  001000100010001000
  001100110011001100
  001000100010001000
  110011001100110011
  100010001000100010
  001100110011001100
  001000100010001000
  110011001100110011
  100010001000100010
  001100110011001100
  001000100010001000
  110011001100110011
  100010001000100010

  """

fn with_packed_stripe(scene: fn()) {
  with_tool(() => {
    write_file("stripe.pbm", stripe)
    result = run_command("pack stripe.pbm -o stripe.weave")
    expect result.exit_code == 0 and result.stdout == "" and result.stderr.contains("22 bytes")
    scene()
  })
}

test "a stripe's draft has its incomplete repeat and its turn" with scenarios {
  draft = """
    ends:   18
    picks:  23
    shafts: 4
    lifts:  4
    grid:   52 bytes, at one bit for each crossing
    packed: 22 bytes, 2.4 times smaller
    warp:   (1-4)x4+2
    weft:   point((1-4)x3)
    crossings, with a column for each shaft and a row for each lift:
    #...
    ##..
    ..#.
    ..##

    """

  with_packed_stripe(() => {
    expect run_command("show stripe.weave --draft") == CommandResult { stdout: draft }
  })
}

test "a sample of the stripe may need fewer treadles than shafts" with scenarios {
  file = loom_file_header(:tieup, shafts: 3, treadles: 2, ends: 5, picks: 3)
    + "[THREADING]\n1=1\n2=2\n3=3\n4=3\n5=1\n[TIEUP]\n1=1\n2=1,2\n[TREADLING]\n1=1\n2=2\n3=1\n"
  with_packed_stripe(() => {
    expect run_command("unpack stripe.weave --ends 3-7 --picks 11-13 --wif --tieup -o -")
      == CommandResult { stdout: file }
  })
}

test "the last of two ranges of ends counts" with scenarios {
  with_packed_stripe(() => {
    expect run_command("unpack stripe.weave --ends 1-4 --ends 15-18 --picks 20-23 --text -o -")
      == CommandResult { stdout: "##..\n#...\n..##\n..#.\n" }
  })
}

test "a refused command says why, and leaves the packed stripe alone" with scenarios {
  (command, input, exit_code, message) = each(
    ("pack - -o stripe.weave", "P4 9 2 abc", 1, "short"),
    ("unpack stripe.weave --tieup -o -", "", 2, "--wif"),
    ("unpack stripe.weave --wif -o missing/stripe.wif", "", 3, "missing/stripe.wif"),
    ("show stripe.pbm", "", 1, "packed"),
  )

  with_packed_stripe(() => {
    before = read_file_bytes("stripe.weave")
    result = run_command(command, input: input)
    expect result.exit_code == exit_code and result.stdout == "" and result.stderr.contains(message)
    expect read_file_bytes("stripe.weave") == before
  })
}
