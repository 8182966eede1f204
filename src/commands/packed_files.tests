// Tests of the command on packed files that `pack` wouldn't write.
import random
import server/scenarios { CommandResult, read_file, read_file_bytes, run_command, write_file }
import ../fixtures { drawn, forged, listed, noise, repeat, reversal }
import ../main { refused, with_tool }
import ../sequence { Part }

// It has every kind of part, and may leave some groups out.
fn any_sequence(group_count: Size, seed: u64) -> Part {
  var rng = random.new(seed)
  groups = List.filled_by(4, _ => Size(rng.below(group_count)))
  repeat([listed(groups[..2]), reversal([:straight(groups[2], groups[3])], :point)], 12)
}

test "a damaged packed file is refused, and the output is left alone" with scenarios {
  with_tool(() => {
    _ = run_command("pack twill.txt -o packed")
    file = read_file_bytes("packed") else panic("pack wrote it")
    write_file("packed", file[..file.size - 1])
    expect run_command("unpack packed -o dot.txt")
      == refused(1, "packed: it's damaged or cut short")
    expect run_command("unpack packed --ends 1 -o dot.txt")
      == refused(1, "packed: it's damaged or cut short")
    expect run_command("show packed") == refused(1, "packed: it's damaged or cut short")
    expect run_command("unpack twill.txt -o dot.txt")
      == refused(1, "twill.txt: it isn't a packed design")
    expect read_file("dot.txt") == "#\n"
  })
}

test "a file with two shafts for identical ends isn't reported, but can be repacked"
    with scenarios {
  with_tool(() => {
    write_file("forged", forged(listed([0, 1]), listed([0]), drawn(["#", "#"])))
    expect run_command("show forged")
      == refused(1, "forged: it has shafts or lifts to spare, so unpack it and pack it again")
    for options in ["--wif", "--wif --tieup", "--wif --ends 1"] {
      expect run_command("unpack forged {options} -o -") == run_command("show forged")
    }

    expect run_command("unpack forged -o design") == CommandResult {}
    expect run_command("pack design -o packed").stderr.contains("shafts: 1\n")
  })
}

test "show reports just the files with the fewest shafts and lifts" (seed: u64) with scenarios {
  (shafts, lifts) = (each(1..=4), each(1..=4))
  (warp, weft) = (any_sequence(shafts, seed +% 1), any_sequence(lifts, seed +% 2))
  crossings = noise(lifts, shafts, seed)
  (ends, picks) = (sequence.expand([warp]).list(), sequence.expand([weft]).list())
  columns = ends.map(shaft => picks.map(lift => crossings.bit(lift, shaft)))
  rows = picks.map(lift => ends.map(shaft => crossings.bit(lift, shaft)))
  with_tool(() => {
    result = run_command("show -", input: forged(warp, weft, crossings))
    if Set.of(columns).size == shafts and Set.of(rows).size == lifts {
      expect result.exit_code == 0 and result.stdout.contains("shafts: {shafts}\nlifts:  {lifts}\n")
    } else {
      expect result.exit_code == 1 and result.stdout == ""
    }
  })
}

test "a fabric that's too large for any file is refused" with scenarios {
  (ends, picks) = (1 << 56, 1 << 56)
  file = forged(repeat([listed([0])], ends), repeat([listed([0])], picks), drawn(["#"]))
  with_tool(() => {
    expect run_command("unpack - --text -o dot.txt", input: file)
      == refused(3, "couldn't write the output: the design is too large for any file")
  })
}
