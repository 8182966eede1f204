// These tests run the real main on a simulated machine. They try the command line and the files
// that it names. Each other subject has a file in commands/, which uses the helpers here.
import server/scenarios {
  CommandResult, check_all_or_nothing, check_concurrent, read_file, run_command, write_file,
}

const twill = "##..##..##\n.##..##..#\n..##..##..\n#..##..##.\n##..##..##\n"

pub fn with_tool(scene: fn()) {
  scenarios.run(main, autostart: false, files: [("twill.txt", twill), ("dot.txt", "#\n")], scene)
}

pub fn refused(exit_code: Int, message: Str) -> CommandResult {
  CommandResult { exit_code, stderr: "weave: {message}\n" }
}

// Packs a design from standard input, and returns it as unpack prints it.
pub fn round_trip(input: [u8]) -> Text {
  expect run_command("pack - -o packed", input: input).exit_code == 0
  result = run_command("unpack packed --text -o -")
  expect result.exit_code == 0 and result.stderr == ""
  result.stdout
}

test "a design is packed into a file and rebuilt from it" with scenarios {
  with_tool(() => {
    expect run_command("pack twill.txt -o twill.weave").exit_code == 0
    expect run_command("unpack twill.weave --text -o again.txt") == CommandResult {}
    expect read_file("again.txt") == twill
  })
}

test "a wrong command line is refused" with scenarios {
  with_tool(() => {
    for command in ["", "weave", "pack twill.txt", "show"] {
      expect run_command(command).exit_code == 2
    }

    expect run_command("--help").stdout.starts_with("usage: weave COMMAND")
  })
}

test "options that don't go together are refused" with scenarios {
  options = each("--wif --text", "--tieup", "--tieup --text", "--wif --tieup --text")
  with_tool(() => {
    _ = run_command("pack twill.txt -o packed")
    result = run_command("unpack packed {options} -o dot.txt")
    expect result.exit_code == 2 and result.stderr.contains("--wif")
    expect read_file("dot.txt") == "#\n"
  })
}

test "wrong file names are refused" with scenarios {
  with_tool(() => {
    expect run_command("pack x -o y") == refused(2, "x: no such file or folder")
    expect run_command("unpack x -o y") == refused(2, "x: no such file or folder")
    expect run_command("pack twill.txt -o ./twill.txt")
      == refused(2, "./twill.txt is both the input and the output")
    _ = run_command("pack twill.txt -o packed")
    expect run_command("unpack packed -o packed")
      == refused(2, "packed is both the input and the output")
    expect run_command("pack twill.txt -o x/y")
      == refused(3, "couldn't write the output: x/y: no such file or folder")
    expect read_file("twill.txt") == twill
  })
}

test "the exit code says whether the input or the output has the bad name" with scenarios {
  (command, input) = each(("pack", "twill.txt"), ("unpack", "packed"), ("unpack --wif", "packed"))
  name = each("x/y", "dot.txt/y", ".", "x".repeat(300), "x/".repeat(3000), "locked/file")
  with_tool(() => {
    _ = run_command("pack twill.txt -o packed")
    write_file("locked/file", twill)
    scenarios.main_host().edit_disk(disk => { disk.denied = ["locked", "locked/file"] })
    expect run_command("{command} {name} -o dot.txt").exit_code == 2
    expect run_command("{command} {input} -o {name}").exit_code == 3
  })
}

test "whatever fails, an output is the old file or the new one" with scenarios {
  command = each("pack twill.txt -o dot.txt", "unpack packed -o dot.txt")
  with_tool(() => {
    _ = run_command("pack twill.txt -o packed")
    check_all_or_nothing(command)
  })
}

table Concurrent | arguments: Str {
  pack_twill     | "pack twill.txt -o packed"
  pack_dot       | "pack dot.txt -o packed"
  unpack         | "unpack packed --text -o -"
}

test "two commands at once act as if one ran after the other" (
  first: Concurrent,
  second: Concurrent,
) with scenarios {
  with_tool(() => {
    _ = run_command("pack dot.txt -o packed")
    check_concurrent(first.arguments, second.arguments)
  })
}
