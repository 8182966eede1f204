// The command line of weave, which packs and unpacks weaving designs.
import cli
import io
import sockets
import system
import unix { Process, ProcessControl }
import ./factors { Factors }
import ./intake { Input }
import ./output { Output }
import ./packed { Packed }
import ./pbm
import ./ranges { Range }
import ./report
import ./spares
import ./text_grid
import ./unpacking { Format, Selection }
import ./wif
import ./wif_sections
import ./wif_writer { LoomFile }

// Every file is written by `output.save`, which is all or nothing.
claim never uses files except [files.read, output.save]

// A regular file is only saved while signals are caught, so a run that's stopped can clean up.
claim before output.save_file(_, _, _) inside sockets.until_signal { true }
claim before output.save_in_pieces(_, _, _) inside sockets.until_signal { true }

// A run signals no process but its own.
claim before ProcessControl.signal(pid, _) { Process.pid returned pid }

// A design is only read while its file is watched for a change.
claim before read_any_format(_) inside intake.read_unchanged { true }

// No design is rebuilt unless its crossings can be counted, so its file's offsets can't overflow.
claim before Packed.unpack(design) { design.warp().size * design.weft().size <= Size.largest() }

// A loom file is only made of a design that was found to have no shaft or lift to spare.
claim before LoomFile.new(design, _) { spares.are_in(design) returned false }

// Packs a weaving design as its distinct threads, a crossing table and two sequences of repeats.
// A file named - is standard input or output.
type Command =
  | pack(design: cli.FileOrDash, PackOptions)      // pack a PBM picture, text grid or WIF file
  | unpack(packed: cli.FileOrDash, UnpackOptions)  // rebuild a design, or a sample of it
  | show(packed: cli.FileOrDash, ShowOptions)      // report a packed design's size and shafts

data PackOptions {
  out: cli.FileOrDash,  // where to write the packed design
}

data UnpackOptions {
  out: cli.FileOrDash,  // where to write the design
  text: Bool,           // write a text grid instead of a PBM picture
  wif: Bool,            // write a loom file (WIF), with a lift plan
  tieup: Bool,          // with --wif, write a tie-up and a treadling instead
  ends: Range?,         // write just these ends, or one, counting from 1 at the left
  picks: Range?,        // write just these picks, or one, counting from 1 at the top
}
  where not (wif and text), "--wif can't be used with --text",
    wif or not tieup, "--tieup needs --wif"

fn UnpackOptions.selection(self) -> Selection { Selection { ends: @ends, picks: @picks } }

fn UnpackOptions.format(self) -> Format {
  if @wif {
    return :loom(if @tieup { :tieup } else { :lift_plan })
  }

  if @text { :text } else { :picture }
}

data ShowOptions {
  draft: Bool,  // print the two sequences and the crossing table too
}

Command is cli.Cli
ShowOptions is cli.Cli
PackOptions is cli.Cli { out as "-o --out FILE" }

UnpackOptions is cli.Cli {
  out as "-o --out FILE", ends as "--ends FIRST-LAST", picks as "--picks FIRST-LAST"
}

table Fault   | exit_code: u8 {
  bad_input   | 1
  bad_file    | 2
  bad_range   | 2
  lost_output | 3
}

type Failure { fault: Fault, message: Text }

fn main() -> u8 {
  command = cli.read<Command>("weave") catch e { return cli.report(e) }
  run(command) catch failure {
    return io.report(failure.fault.exit_code, "weave: {system.unquoted_line(failure.message)}")
  }

  0
}

fn run(command: Command) fails Failure {
  match command {
    :pack(design, options) => pack(design.path(), options.out.path())
    :unpack(file, options) =>
      unpack(file.path(), options.out.path(), options.selection(), options.format())
    :show(file, options) => show(file.path(), options.draft)
  }
}

fn pack(input: Path?, out: Path?) fails Failure {
  claim before output.save(to, _, _) { refuse_to_overwrite(input, to, _) returned _ }

  refuse_to_overwrite(input, out, is_sample: false)
  design = read_design(input)
  outline = packed.outline_of(design)
  prove outline.is_of(design)  // `encode` relies on the two belonging together.
  file = packed.encode(outline, design)
  summary = report.summary(outline, file.size())  // After the save, memory mustn't run out.
  output.save(out, :rows(file)) catch e { fail lost_output(e.unquoted()) }

  // This goes to standard error, since the packed file may be on standard output.
  io.print_error(summary)
}

fn unpack(input: Path?, out: Path?, selection: Selection, format: Format) fails Failure {
  claim before output.save(to, _, _) {
    unpacking.output_of(_, selection, _) returned _
      and refuse_to_overwrite(input, to, selection.is_sample()) returned _
  }

  refuse_to_overwrite(input, out, selection.is_sample())
  (design, _) = read_packed(input)
  file = unpacking.output_of(design, selection, format) catch refusal {
    fail match refusal {
      :ends_past_edge(count) => past_edge("end", count)
      :picks_past_edge(count) => past_edge("pick", count)
      :too_large => lost_output("the design is too large for any file")
      :has_spares => has_spares(input)
    }
  }

  output.save(out, file) catch e { fail lost_output(e.unquoted()) }
}

fn show(input: Path?, with_draft: Bool) fails Failure {
  (design, file_size) = read_packed(input)
  if spares.are_in(design) { fail has_spares(input) }
  io.with_stdout(add => {
    add("{report.summary(design.outline, file_size)}\n")
    if with_draft { report.write_draft(design, add) }
  }) catch e {
    fail lost_output(e.unquoted())
  }
}

fn read_design(input: Path?) -> Factors fails Failure {
  intake.read_unchanged(input, read_any_format) catch e {
    fail match e {
      io.Error(error) => unreadable(error)
      intake.Changed(_) => changed_input(input)
      pbm.BadPicture(problem) => bad_input(input, problem.message)
      text_grid.BadGrid(problem) => bad_input(input, "{problem}")
      wif_sections.BadLoomFile(problem) => bad_input(input, problem.message)
    }
  }
}

fn read_any_format(take input: Input) -> Factors {
  if pbm.is_picture(edit input.reader) { return pbm.read_design(input) }
  if wif_sections.is_loom_file(edit input.reader) { return wif.read_design(input) }
  text_grid.read_design(input)
}

// Returns the design, and the size of its file.
fn read_packed(input: Path?) -> (Packed, Size) fails Failure {
  pieces = Input.of(intake.open(input)).read_packed() catch e {
    fail match e {
      io.Error(error) => unreadable(error)
      packed.Refusal(refusal) => bad_input(input, refusal.message)
    }
  }

  file_size = pieces.sum(piece => piece.size)
  design = packed.decode(pieces) catch refusal { fail bad_input(input, refusal.message) }
  (design, file_size)
}

// Fails if the output is the input's own file. Only a whole design, which loses no crossings, may
// replace the file on standard input.
fn refuse_to_overwrite(input: Path?, out: Path?, is_sample: Bool) fails Failure {
  claim if out is not none and (input is not none or is_sample) { intake.stat_of(input) called }

  to = out else return
  if input is none and not is_sample { return }

  given = (intake.stat_of(input) catch e { fail unreadable(e) }) else return
  existing = (io.stat(to) catch e { fail lost_output(e.unquoted()) }) else return
  if existing.is_same_file(given) {
    fail Failure { fault: :bad_file, message: "{to} is both the input and the output" }
  }
}

fn bad_input(input: Path?, problem: Str) -> Failure {
  Failure { fault: :bad_input, message: "{name_of(input)}: {problem}" }
}

fn has_spares(input: Path?) -> Failure {
  bad_input(input, "it has shafts or lifts to spare, so unpack it and pack it again")
}

fn past_edge(noun: Str, count: Size) -> Failure {
  // The count has no commas, since a range can't have any.
  threads = if count == 1 { "1 {noun}" } else { "{count} {noun}s" }
  Failure { fault: :bad_range, message: "--{noun}s goes past the design's edge: it has {threads}" }
}

fn changed_input(input: Path?) -> Failure {
  Failure { fault: :bad_file, message: "{name_of(input)}: it changed while it was being read" }
}

fn name_of(input: Path?) -> Text {
  if input is some(path) { "{path}" } else { "standard input" }
}

fn unreadable(error: io.Error) -> Failure {
  Failure { fault: :bad_file, message: error.unquoted() }
}

fn lost_output(problem: Str) -> Failure {
  Failure { fault: :lost_output, message: "couldn't write the output: {problem}" }
}
