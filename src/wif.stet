// Reads a design from a loom file (WIF), which has a threading, and either a lift plan or a
// treadling with its tie-up.
import ./draft { Draft }
import ./factors { Factors }
import ./intake { Input }
import ./lists { Lists, Ties }
import ./wif_sections { BadLoomFile, Section, Sections, bad_line, missing, spaces }

// What a loom file counts, where it does so, and the fewest that it may have.
table Kind | section: Str | key: Str   | fewest: Size {
  end      | "WARP"       | "Threads"  | 1
  pick     | "WEFT"       | "Threads"  | 1
  shaft    | "WEAVING"    | "Shafts"   | 0
  treadle  | "WEAVING"    | "Treadles" | 0
}

// A stated count may be far larger than the file, so no memory is taken by it.
type Count { kind: Kind, size: Size }

pub fn read_design(take input: Input) -> Factors {
  loom = parse((take input.reader).read_all())
  loom.factors()
}

pub fn parse(file: [u8]) -> Draft fails BadLoomFile {
  sections = Sections.of(file)
  shafts = read_count(sections, :shaft)
  is_rising = read_shed(sections)
  (ends, picks) = (read_count(sections, :end), read_count(sections, :pick))
  threading = read_lists(sections, "THREADING", ends, shafts)
  has_plan = sections.find("LIFTPLAN") is not none
  if sections.find("TREADLING") is none {
    if not has_plan { fail sections.lack("[LIFTPLAN] or [TREADLING]") }
    plan = read_lists(sections, "LIFTPLAN", picks, shafts)
    return Draft { ends: threading, picks: plan, is_rising }
  }

  treadles = read_count(sections, :treadle)
  treadling = read_lists(sections, "TREADLING", picks, treadles)
  tieup = read_tieup(sections, treadles, shafts, treadling.numbers())
  if has_plan {
    check_plan(read_lists(sections, "LIFTPLAN", picks, shafts), treadling, tieup)
  }

  Draft.of_treadling(threading, tieup, treadling, is_rising)
}

fn read_count(sections: Sections, kind: Kind) -> Count fails BadLoomFile {
  section = sections.find(kind.section) else fail sections.lack("[{kind.section}] with {kind.key}")
  entry = section.find(kind.key) else fail missing("[{kind.section}] has no {kind.key}", none)
  size = parse_number(entry.value) else fail bad_line(entry.line, "expected how many {kind.name}s")
  if size < kind.fewest { fail bad_line(entry.line, "it has no crossings") }
  Count { kind, size }
}

// Returns whether the ends that move rise.
fn read_shed(sections: Sections) -> Bool fails BadLoomFile {
  weaving = sections.needed("WEAVING")
  for other in weaving.entries() {
    if is_mistyped_shed(other.key) {
      fail bad_line(other.line, "expected just Rising Shed, with one plain space")
    }
  }

  entry = weaving.find("Rising Shed") else return true
  match entry.value.utf8_lossy().lower_ascii() {
    "true" | "yes" | "on" | "1" => true
    "false" | "no" | "off" | "0" => false
    else => fail bad_line(entry.line, "expected true or false")
  }
}

// Skipping such a key, like any other that's unknown, could reverse every crossing.
fn is_mistyped_shed(key: [u8]) -> Bool {
  key.filter(c => c.is_letter()).equals_no_case_ascii("RisingShed")
    and not key.equals_no_case_ascii("Rising Shed")
}

// Reads a section that has to have a line for each end, or for each pick.
fn read_lists(sections: Sections, name: Str, threads: Count, items: Count) -> Lists
    fails BadLoomFile {
  listing = Listing.of(sections.needed(name), threads)
  var found = Lists.new()
  for line in listing.lines {
    list = line.read_list(items)
    if line.number == found.size() + 1 { found.push(list) }
  }

  if found.size() < threads.size { fail listing.lack(threads.kind, found.size() + 1, name) }
  found
}

// Only the treadles that are used need a line.
fn read_tieup(sections: Sections, treadles: Count, shafts: Count, used: Set<Size>) -> Ties
    fails BadLoomFile {
  listing = if sections.find("TIEUP") is some(section) {
    Listing.of(section, treadles)
  } else {
    Listing { lines: [], skipped_line: sections.odd_heading_line }
  }

  var tieup: Ties = Map()
  for line in listing.lines { tieup[line.number] = line.read_list(shafts) }

  if used.keys().filter(treadle => not tieup.has(treadle)).min() is some(untied) {
    fail listing.lack(:treadle, untied, "TIEUP")
  }

  tieup
}

fn check_plan(plan: Lists, treadling: Lists, tieup: Ties) fails BadLoomFile {
  for y in 0..plan.size() {
    if plan.get(y) != lists.tied_to(treadling.get(y), tieup) {
      fail BadLoomFile { message: "pick {y + 1}: [LIFTPLAN] and [TREADLING] move different shafts" }
    }
  }
}

// The line of one end, pick or treadle.
type NumberedLine { number: Size, line: Int, value: [u8] }

// A section's lines, in the order of their numbers, and the first that has a word for its key.
type Listing { lines: List<NumberedLine>, skipped_line: Int? }

fn Listing.of(section: Section, count: Count) -> Listing fails BadLoomFile {
  var lines = List<NumberedLine>(), skipped_line: Int? = none
  for entry in section.entries() {
    if entry.key[0].is_letter() or not entry.key[..1].is_ascii() {
      skipped_line = skipped_line else entry.line
    } else {
      number = count.read_one(entry.key, entry.line)
      lines.push(NumberedLine { number, line: entry.line, value: entry.value })
    }
  }

  lines.sort_by_int(line => line.number)
  for i in 1..lines.size {
    if lines[i].number == lines[i - 1].number {
      fail bad_line(lines[i].line, "{count.kind.name} {lines[i].number} comes twice")
    }
  }

  Listing { lines, skipped_line }
}

fn Listing.lack(self, kind: Kind, number: Size, section: Str) -> BadLoomFile {
  missing("{kind.name} {number} is missing from [{section}]", @skipped_line)
}

// Returns its numbers once each, in ascending order.
fn NumberedLine.read_list(self, items: Count) -> List<Size> fails BadLoomFile {
  var list = List<Size>()
  if @value.is_empty() or parse_number(@value) == 0 { return list }

  for item in @value.split(',') { list.push(items.read_one(item.trim_chars(spaces), @line)) }

  list.sort()
  list.dedup()
  list
}

// Reads the number of one of the things that are counted.
fn Count.read_one(self, digits: [u8], line: Int) -> Size fails BadLoomFile {
  number = parse_number(digits) else fail bad_line(line, "expected the {@kind.name}'s number")
  if not (1 <= number <= @size) {
    fail bad_line(line, "{@kind.name} {number} isn't from 1 to {@size}")
  }

  number
}

fn parse_number(digits: [u8]) -> Size? { Size.of(try digits.parse_digits(10)) }
