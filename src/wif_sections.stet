// Cuts a loom file (WIF) into its `[SECTION]`s, and those into `key=value` lines.
//
// A section or a key is only checked when it's asked for, so the others may hold anything.
import io
import ./intake { byte_order_mark }

pub const spaces = ascii_set(" \t")

pub data BadLoomFile { message: Text }

// Lines are counted from 1.
pub fn bad_line(line: Int, problem: Str) -> BadLoomFile {
  BadLoomFile { message: "line {line}: {problem}" }
}

// What's missing may only be mistyped, in a line that was skipped.
pub fn missing(problem: Str, skipped_line: Int?) -> BadLoomFile {
  line = skipped_line else return BadLoomFile { message: problem }
  BadLoomFile { message: "{problem}, or line {line} is malformed" }
}

// Whether the first line that isn't blank or a comment starts with [. The reader doesn't move.
pub fn is_loom_file(edit input: io.Reader) -> Bool {
  _ = input.fill(byte_order_mark.size)
  var at = if input.buffered().starts_with(byte_order_mark) { byte_order_mark.size } else { 0 }
  var is_in_comment = false
  while input.fill(at + 1) > at {
    match input.buffered()[at] {
      ';' => is_in_comment = true
      '\n' => is_in_comment = false
      ' ' | '\t' | '\r' => {}
      c => if not is_in_comment { return c == '[' }
    }

    at += 1
  }

  false
}

// `line` is the heading's, and the body is the whole lines after it.
pub type Section { name: [u8], line: Int, body: [u8] }

pub type Sections {
  all: List<Section>,                   // those that aren't empty
  pub readonly odd_heading_line: Int?,  // the first that starts with [ but isn't a heading
}

pub data Entry { line: Int, key: [u8], value: [u8] }

pub fn Sections.of(file: [u8]) -> Sections fails BadLoomFile {
  // A file that's cut within a line is refused.
  claim if succeeds and not result.all.is_empty() { file.last() == '\n' }

  text = file.strip_prefix(byte_order_mark) else file
  var all = List<Section>(), odd_heading_line: Int? = none
  var name = text[..0], heading_line = 0, body_start = 0
  var line = 0, at = 0
  while at < text.size {
    invariant (at == 0 and all.is_empty()) or (0 < at <= text.size and text[at - 1] == '\n')

    line += 1
    size = text[at..].find('\n')
      else fail bad_line(line, "it has no line break, so the file may be cut short")
    content = content_of(text[at..at + size])
    at += size + 1
    if content.is_empty() { continue }

    if heading_name(content) is some(next_name) {
      (name, heading_line, body_start) = (next_name, line, at)
      continue
    }

    if heading_line == 0 { fail bad_line(line, "expected [SECTION]") }
    if content.starts_with("[") and odd_heading_line is none { odd_heading_line = line }

    // The section now reaches this line.
    if all.last()?.line == heading_line { _ = all.pop() }
    all.push(Section { name, line: heading_line, body: text[body_start..at] })
  }

  Sections { all, odd_heading_line }
}

// Returns a line without its CR, its comment and the spaces around it.
fn content_of(line: [u8]) -> [u8] {
  (line.strip_suffix("\r") else line).cut(';').0.trim_chars(spaces)
}

fn heading_name(content: [u8]) -> [u8]? {
  name = (try (try content.strip_prefix("[")).strip_suffix("]")).trim_chars(spaces)
  if name.is_empty() or name.has('[') or name.has(']') { none } else { name }
}

pub fn Sections.find(self, name: Str) -> Section? fails BadLoomFile {
  from self

  found = @all.filter(section => section.name.equals_no_case_ascii(name))
  if found.size > 1 { fail bad_line(found[1].line, "[{name}] comes twice") }
  found.first()
}

pub fn Sections.needed(self, name: Str) -> Section fails BadLoomFile {
  from self

  @find(name) else fail @lack("[{name}]")
}

pub fn Sections.lack(self, what: Str) -> BadLoomFile {
  missing("it has no {what}", @odd_heading_line)
}

pub fn Section.find(self, key: Str) -> Entry? fails BadLoomFile {
  from self

  var found: Entry? = none
  for entry in @entries() {
    if not entry.key.equals_no_case_ascii(key) { continue }
    if found is not none { fail bad_line(entry.line, "{key} comes twice") }
    found = entry
  }

  found
}

pub type Entries { rest: [u8], line: Int }

pub fn Section.entries(self) -> Entries { Entries { rest: @body, line: @line } }

pub Entries is Iterator {
  fn next(edit self) -> Entry? fails BadLoomFile {
    loop {
      (text, rest) = @rest.cut('\n')
      @rest = try rest
      @line += 1
      content = content_of(text)
      if content.is_empty() { continue }

      (key, some(value)) = content.cut('=') else fail bad_line(@line, "expected key=value")
      if key.is_empty() or key.starts_with("[") { fail bad_line(@line, "expected key=value") }
      return Entry { line: @line, key: key.trim_chars(spaces), value: value.trim_chars(spaces) }
    }
  }
}
