// The ranges of ends or picks that a planner asks for, and whether they fit a design.

// Threads are numbered from 1, and both of these are included.
pub data Range { first: Int, last: Int } where 1 <= first <= last

// The positions from `start` up to `end`, counting from 0.
pub data Span { start: Size, end: Size } where start <= end

pub fn Span.size(self) -> Size { @end - @start }

pub Range is Shown {
  fn text(self) -> Text { "{@first}-{@last}" }
}

pub Range is FromText {
  misfit = "has to be FIRST-LAST or one number, and can't start at 0 or run backward"

  fn read(text: Str) -> Range? { parse(text) }
}

fn parse(text: [u8]) -> Range? {
  (before, after) = text.cut('-')
  first = try parse_number(before)
  last = try parse_number(after else before)
  if 1 <= first <= last { Range { first, last } } else { none }
}

// A number that's too large for an Int isn't malformed. Like the largest Int, it's past any edge.
fn parse_number(text: [u8]) -> Int? {
  if text.is_empty() or not text.all(byte => byte.is_digit()) { return none }
  text.parse_digits(10) else Int.max_value()
}

pub spec fn is_past_edge(range: Range?, count: Int) -> Bool {
  range is some(asked) and asked.last > count
}

// Returns where a range lies among this many threads, or none if it goes past their edge. With no
// range, that's all of them.
pub fn span_of(range: Range?, count: Size) -> Span? {
  // It's refused exactly when it's past the edge, and is never trimmed or filled out.
  claim (result is none) == is_past_edge(range, count)
  claim if result is some(span) {
    span.start + 1 == (range?.first else 1) and span.end == (range?.last else count) <= count
  }

  Range { first, last } = range else return Span { start: 0, end: count }
  if last <= count { Span { start: first - 1, end: last } } else { none }
}
