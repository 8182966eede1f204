test parse {
  "101-500" => Range { first: 101, last: 500 }
  "9"       => Range { first: 9, last: 9 }
  "1-1"     => Range { first: 1, last: 1 }
  "07-010"  => Range { first: 7, last: 10 }
}

test "a range that's malformed, starts at 0 or runs backward is refused" {
  malformed = ["", "-", "3-", "-3", "1--3", "1-2-3", "+3", "1-+3", " 3", "3 ", "1 - 3", "1,000"]
  for text in malformed { expect parse(text) is none }
  for text in ["1_000", "1..3", "1e3", "0x3", "a", "1–3", "٣", "3\n"] { expect parse(text) is none }
  for text in ["0", "0-3", "00-3", "1-0", "4-3", "10-9"] { expect parse(text) is none }
}

test span_of {
  none, 11                          => Span { start: 0, end: 11 }
  Range { first: 1, last: 11 }, 11  => Span { start: 0, end: 11 }
  Range { first: 3, last: 10 }, 11  => Span { start: 2, end: 10 }
  Range { first: 11, last: 11 }, 11 => Span { start: 10, end: 11 }
  Range { first: 5, last: 12 }, 11  => none
  Range { first: 12, last: 12 }, 11 => none
}

test "a huge number is past the edge of even the largest design" {
  number = each("{Size.largest() + 1}", "18446744073709551617", "9".repeat(100))
  expect parse(each(number, "1-{number}")) is some(range) and span_of(range, Size.largest()) is none
}
