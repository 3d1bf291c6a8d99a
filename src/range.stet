// A range of lines, as the user writes it: N, FIRST:LAST or FIRST: for the rest of the file.

pub type LineNumber = Int where it >= 1

// Lines count from 1, and both ends are included. With no `last`, it goes on to the end.
pub data LineRange { first: LineNumber, last: LineNumber? }
  where last is not some(line) or first <= line

pub LineRange is Shown, FromText {
  misfit = "must be N, FIRST:LAST or FIRST:, where lines count from 1 and FIRST isn't after LAST"

  fn text(self) -> Text {
    if @last is some(last) { "{@first}:{last}" } else { "{@first}:" }
  }

  fn read(text: Str) -> LineRange? {
    (before, after) = text.cut(':')
    first = try parse_line_number(before)
    if after == "" { return LineRange { first, last: none } }

    last = try parse_line_number(after else before)
    if first <= last { LineRange { first, last } } else { none }
  }
}

fn parse_line_number(text: Str) -> LineNumber? { LineNumber.of(try text.parse_digits(10)) }

// Whether the range goes at least as far as this line.
pub fn LineRange.reaches(self, line: Int) -> Bool { @last is not some(last) or last >= line }

spec fn LineRange.asks_for(self, line: Int) -> Bool {
  @first <= line and (@last is not some(last) or line <= last)
}

// Returns the last line of the range that a file has, or none if it has none of them.
pub fn LineRange.last_within(self, line_count: Size) -> LineNumber? {
  // The lines from `first` to the result are just those that were asked for and exist.
  claim every line: Int {
    (result is some(last) and @first <= line <= last) == (@asks_for(line) and line <= line_count)
  }

  claim (result is none) == (@first > line_count)

  if @first > line_count { return none }
  min(@last else line_count, line_count)
}

expect LineRange.read("7") == LineRange { first: 7, last: 7 }
expect LineRange.read("7:9") == LineRange { first: 7, last: 9 }
expect LineRange.read("7:") == LineRange { first: 7, last: none }

test "anything else is refused" {
  for text in ["", ":", ":5", "0", "0:3", "5:4", "-1", "1:2:3", "1-2", "99999999999999999999"] {
    expect LineRange.read(text) is none
  }
}

test "any range reads as it was written" (range: LineRange) {
  expect LineRange.read(range.text()) == range
  expect LineRange.read("{range.first}") == LineRange { first: range.first, last: range.first }
}
