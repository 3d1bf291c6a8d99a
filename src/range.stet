// The lines that the user asks for: N, FIRST:LAST, FIRST: for the rest, or the last few.

pub type LineNumber = Int where it >= 1

// Lines count from 1, and both ends are included. With no `last`, it goes on to the end.
pub data LineRange { first: LineNumber, last: LineNumber? }
  where last is not some(line) or first <= line

pub LineRange is Shown, FromText {
  misfit = "must be N, FIRST:LAST or FIRST:, where lines count from 1 and FIRST isn't after LAST"

  fn text(self) -> Text {
    if @last is some(last) { "{@first}:{last}" } else { "{@first}:" }
  }

  fn read(text: Str) -> LineRange? {
    (before, after) = text.cut(':')
    first = try parse_line_number(before)
    if after == "" { return LineRange { first, last: none } }

    last = try parse_line_number(after else before)
    if first <= last { LineRange { first, last } } else { none }
  }
}

fn parse_line_number(text: Str) -> LineNumber? { LineNumber.of(try text.parse_digits(10)) }

// Whether the range goes at least as far as this line.
fn LineRange.reaches(self, line: Int) -> Bool { @last is not some(last) or last >= line }

spec fn LineRange.asks_for(self, line: Int) -> Bool {
  @first <= line and (@last is not some(last) or line <= last)
}

// Returns the last line of the range that a file has, or none if it has none of them.
pub fn LineRange.last_within(self, line_count: Size) -> LineNumber? {
  // The lines from `first` to the result are just those that were asked for and exist.
  claim every line: Int {
    (result is some(last) and @first <= line <= last) == (@asks_for(line) and line <= line_count)
  }

  claim (result is none) == (@first > line_count)

  if @first > line_count { return none }
  min(@last else line_count, line_count)
}

pub type PositiveSize = Size where it >= 1

pub data LineCount { lines: PositiveSize }

pub LineCount is Shown, FromText {
  misfit = "must be a whole number of at least 1"

  fn text(self) -> Text { "{@lines}" }

  // No file has more lines than the largest Size, so a larger number means the same.
  fn read(text: Str) -> LineCount? {
    LineCount { lines: try PositiveSize.of(try text.bytes.parse_size_clamped()) }
  }
}

pub type Selection = range(LineRange) | last(LineCount)

// Whether it goes as far as the end of a file with this many lines.
pub fn Selection.reaches_end(self, line_count: Size) -> Bool {
  match self {
    :range(range) => range.reaches(line_count)
    :last(_) => true
  }
}

// Returns the range that this stands for in a file with this many lines. The last lines of an empty
// file make no range.
pub fn Selection.range_in(self, line_count: Size) -> LineRange? {
  claim match self {
    :range(range) => result == range
    :last(count) => if result is some(range) {
      range.last == line_count and line_count - range.first + 1 == min(count.lines, line_count)
    } else {
      line_count == 0
    }
  }

  match self {
    :range(range) => range
    :last(_) if line_count == 0 => none
    :last(count) => LineRange { first: max(line_count - count.lines + 1, 1), last: line_count }
  }
}

expect LineRange.read("7") == LineRange { first: 7, last: 7 }
expect LineRange.read("7:9") == LineRange { first: 7, last: 9 }
expect LineRange.read("7:") == LineRange { first: 7, last: none }

test "anything else is refused" {
  for text in ["", ":", ":5", "0", "0:3", "5:4", "-1", "1:2:3", "1-2", "99999999999999999999"] {
    expect LineRange.read(text) is none
  }
}

test "any range reads as it was written" (range: LineRange) {
  expect LineRange.read(range.text()) == range
  expect LineRange.read("{range.first}") == LineRange { first: range.first, last: range.first }
}
