// Where lines start, found one byte at a time. This is the version that a reviewer reads.
//
// A line ends with LF or CR LF. If `lone_cr` is true, a CR with no LF after it ends one too.

// The rule, in SPEC.md's words. A line has at least one byte, so none starts at the end of the
// text.
pub spec fn is_line_start(text: [u8], at: Int, lone_cr: Bool) -> Bool {
  if at < 0 or at >= text.size { return false }
  if at == 0 { return true }

  is_after_lf = text[at - 1] == '\n'
  is_after_lone_cr = text[at - 1] == '\r' and text[at] != '\n'
  is_after_lf or (lone_cr and is_after_lone_cr)
}

// The offsets in `from..to` at which a line starts, in order.
pub spec fn starts_between(text: [u8], from: Int, to: Int, lone_cr: Bool) -> List<Int> {
  decreases to - from

  if to <= from { return [] }
  earlier = starts_between(text, from, to - 1, lone_cr)
  if is_line_start(text, to - 1, lone_cr) { earlier + [to - 1] } else { earlier }
}

// How many lines have their whole ending in the first `size` bytes. An LF finishes a line at once.
// A CR may be half of a CR LF, so it's the byte after it that does.
pub spec fn finished_count(text: [u8], size: Int, lone_cr: Bool) -> Int {
  decreases size

  if size <= 0 { return 0 }
  finishes_line = text.get(size - 1) == '\n' or (lone_cr and text.get(size - 2) == '\r')
  finished_count(text, size - 1, lone_cr) + Int(finishes_line)
}

// Whether `byte` is the last of a line ending, given the byte that follows it.
pub fn ends_line(byte: u8, next: u8, lone_cr: Bool) -> Bool {
  byte == '\n' or (lone_cr and byte == '\r' and next != '\n')
}

pub fn line_starts(text: [u8], lone_cr: Bool) -> List<Int> {
  claim never panics
  claim terminates
  claim result == starts_between(text, 0, text.size, lone_cr)
  claim every start in result { is_line_start(text, start, lone_cr) }
  claim every at in 0..text.size {
    if is_line_start(text, at, lone_cr) { result.has(at) }
  }

  claim every i in 1..result.size { result[i - 1] < result[i] }

  // Whatever the rule says, no byte is outside a line, no CR LF is split, and a CR ends nothing
  // unless the user asked.
  claim if text.is_empty() { result.is_empty() } else { result.first() == 0 }
  claim every start in result { not appears_at(text, "\r\n", start - 1) }
  claim every start in result { lone_cr or start == 0 or text[start - 1] == '\n' }

  if text.is_empty() { return [] }

  var starts: List<Int> = [0]
  for at in 0..text.size - 1 {
    if ends_line(text[at], text[at + 1], lone_cr) { starts.push(at + 1) }
  }

  starts
}

pub proof fn starts_join(text: [u8], from: Int, cut: Int, to: Int, lone_cr: Bool) {
  require from <= cut <= to
  claim starts_between(text, from, cut, lone_cr) + starts_between(text, cut, to, lone_cr)
    == starts_between(text, from, to, lone_cr)
}

// Adding to a text changes no line start that it had, even if it ended between a CR and an LF.
pub proof fn starts_outlast_appends(text: [u8], added: [u8], to: Int, lone_cr: Bool) {
  require to <= text.size
  claim starts_between(text + added, 0, to, lone_cr) == starts_between(text, 0, to, lone_cr)

  if to > 0 { starts_outlast_appends(text, added, to - 1, lone_cr) }
}

// Only the last line can be unfinished, and it's finished just if it ends with an LF.
pub proof fn last_byte_decides(text: [u8], size: Int, lone_cr: Bool) {
  spec line_count = starts_between(text, 0, size, lone_cr).size

  require 0 <= size <= text.size

  claim (line_count == 0) == (size == 0)
  claim finished_count(text, size, lone_cr)
    == if size == 0 or text[size - 1] == '\n' { line_count } else { line_count - 1 }

  if size > 0 { last_byte_decides(text, size - 1, lone_cr) }
}
