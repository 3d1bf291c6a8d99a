// Where lines start, found one byte at a time. This is the version that a reviewer reads.
//
// A line ends with LF or CR LF. If `lone_cr` is true, a CR with no LF after it ends one too.

// The rule, in SPEC.md's words. A line has at least one byte, so none starts at the end of the
// text.
pub spec fn is_line_start(text: [u8], at: Int, lone_cr: Bool) -> Bool {
  if at < 0 or at >= text.size { return false }
  if at == 0 { return true }

  is_after_lf = text[at - 1] == '\n'
  is_after_lone_cr = text[at - 1] == '\r' and text[at] != '\n'
  is_after_lf or (lone_cr and is_after_lone_cr)
}

// Whether `byte` is the last of a line ending, given the byte that follows it.
pub fn ends_line(byte: u8, next: u8, lone_cr: Bool) -> Bool {
  byte == '\n' or (lone_cr and byte == '\r' and next != '\n')
}

pub fn line_starts(text: [u8], lone_cr: Bool) -> List<Int> {
  claim every start in result { is_line_start(text, start, lone_cr) }
  claim every at in 0..text.size {
    if is_line_start(text, at, lone_cr) { result.has(at) }
  }

  claim every i in 1..result.size { result[i - 1] < result[i] }

  if text.is_empty() { return [] }

  var starts: List<Int> = [0]
  for at in 0..text.size - 1 {
    if ends_line(text[at], text[at + 1], lone_cr) { starts.push(at + 1) }
  }

  starts
}
