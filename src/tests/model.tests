// A slow, simple account of a log's lines, to compare the tool with. It uses none of the tool's
// code.

pub table Piece | text: Str {
  lf            | "\n"
  cr            | "\r"
  word          | "word"
  sentence      | "enough text that a few of these fill a block"
}

// A model that shares nothing with the scan: it peels off one line and its ending at a time.
pub fn split_lines(text: Str, lone_cr: Bool) -> List<Text> {
  endings: List<Text> = if lone_cr { ["\r\n", "\n", "\r"] } else { ["\r\n", "\n"] }
  var lines = List<Text>(), rest = text
  while not rest.is_empty() {
    var size = 0
    while size < rest.size and not endings.any(ending => rest[size..].starts_with(ending)) {
      size += 1
    }

    size += endings.first_where(ending => rest[size..].starts_with(ending))?.size else 0
    lines.push(rest[..size])
    rest = rest[size..]
  }

  lines
}

// A model that knows nothing about endings: a line is finished if no next byte would change it.
pub fn finished_lines(text: Str, lone_cr: Bool) -> List<Text> {
  var lines = split_lines(text, lone_cr)
  for next in ["x", "\r", "\n"] {
    later = split_lines("{text}{next}", lone_cr)
    if lines != later[..lines.size] { _ = lines.pop() }
  }

  lines
}
