import system { FakeDisk }
import ./plain

with Fs, Disk, FileInfo, FileControl = FakeDisk.new()

port type FoundOffsets { bytes: List<u8> = [] }

locked port Found = FoundOffsets

pub fn FoundOffsets.add(edit self, offsets: [u8]) { @bytes.extend(offsets) }

pub fn FoundOffsets.all(self) -> List<Int> { fast.decode_offsets(@bytes) }

fn scanned(
  text: [u8],
  size: Size,
  chunk_size: ChunkSize,
  lone_cr: Bool,
  origin: Size = 0,
) -> List<Int> {
  Fs.files["log"] = copy text
  with Found = FoundOffsets {} {
    scan(io.open("log"), origin, size, chunk_size, lone_cr, offsets => Found.add(offsets))
    Found.all()
  }
}

test "a CR LF is one ending wherever the chunks are cut" {
  text = "a\r\n\r\nbc\r\r\nd\re\r"
  chunk_size = each(1..16)
  expect scanned(text, text.size, chunk_size, lone_cr: false) == [0, 3, 5, 10]
  expect scanned(text, text.size, chunk_size, lone_cr: true) == [0, 3, 5, 8, 10, 12]
}

table Piece | text: Str {
  lf        | "\n"
  cr        | "\r"
  letter    | "x"
  sentence  | "enough text that a few of these fill a block"
}

test "any chunk size gives the bytewise offsets" (pieces: List<Piece>, small: u8, lone_cr: Bool) {
  text = pieces.map(piece => piece.text).join("")
  for chunk_size in [1 + Int(small), default_size, 1 << 56] {
    expect scanned(text, text.size, chunk_size, lone_cr) == plain.line_starts(text, lone_cr)
  }
}

test "nothing is lost between spans" {
  text = "\r\n\n".repeat(max_span_chunks * 3)
  expect scanned(text, text.size, each(1, 2, 3), true) == plain.line_starts(text, true)
}

test "a scan can go on from wherever another stopped" {
  text = "\n\r\n\r\nbc\r\r\nd\re\r"
  (cut, chunk_size, lone_cr) = (each(0..=text.size), each(1, 2, 100), each(false, true))
  earlier = scanned(text[..cut], cut, chunk_size, lone_cr)
  expect earlier + scanned(text, text.size, chunk_size, lone_cr, origin: cut)
    == plain.line_starts(text, lone_cr)
}

test "nothing is lost between the spans of a scan that goes on" {
  text = "\r\n\n".repeat(max_span_chunks * 3)
  origin = each(1, 2, 3, max_span_chunks)
  expect scanned(text, text.size, each(1, 2), true, origin)
    == plain.line_starts(text, true).filter(start => start >= origin)
}

test "what's added after the scan begins is left out" {
  expect scanned("a\nb\nc\n", 4, each(1, 3, 100), false) == [0, 2]
}

test "a log that shrinks during the scan is a failure" {
  expect scanned("a\nb\n", 5, each(1, 100), false) fails io.Error { reason: :changed, .. }
}
