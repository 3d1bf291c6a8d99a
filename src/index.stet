// The index file. README.md gives its layout, for viewers that read it themselves.

import io
import ./chunks

const magic = "LINEIDX1"

// Every field is a little-endian number of this many bytes.
const field_size = 8

pub table Problem | message: Str {
  is_the_log      | "the index can't be the log itself"
  would_overwrite | "it exists and isn't a line index, so it was left alone"
}

data Header { lone_cr: Bool, log_size: Size }

fn Header.encode(self) -> List<u8> { concat([magic, encode_fields([Int(@lone_cr), @log_size])]) }

fn encode_fields(numbers: [Int]) -> List<u8> {
  var bytes = List.filled(numbers.size * field_size, u8(0))
  for i, number in numbers { bytes.store_le64(i * field_size, u64.wrap(number)) }
  bytes
}

fn starts_with_magic(file: io.File) -> Bool {
  file.read_exact(0, magic.size) is some(start) and start == magic.bytes
}

// Only an index is ever replaced, so swapping the command's two operands can't destroy a log.
fn check_replaceable(log: io.File, path: Path) {
  existing = io.stat(path) else return
  if existing.is_same_file(log.stat()) { fail Problem.is_the_log }
  if existing.kind is not :file or not starts_with_magic(io.open(path)) {
    fail Problem.would_overwrite
  }
}

// Saves an index of `log` at `path`, and returns the number of lines. If it fails or is killed,
// whatever was at `path` stays.
pub fn build(log: io.File, path: Path, chunk_size: chunks.ChunkSize, lone_cr: Bool) -> Int {
  claim before io.save_with(saved, _, _) { check_replaceable(path: saved) returned _ }

  check_replaceable(log, path)
  header = Header { lone_cr, log_size: log.size() }
  var line_count = 0
  io.save_with(path, add => {
    add(header.encode())
    chunks.scan(log, header.log_size, chunk_size, lone_cr, starts => {
      add(encode_fields(starts))
      line_count += starts.size
    })

    add(encode_fields([line_count]))
  })

  line_count
}
