// Scans a file in chunks, on all cores.
//
// Whether a line starts at an offset depends only on the byte there and the byte before it. So each
// chunk is read along with the byte before it, and needs nothing else from its neighbors. That's
// also how a CR LF stays one ending when a chunk ends between the two.

import cores
import io
import ./fast

pub type ChunkSize = Size where it >= 1

// A chunk of this size is still in its core's cache when it's scanned.
pub const default_size = 256 << 10

// A batch is the chunks that are scanned side by side. Their offsets are all in memory at once.
const batch_bytes = 16 << 20
const max_batch_chunks = 64

// Passes `visit` the offsets at which lines start in the first `size` bytes of `log`, in order and
// a chunk at a time. Fails with `changed` if the log is shorter than that.
pub fn scan<E>(
  log: io.File,
  size: Size,
  chunk_size: ChunkSize,
  lone_cr: Bool,
  visit: fn([Int]) fails E | io.Error,
) fails E | io.Error {
  batch_size = chunk_size * (batch_bytes / chunk_size).clamp(1, max_batch_chunks)
  for from in 0..size by batch_size {
    to = min(from + batch_size, size)
    for starts in scan_batch(log, from, to, chunk_size, lone_cr) { visit(starts) }
  }
}

fn scan_batch(
  log: io.File,
  from: Size,
  to: Size,
  chunk_size: ChunkSize,
  lone_cr: Bool,
) -> List<List<Int>> {
  var chunk_starts = List<Size>()
  for at in from..to by chunk_size { chunk_starts.push(at) }
  cores.map(chunk_starts, at => scan_chunk(log, at, min(at + chunk_size, to), lone_cr))
}

// Returns the offsets in `from..to` at which a line starts.
fn scan_chunk(log: io.File, from: Size, to: Size, lone_cr: Bool) -> List<Int> {
  require from < to

  window_start = max(from - 1, 0)
  window = log.read_exact(window_start, to - window_start) else fail log.error(:changed)
  starts = fast.line_starts(window, lone_cr)
  if from == 0 { return starts }

  // The window's first byte seems to start a line, but it belongs to the chunk before.
  starts[1..].map(start => window_start + start)
}
