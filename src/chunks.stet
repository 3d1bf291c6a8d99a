// Scans a file in chunks, on all cores.
//
// Whether a line starts at an offset depends only on the byte there and the byte before it. So each
// chunk is read along with the byte after it, and needs nothing else from its neighbors. That's
// also how a CR LF stays one ending when a chunk ends between the two.

import cores
import io
import ./fast

pub type ChunkSize = Size where it >= 1

// A chunk of this size is still in its core's cache when it's scanned.
pub const default_size = 256 << 10

// A batch is the chunks that are scanned side by side. Their offsets are all in memory at once.
const batch_bytes = 16 << 20
const max_batch_chunks = 64

// Passes `visit` the offsets at which lines start in the first `size` bytes of `log`, in order and
// encoded as the index has them. Fails with `changed` if the log is shorter than that.
pub fn scan<E>(
  log: io.File,
  size: Size,
  chunk_size: ChunkSize,
  lone_cr: Bool,
  visit: fn([u8]) fails E | io.Error,
) fails E | io.Error {
  batch_size = chunk_size * (batch_bytes / chunk_size).clamp(1, max_batch_chunks)
  for from in 0..size by batch_size {
    count = min(batch_size, size - from).ceil_div(chunk_size)
    chunk_starts = List.filled_by(count, i => from + i * chunk_size)
    batch =
      cores.map(chunk_starts, at => scan_window(log, at, min(at + chunk_size + 1, size), lone_cr))
    for offsets in batch { visit(offsets) }
  }
}

fn scan_window(log: io.File, from: Size, to: Size, lone_cr: Bool) -> List<u8> {
  claim never uses files except [files.read]

  window = log.read_exact(from, to - from) else fail log.error(:changed)
  var offsets = List<u8>()
  fast.add_line_starts(edit offsets, window, from, lone_cr)
  offsets
}
