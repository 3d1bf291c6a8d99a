// Scans a file in chunks, on all cores.
//
// Whether a line starts at an offset depends only on the byte there and the byte before it. So each
// chunk is read along with the byte after it, and needs nothing else from its neighbors. That's
// also how a CR LF stays one ending when a chunk ends between the two.

import io
import ./fast
import ./in_order

pub type ChunkSize = Size where it >= 1

// A chunk of this size is still in its core's cache when it's scanned.
pub const default_size = 128 << 10

// A span is the chunks that a core scans, one after another, before it passes on their offsets.
const span_bytes = 1 << 20
const max_span_chunks = 64

// Fewer cores are used if their spans would come to more than this, so that large chunks aren't in
// memory together.
const bytes_at_once = 16 << 20

// Passes `visit` the offsets at which lines start in the first `size` bytes of `log`, in order and
// encoded as the index has them. Fails with `changed` if the log is shorter than that.
pub fn scan(
  log: io.File,
  size: Size,
  chunk_size: ChunkSize,
  lone_cr: Bool,
  visit: concurrent fn([u8]) fails io.Error,
) {
  span_size = chunk_size * (span_bytes / chunk_size).clamp(1, max_span_chunks)
  max_workers = max(bytes_at_once / max(span_size, span_bytes), 1)
  in_order.make_and_send(
    size.ceil_div(span_size),
    max_workers,
    (span, edit offsets, edit buffer) => {
      offsets.clear()
      for from in span * span_size..min((span + 1) * span_size, size) by chunk_size {
        read_window(log, from, min(chunk_size + 1, size - from), edit buffer)
        fast.add_line_starts(edit offsets, buffer, from, lone_cr)
      }
    },
    visit,
  )
}

// Leaves `window` with just the `size` bytes that `log` has at `from`.
fn read_window(log: io.File, from: Size, size: Size, edit window: List<u8>) {
  claim never uses files except [files.read]

  window.truncate(size)
  window.grow_to(size, 0)
  if log.read_at(from, edit window) < size { fail log.error(:changed) }
}
