// Scans a file in chunks, on all cores.
//
// Whether a line starts at an offset depends only on the byte there and the byte before it. So each
// chunk is read along with the byte after it, and needs nothing else from its neighbors. That's
// also how a CR LF stays one ending when a chunk ends between the two.

import io
import ./fast
import ./fields { encodes, numbers_in }
import ./in_order
import ./plain { starts_between }

part proofs/chunks

pub type ChunkSize = Size where it >= 1

// A chunk of this size is still in its core's cache when it's scanned.
pub const default_size = 128 << 10

// A span is the chunks that a core scans, one after another, before it passes on their offsets.
const span_bytes = 1 << 20
const max_span_chunks = 64

// Fewer cores are used if their spans would come to more than this, so that large chunks aren't in
// memory together.
const bytes_at_once = 16 << 20

// Passes `visit` the offsets at which lines start in the first `size` bytes of `log`, in order and
// encoded as the index has them. Fails with `changed` if the log is shorter than that.
pub fn scan(
  log: io.File,
  size: Size,
  chunk_size: ChunkSize,
  lone_cr: Bool,
  visit: concurrent fn([u8]) fails io.Error,
) {
  claim never uses files except [files.read, visit]

  // Whatever the chunk size, the spans' shares, taken in order, are all the bytewise offsets.
  claim before in_order.make_and_send(span_count, _, _, _) {
    every text: List<u8> {
      range_list(0, span_count).flat_map(span => share(text, size, chunk_size, span, lone_cr))
        == starts_between(text, 0, size, lone_cr)
    }
  }

  claim if succeeds {
    in_order.make_and_send.calls.size == 1 and in_order.make_and_send returned _
  }

  span_count = size.ceil_div(span_size(chunk_size))
  max_workers = max(bytes_at_once / max(span_size(chunk_size), span_bytes), 1)
  prove every text: List<u8> {
    range_list(0, span_count).flat_map(span => share(text, size, chunk_size, span, lone_cr))
      == starts_between(text, 0, size, lone_cr)
  } by {
    shares_join(text, size, chunk_size, span_count, lone_cr)
  }

  in_order.make_and_send(span_count, max_workers, (span, edit offsets, edit buffer) => {
    // If the log holds `text` throughout, each span's piece is just its share.
    claim every text: List<u8> {
      if succeeds and io.holds(log.name, text) {
        encodes(offsets, share(text, size, chunk_size, span, lone_cr))
      }
    }

    start = span * span_size(chunk_size)
    end = min(start + span_size(chunk_size), size)
    scan_span(log, size, start, end, chunk_size, lone_cr, edit offsets, edit buffer)
  }, visit)
}

fn span_size(chunk_size: ChunkSize) -> ChunkSize {
  chunk_size * (span_bytes / chunk_size).clamp(1, max_span_chunks)
}

// The offsets that a span has to find.
spec fn share(text: [u8], size: Int, chunk_size: ChunkSize, span: Int, lone_cr: Bool) -> List<Int> {
  found_between(
    text,
    size,
    span * span_size(chunk_size),
    (span + 1) * span_size(chunk_size),
    lone_cr,
  )
}

// The offsets that come of scanning the bytes in `from..to`.
spec fn found_between(text: [u8], size: Int, from: Int, to: Int, lone_cr: Bool) -> List<Int> {
  starts_between(text, first_judged(size, from), first_judged(size, to), lone_cr)
}

// A line that starts at a chunk's first byte is found by the chunk before, if there is one.
spec fn first_judged(size: Int, chunk_start: Int) -> Int {
  if chunk_start == 0 { 0 } else { min(chunk_start + 1, size) }
}

// Leaves `offsets` with just those that the chunks from `start` to `end` have.
fn scan_span(
  log: io.File,
  size: Size,
  start: Size,
  end: Size,
  chunk_size: ChunkSize,
  lone_cr: Bool,
  edit offsets: List<u8>,
  edit buffer: List<u8>,
) {
  require start <= end <= size
  claim every text: List<u8> {
    if succeeds and io.holds(log.name, text) {
      encodes(offsets, found_between(text, size, start, end, lone_cr))
    }
  }

  offsets.clear()
  var from = start
  while from < end {
    // The chunks so far have given all their offsets, and no other.
    invariant every text: List<u8> {
      if io.holds(log.name, text) {
        numbers_in(offsets) == found_between(text, size, start, from, lone_cr)
      }
    }

    to = min(from + chunk_size, end)
    read_window(log, from, min(to + 1, size) - from, edit buffer)
    fast.add_line_starts(edit offsets, buffer, from, lone_cr)
    prove every text: List<u8> {
      if io.holds(log.name, text) {
        numbers_in(offsets) == found_between(text, size, start, to, lone_cr)
      }
    } by {
      finds_join(text, size, start, from, to, lone_cr)
    }

    from = to
  }
}

// Leaves `window` with just the `size` bytes that `log` has at `from`.
fn read_window(log: io.File, from: Size, size: Size, edit window: List<u8>) {
  claim never uses files except [files.read]

  window.truncate(size)
  window.grow_to(size, 0)
  if log.read_at(from, edit window) < size { fail log.error(:changed) }
}
