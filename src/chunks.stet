// Scans a file in chunks, on all cores.
//
// Whether a line starts at an offset depends only on the byte there and the byte before it. So each
// chunk is read along with the byte after it, and needs nothing else from its neighbors. That's
// also how a CR LF stays one ending when a chunk ends between the two.

import io
import ./fast
import ./fields { encodes, numbers_in }
import ./in_order
import ./plain { starts_between }

part proofs/chunks

pub type ChunkSize = Size where it >= 1

// A chunk of this size is still in its core's cache when it's scanned.
pub const default_size = 128 << 10

// A span is the chunks that a core scans, one after another, before it passes on their offsets.
const span_bytes = 1 << 20
const max_span_chunks = 64

// Fewer cores are used if their spans would come to more than this, so that large chunks aren't in
// memory together.
const bytes_at_once = 16 << 20

// Passes `visit` the offsets in `origin..size` at which lines start in `log`, in order and encoded
// as the index has them. Fails with `changed` if the log is shorter than that.
pub fn scan(
  log: io.File,
  origin: Size,
  size: Size,
  chunk_size: ChunkSize,
  lone_cr: Bool,
  visit: concurrent fn([u8]) fails io.Error,
) {
  require origin <= size
  claim never uses files except [files.read, visit]

  // Whatever the chunk size, the spans' shares, taken in order, are all the bytewise offsets.
  claim before in_order.make_and_send(span_count, _, _, _) {
    every text: List<u8> {
      range_list(0, span_count)
          .flat_map(span => share(text, origin, size, chunk_size, span, lone_cr))
        == starts_between(text, origin, size, lone_cr)
    }
  }

  claim if succeeds {
    in_order.make_and_send.calls.size == 1 and in_order.make_and_send returned _
  }

  span_count = (size - origin).ceil_div(span_size(chunk_size))
  max_workers = max(bytes_at_once / max(span_size(chunk_size), span_bytes), 1)
  prove every text: List<u8> {
    range_list(0, span_count).flat_map(span => share(text, origin, size, chunk_size, span, lone_cr))
      == starts_between(text, origin, size, lone_cr)
  } by {
    shares_join(text, origin, size, chunk_size, span_count, lone_cr)
  }

  in_order.make_and_send(span_count, max_workers, (span, edit offsets, edit buffer) => {
    // If the log holds `text` throughout, each span's piece is just its share.
    claim every text: List<u8> {
      if succeeds and io.holds(log.name, text) {
        encodes(offsets, share(text, origin, size, chunk_size, span, lone_cr))
      }
    }

    start = origin + span * span_size(chunk_size)
    end = min(start + span_size(chunk_size), size)
    scan_span(log, origin, size, start, end, chunk_size, lone_cr, edit offsets, edit buffer)
  }, visit)
}

fn span_size(chunk_size: ChunkSize) -> ChunkSize {
  chunk_size * (span_bytes / chunk_size).clamp(1, max_span_chunks)
}

// The offsets that a span has to find.
spec fn share(
  text: [u8],
  origin: Int,
  size: Int,
  chunk_size: ChunkSize,
  span: Int,
  lone_cr: Bool,
) -> List<Int> {
  start = origin + span * span_size(chunk_size)
  found_between(text, origin, size, start, start + span_size(chunk_size), lone_cr)
}

// The offsets that come of scanning the bytes in `from..to`.
spec fn found_between(
  text: [u8],
  origin: Int,
  size: Int,
  from: Int,
  to: Int,
  lone_cr: Bool,
) -> List<Int> {
  starts_between(text, first_judged(origin, size, from), first_judged(origin, size, to), lone_cr)
}

// A line that starts at a chunk's first byte is found by the chunk before, if there is one.
spec fn first_judged(origin: Int, size: Int, chunk_start: Int) -> Int {
  if chunk_start == origin { origin } else { min(chunk_start + 1, size) }
}

// Leaves `offsets` with just those that the chunks from `start` to `end` have.
fn scan_span(
  log: io.File,
  origin: Size,
  size: Size,
  start: Size,
  end: Size,
  chunk_size: ChunkSize,
  lone_cr: Bool,
  edit offsets: List<u8>,
  edit buffer: List<u8>,
) {
  require origin <= start <= end <= size
  claim every text: List<u8> {
    if succeeds and io.holds(log.name, text) {
      encodes(offsets, found_between(text, origin, size, start, end, lone_cr))
    }
  }

  offsets.clear()
  var from = start
  while from < end {
    // The chunks so far have given all their offsets, and no other.
    invariant every text: List<u8> {
      if io.holds(log.name, text) {
        numbers_in(offsets) == found_between(text, origin, size, start, from, lone_cr)
      }
    }

    to = min(from + chunk_size, end)
    if from == origin and origin > 0 { add_start_at(edit offsets, log, origin, lone_cr) }
    read_window(log, from, min(to + 1, size) - from, edit buffer)
    fast.add_line_starts(edit offsets, buffer, from, lone_cr)
    prove every text: List<u8> {
      if io.holds(log.name, text) {
        numbers_in(offsets) == found_between(text, origin, size, start, to, lone_cr)
      }
    } by {
      finds_join(text, origin, size, start, from, to, lone_cr)
      plain.starts_join(text, origin, origin + 1, min(to + 1, size), lone_cr)
    }

    from = to
  }
}

// Adds `at` to `offsets` if a line starts there. A scan that begins partway through the log needs
// this for its first byte, which has no chunk before it.
fn add_start_at(edit offsets: List<u8>, log: io.File, at: Size, lone_cr: Bool) {
  require at > 0
  proved require offsets.size % fast.offset_size == 0
  claim offsets.size % fast.offset_size == 0
  claim every text: List<u8> {
    if succeeds and io.holds(log.name, text) {
      numbers_in(offsets) == numbers_in(old offsets) + starts_between(text, at, at + 1, lone_cr)
    }
  }

  around = log.read_exact(at - 1, 2) else fail log.error(:changed)
  if plain.ends_line(around[0], around[1], lone_cr) { fast.put_offset(edit offsets, at) }
}

// Leaves `window` with just the `size` bytes that `log` has at `from`.
fn read_window(log: io.File, from: Size, size: Size, edit window: List<u8>) {
  claim never uses files except [files.read]

  window.truncate(size)
  window.grow_to(size, 0)
  if log.read_at(from, edit window) < size { fail log.error(:changed) }
}
