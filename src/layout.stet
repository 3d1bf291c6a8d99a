// The index's bytes. README.md gives their layout, for viewers that read it themselves.
//
// In the claims, here and in other modules, `saved` is all of an index file's bytes, and `text` is
// all of a log's.

import crc
import system { FileTime }
import ./fields { encodes }
import ./plain { is_line_start, starts_between }
import ./snapshot { Snapshot }

part proofs/layout

pub const magic = "LINEIDX2"

// Every field is a little-endian number of this many bytes.
pub const field_size = 8

// The summary is the part of the header that changes as the log grows. It's there twice, with a
// checksum, so that one copy can be read while the other is being written.
const summary_size = 7 * field_size
const first_summary = 2 * field_size
const second_summary = first_summary + summary_size
pub const header_size = second_summary + summary_size

// The old layout is only read. It has one summary, with no checksum, and its count is in a trailer.
pub const old_magic = "LINEIDX1"
pub const old_header_size = 7 * field_size
pub const trailer_size = 2 * field_size

// The count alone wouldn't show that a file was cut short, since an offset can look like one.
const end_mark = "LINE_END"

pub data Header { lone_cr: Bool, log: Snapshot, line_count: Size }

// The definitions from here to `counts_lone_cr` restate README.md's tables, and share no constant
// with the code.
pub spec fn is_new_header(bytes: [u8], header: Header) -> Bool {
  bytes.size == 128
    and bytes[..8] == "LINEIDX2"
    and field_at(bytes, 8) == Int(header.lone_cr)
    and is_summary(bytes[16..72], header)
    and is_summary(bytes[72..], header)
}

pub spec fn is_summary(bytes: [u8], header: Header) -> Bool {
  bytes.size == 56
    and describes_log(bytes, 0, header.log)
    and field_at(bytes, 40) == header.line_count
    and is_intact(bytes, 0)
}

pub spec fn describes_log(bytes: [u8], at: Int, log: Snapshot) -> Bool {
  field_at(bytes, at) == log.size
    and field_at(bytes, at + 8) == u64.wrap(log.modified.seconds)
    and field_at(bytes, at + 16) == u64.wrap(log.modified.subsecond_nanos)
    and field_at(bytes, at + 24) == u64.wrap(log.inode)
    and field_at(bytes, at + 32) == log.tail_checksum
}

pub spec fn is_intact(bytes: [u8], at: Int) -> Bool {
  0 <= at <= bytes.size - 56 and field_at(bytes, at + 48) == crc.crc32c_of(0, bytes[at..at + 48])
}

pub spec fn is_trailer(bytes: [u8], line_count: Int) -> Bool {
  bytes.size == 16 and bytes.load_le64(0) == line_count and bytes[8..] == "LINE_END"
}

pub spec fn has_old_layout(saved: [u8]) -> Bool { saved.starts_with("LINEIDX1") }

// Where the summary that counts is.
pub spec fn summary_at(saved: [u8]) -> Int {
  if has_old_layout(saved) or not is_intact(saved, 72) { return 16 }
  if is_intact(saved, 16) and field_at(saved, 16) >= field_at(saved, 72) { 16 } else { 72 }
}

// Whether `saved` begins with this header. The old layout's count isn't there.
pub spec fn has_header(saved: [u8], header: Header) -> Bool {
  field_at(saved, 8) == Int(header.lone_cr)
    and describes_log(saved, summary_at(saved), header.log)
    and (has_old_layout(saved)
      or (saved.starts_with("LINEIDX2")
        and is_intact(saved, summary_at(saved))
        and line_count_of(saved) == header.line_count))
}

pub spec fn is_whole(saved: [u8], header: Header) -> Bool {
  end = offsets_at(saved) + 8 * header.line_count
  has_header(saved, header)
    and saved.size >= end
    and (not has_old_layout(saved) or is_trailer(saved[end..], header.line_count))
}

pub spec fn offsets_at(saved: [u8]) -> Int {
  if has_old_layout(saved) { 56 } else { 128 }
}

pub spec fn line_count_of(saved: [u8]) -> Int {
  if has_old_layout(saved) {
    (saved.size - 56 - 16) / 8
  } else {
    field_at(saved, summary_at(saved) + 40)
  }
}

// The field at `at`, or -1 if the file has none there.
pub spec fn field_at(saved: [u8], at: Int) -> Int {
  if 0 <= at <= saved.size - 8 { saved.load_le64(at) } else { -1 }
}

pub spec fn indexed_size(saved: [u8]) -> Int { field_at(saved, summary_at(saved)) }

pub spec fn counts_lone_cr(saved: [u8]) -> Bool { field_at(saved, 8) == 1 }

// The offsets that an index with this header ought to have, if the log is `text`.
pub spec fn true_offsets(saved: [u8], text: [u8]) -> List<Int> {
  starts_between(text, 0, indexed_size(saved), counts_lone_cr(saved))
}

// How many lines are finished in the part of the log that was indexed.
pub spec fn finished_count_of(saved: [u8], text: [u8]) -> Int {
  plain.finished_count(text, indexed_size(saved), counts_lone_cr(saved))
}

// Where the log's first `lines` lines end.
pub spec fn end_of_lines(saved: [u8], text: [u8], lines: Int) -> Int {
  true_offsets(saved, text).get(lines) else indexed_size(saved)
}

pub spec fn has_true_offset(saved: [u8], text: [u8], i: Int) -> Bool {
  field_at(saved, offsets_at(saved) + 8 * i) == end_of_lines(saved, text, i)
}

// Whether `saved` is an index of `text`, or of a start of it, in which some offsets may be wrong,
// but no two in a row.
pub spec fn is_nearly_index_of(saved: [u8], text: [u8]) -> Bool {
  0 <= indexed_size(saved) <= text.size
    and line_count_of(saved) == true_offsets(saved, text).size
    and every i in 1..line_count_of(saved) {
      has_true_offset(saved, text, i - 1) or has_true_offset(saved, text, i)
    }
}

pub spec fn is_index_of(saved: [u8], text: [u8]) -> Bool {
  is_nearly_index_of(saved, text)
    and every i in 0..line_count_of(saved) { has_true_offset(saved, text, i) }
}

pub spec fn Header.has_real_time(self) -> Bool {
  0 <= @log.modified.subsecond_nanos < 1_000_000_000
}

pub fn Header.encode(self) -> List<u8> {
  claim is_new_header(result, self)

  summary = @encode_summary()
  concat([magic, u64(@lone_cr).le_bytes(), summary, summary])
}

pub fn Header.encode_summary(self) -> List<u8> {
  claim is_summary(result, self)

  var bytes = List<u8>()
  bytes.put_le64(u64(@log.size))
  bytes.put_le64(u64.wrap(@log.modified.seconds))
  bytes.put_le64(u64.wrap(@log.modified.subsecond_nanos))
  bytes.put_le64(u64.wrap(@log.inode))
  bytes.put_le64(@log.tail_checksum)
  bytes.put_le64(u64(@line_count))
  bytes.put_le64(crc.crc32c(0, bytes))
  bytes
}

// Returns how much of the log the summary at `at` covers, or none if its checksum is wrong.
fn size_covered(bytes: [u8], at: Size) -> u64? {
  require at + summary_size <= bytes.size
  claim if is_intact(bytes, at) {
    result is some(size) and size == field_at(bytes, at)
  } else {
    result is none
  }

  checksum_at = at + summary_size - field_size
  if bytes.load_le64(checksum_at) != crc.crc32c(0, bytes[at..checksum_at]) { return none }
  bytes.load_le64(at)
}

// Returns where the intact summary that covers more of the log is.
fn latest_summary(bytes: [u8]) -> Size? {
  require bytes.size == header_size

  match (size_covered(bytes, first_summary), size_covered(bytes, second_summary)) {
    (some(first), some(second)) => if first >= second { first_summary } else { second_summary }
    (some(_), none) => first_summary
    (none, some(_)) => second_summary
    (none, none) => none
  }
}

// Returns where the two summaries are, in the order to write them. The one that readers go by comes
// last, so there's always one that's intact.
pub fn summaries_in_writing_order(bytes: [u8]) -> (Size, Size) {
  require bytes.size == header_size
  claim if not has_old_layout(bytes) { result.1 == summary_at(bytes) }
  claim result == (16, 72) or result == (72, 16)

  if latest_summary(bytes) == second_summary {
    (first_summary, second_summary)
  } else {
    (second_summary, first_summary)
  }
}

// Whether an update has written one summary and not the other. That one may not be on the disk yet.
pub fn is_half_updated(bytes: [u8]) -> Bool {
  require bytes.size == header_size

  size_covered(bytes, first_summary) is some(first)
    and size_covered(bytes, second_summary) is some(second)
    and first != second
}

pub fn decode_header(bytes: [u8]) -> Header? {
  require bytes.size == header_size
  claim if result is some(header) and bytes.starts_with(magic) { has_header(bytes, header) }
  claim every header: Header {
    if bytes.starts_with(magic) and has_header(bytes, header) and header.has_real_time() {
      result == header
    }
  }

  at = try latest_summary(bytes)
  decode_fields(bytes, at, try Size.of(bytes.load_le64(at + 5 * field_size)))
}

pub fn decode_old_header(bytes: [u8], line_count: Size) -> Header? {
  require bytes.size == old_header_size
  claim if result is some(header) and has_old_layout(bytes) {
    has_header(bytes, header) and header.line_count == line_count
  }

  claim every header: Header {
    if has_old_layout(bytes)
        and has_header(bytes, header)
        and header.has_real_time()
        and header.line_count == line_count {
      result == header
    }
  }

  decode_fields(bytes, first_summary, line_count)
}

// Reads the fields that the two layouts share, with the summary at `at`.
fn decode_fields(bytes: [u8], at: Size, line_count: Size) -> Header? {
  require first_summary <= at <= bytes.size - 5 * field_size

  lone_cr = bytes.load_le64(magic.size)
  numbers = bytes[at..at + 5 * field_size].load_le64s(field => Int.wrap(field))
  [size, seconds, nanos, inode, checksum] = numbers else panic("five numbers describe a log")
  if lone_cr > 1 or nanos is not 0..=999_999_999 { return none }

  log = Snapshot {
    size: try Size.of(size),
    modified: FileTime.from_seconds(seconds, nanos),
    inode,
    tail_checksum: try u32.of(checksum),
  }

  Header { lone_cr: lone_cr == 1, log, line_count }
}

pub fn encode_trailer(line_count: Size) -> List<u8> {
  claim is_trailer(result, line_count)

  concat([u64(line_count).le_bytes(), end_mark])
}

pub proof fn header_reads_back(header: Header) {
  require header.has_real_time()
  claim decode_header(header.encode()) == header
}

// The parts that `indexing.build` writes make an index of the log, as the claims about reading one
// mean that.
pub proof fn parts_make_an_index(header: Header, offsets: [u8], text: [u8]) {
  spec saved = header.encode() + offsets

  require header.log.size <= text.size, header.line_count == offsets.size / 8
  require encodes(offsets, starts_between(text, 0, header.log.size, header.lone_cr))

  claim is_whole(saved, header) and is_index_of(saved, text)
}

// Whether `now` has the same magic, choice of endings and counted offsets as `before`.
pub spec fn keeps_offsets(before: [u8], now: [u8]) -> Bool {
  end = 128 + 8 * line_count_of(before)
  128 <= end <= min(before.size, now.size)
    and now[..16] == before[..16]
    and now[128..end] == before[128..end]
}

// Until an update has finished writing a summary, the index answers as it did, whatever has been
// added to the log, whatever follows the offsets, and however the spare summary was torn.
pub proof fn unfinished_update_changes_nothing(
  before: [u8],
  now: [u8],
  header: Header,
  text: [u8],
  added: [u8],
) {
  spec used = summary_at(before)
  spec spare = 16 + 72 - used

  require not has_old_layout(before), is_whole(before, header), is_index_of(before, text)
  require keeps_offsets(before, now), now[used..used + 56] == before[used..used + 56]
  require now[spare..spare + 56] == before[spare..spare + 56] or not is_intact(now, spare)

  claim is_whole(now, header) and is_index_of(now, text + added)

  plain.starts_outlast_appends(text, added, indexed_size(before), counts_lone_cr(before))
}

// Once the new offsets and the summary at `at` are written, it's an index of the grown log,
// wherever the append was cut. The other summary may be an older one, torn, or written too.
pub proof fn update_makes_an_index(
  before: [u8],
  now: [u8],
  header: Header,
  at: Int,
  text: [u8],
  added: [u8],
) {
  spec other = 16 + 72 - at
  spec end = 128 + 8 * line_count_of(before)

  require before.starts_with("LINEIDX2"),
    field_at(before, 8) == Int(header.lone_cr),
    is_index_of(before, text)
  require keeps_offsets(before, now),
    indexed_size(before) <= header.log.size <= text.size + added.size
  require encodes(
    now[end..],
    starts_between(text + added, indexed_size(before), header.log.size, header.lone_cr),
  )
  require header.line_count == (now.size - 128) / 8
  require at == 16 or at == 72, is_summary(now[at..at + 56], header)
  require field_at(now, other) < header.log.size
    or not is_intact(now, other)
    or is_summary(now[other..other + 56], header)

  claim is_whole(now, header) and is_index_of(now, text + added)

  plain.starts_outlast_appends(text, added, indexed_size(before), header.lone_cr)
  plain.starts_join(text + added, 0, indexed_size(before), header.log.size, header.lone_cr)
}

// A line that has been handed out as finished never gains or loses a byte. In any later index of
// the growing log, it's still finished and ends where it did, so the next line starts right there.
pub proof fn finished_lines_are_final(
  before: [u8],
  now: [u8],
  text: [u8],
  added: [u8],
  lines: Int,
) {
  spec lone_cr = counts_lone_cr(before)
  spec size = indexed_size(before)

  require is_nearly_index_of(before, text), is_nearly_index_of(now, text + added)
  require counts_lone_cr(now) == lone_cr, size <= indexed_size(now)
  require 0 <= lines <= finished_count_of(before, text)

  claim lines <= finished_count_of(now, text + added)
  claim end_of_lines(now, text + added, lines) == end_of_lines(before, text, lines)

  plain.last_byte_decides(text, size, lone_cr)
  plain.last_byte_decides(text + added, indexed_size(now), lone_cr)

  // The later offsets are the earlier ones and then more. After an LF, the next is right at `size`.
  plain.starts_outlast_appends(text, added, size, lone_cr)
  plain.starts_join(text + added, 0, size, indexed_size(now), lone_cr)
  if size < indexed_size(now) {
    plain.starts_join(text + added, size, size + 1, indexed_size(now), lone_cr)
  }
}
