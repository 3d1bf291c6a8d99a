// The index's bytes. README.md gives their layout, for viewers that read it themselves.

import system { FileTime }
import ./fields { encodes }
import ./plain { is_line_start, starts_between }
import ./snapshot { Snapshot }

part proofs/layout

pub const magic = "LINEIDX1"

// The count alone wouldn't show that a file was cut short, since an offset can look like one.
const end_mark = "LINE_END"

// Every field is a little-endian number of this many bytes.
pub const field_size = 8
pub const header_size = 7 * field_size
pub const trailer_size = 2 * field_size

pub data Header { lone_cr: Bool, log: Snapshot }

// These three restate README.md's table, and share no constant with the code.
pub spec fn is_header(bytes: [u8], header: Header) -> Bool {
  bytes.size == 56
    and bytes[..8] == "LINEIDX1"
    and bytes.load_le64(8) == Int(header.lone_cr)
    and bytes.load_le64(16) == header.log.size
    and bytes.load_le64(24) == u64.wrap(header.log.modified.seconds)
    and bytes.load_le64(32) == u64.wrap(header.log.modified.subsecond_nanos)
    and bytes.load_le64(40) == u64.wrap(header.log.inode)
    and bytes.load_le64(48) == header.log.tail_checksum
}

pub spec fn is_trailer(bytes: [u8], line_count: Int) -> Bool {
  bytes.size == 16 and bytes.load_le64(0) == line_count and bytes[8..] == "LINE_END"
}

pub spec fn is_whole(saved: [u8], header: Header) -> Bool {
  saved.size >= 56 + 16
    and saved.size % 8 == 0
    and is_header(saved[..56], header)
    and is_trailer(saved[saved.size - 16..], line_count_of(saved))
}

pub spec fn line_count_of(saved: [u8]) -> Int { (saved.size - 56 - 16) / 8 }

// The field at `at`, or -1 if the file has none there.
pub spec fn field_at(saved: [u8], at: Int) -> Int {
  if 0 <= at <= saved.size - 8 { saved.load_le64(at) } else { -1 }
}

pub spec fn indexed_size(saved: [u8]) -> Int { field_at(saved, 16) }

pub spec fn counts_lone_cr(saved: [u8]) -> Bool { field_at(saved, 8) == 1 }

// The offsets that an index with this header ought to have, if the log is `text`.
pub spec fn true_offsets(saved: [u8], text: [u8]) -> List<Int> {
  starts_between(text, 0, indexed_size(saved), counts_lone_cr(saved))
}

// Where the log's first `lines` lines end.
pub spec fn end_of_lines(saved: [u8], text: [u8], lines: Int) -> Int {
  true_offsets(saved, text).get(lines) else indexed_size(saved)
}

pub spec fn has_true_offset(saved: [u8], text: [u8], i: Int) -> Bool {
  field_at(saved, 56 + 8 * i) == end_of_lines(saved, text, i)
}

// Whether `saved` is an index of `text`, or of a start of it, in which some offsets may be wrong,
// but no two in a row.
pub spec fn is_nearly_index_of(saved: [u8], text: [u8]) -> Bool {
  0 <= indexed_size(saved) <= text.size
    and line_count_of(saved) == true_offsets(saved, text).size
    and every i in 1..line_count_of(saved) {
      has_true_offset(saved, text, i - 1) or has_true_offset(saved, text, i)
    }
}

pub spec fn is_index_of(saved: [u8], text: [u8]) -> Bool {
  is_nearly_index_of(saved, text)
    and every i in 0..line_count_of(saved) { has_true_offset(saved, text, i) }
}

pub spec fn Header.has_real_time(self) -> Bool {
  0 <= @log.modified.subsecond_nanos < 1_000_000_000
}

pub fn Header.encode(self) -> List<u8> {
  claim is_header(result, self)

  var bytes = copy magic.bytes
  bytes.put_le64(u64(@lone_cr))
  bytes.put_le64(u64(@log.size))
  bytes.put_le64(u64.wrap(@log.modified.seconds))
  bytes.put_le64(u64.wrap(@log.modified.subsecond_nanos))
  bytes.put_le64(u64.wrap(@log.inode))
  bytes.put_le64(@log.tail_checksum)
  bytes
}

pub fn decode_header(bytes: [u8]) -> Header? {
  require bytes.size == header_size
  claim if result is some(header) and bytes[..8] == magic { is_header(bytes, header) }
  claim every header: Header {
    if is_header(bytes, header) and header.has_real_time() { result == header }
  }

  numbers = bytes[magic.size..].load_le64s(field => Int.wrap(field))
  [lone_cr, size, seconds, nanos, inode, checksum] = numbers else panic("a header has six numbers")
  if lone_cr is not (0 | 1) or nanos is not 0..=999_999_999 { return none }

  log = Snapshot {
    size: try Size.of(size),
    modified: FileTime.from_seconds(seconds, nanos),
    inode,
    tail_checksum: try u32.of(checksum),
  }

  Header { lone_cr: lone_cr == 1, log }
}

pub fn encode_trailer(line_count: Size) -> List<u8> {
  claim is_trailer(result, line_count)

  concat([u64(line_count).le_bytes(), end_mark])
}

pub proof fn header_reads_back(header: Header) {
  require header.has_real_time()
  claim decode_header(header.encode()) == header
}

// The parts that `index.build` writes make an index of the log, as the claims about reading one
// mean that.
pub proof fn parts_make_an_index(header: Header, offsets: [u8], text: [u8]) {
  spec saved = header.encode() + offsets + encode_trailer(offsets.size / 8)

  require header.log.size <= text.size, offsets.size <= 1 << 56
  require encodes(offsets, starts_between(text, 0, header.log.size, header.lone_cr))

  claim is_whole(saved, header) and is_index_of(saved, text)
}
