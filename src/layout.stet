// The index's bytes. README.md gives their layout, for viewers that read it themselves.

import system { FileTime }
import ./fields { numbers_in }
import ./snapshot { Snapshot }

pub const magic = "LINEIDX1"

// The count alone wouldn't show that a file was cut short, since an offset can look like one.
const end_mark = "LINE_END"

// Every field is a little-endian number of this many bytes.
pub const field_size = 8
pub const header_size = 7 * field_size
pub const trailer_size = 2 * field_size

pub data Header { lone_cr: Bool, log: Snapshot }

// These three restate README.md's table, and share no constant with the code.
pub spec fn is_header(bytes: [u8], header: Header) -> Bool {
  bytes.size == 56
    and bytes[..8] == "LINEIDX1"
    and bytes.load_le64(8) == Int(header.lone_cr)
    and bytes.load_le64(16) == header.log.size
    and bytes.load_le64(24) == u64.wrap(header.log.modified.seconds)
    and bytes.load_le64(32) == u64.wrap(header.log.modified.subsecond_nanos)
    and bytes.load_le64(40) == u64.wrap(header.log.inode)
    and bytes.load_le64(48) == header.log.tail_checksum
}

pub spec fn is_trailer(bytes: [u8], line_count: Int) -> Bool {
  bytes.size == 16 and bytes.load_le64(0) == line_count and bytes[8..] == "LINE_END"
}

pub spec fn is_index(bytes: [u8], header: Header, offsets: [Int]) -> Bool {
  bytes.size == 56 + 8 * offsets.size + 16
    and is_header(bytes[..56], header)
    and numbers_in(bytes[56..bytes.size - 16]) == offsets
    and is_trailer(bytes[bytes.size - 16..], offsets.size)
}

pub spec fn Header.has_real_time(self) -> Bool {
  0 <= @log.modified.subsecond_nanos < 1_000_000_000
}

pub fn Header.encode(self) -> List<u8> {
  claim is_header(result, self)

  var bytes = copy magic.bytes
  bytes.put_le64(u64(@lone_cr))
  bytes.put_le64(u64(@log.size))
  bytes.put_le64(u64.wrap(@log.modified.seconds))
  bytes.put_le64(u64.wrap(@log.modified.subsecond_nanos))
  bytes.put_le64(u64.wrap(@log.inode))
  bytes.put_le64(@log.tail_checksum)
  bytes
}

pub fn decode_header(bytes: [u8]) -> Header? {
  require bytes.size == header_size
  claim if result is some(header) and bytes[..8] == magic { is_header(bytes, header) }
  claim every header: Header {
    if is_header(bytes, header) and header.has_real_time() { result == header }
  }

  numbers = bytes[magic.size..].load_le64s(field => Int.wrap(field))
  [lone_cr, size, seconds, nanos, inode, checksum] = numbers else panic("a header has six numbers")
  if lone_cr is not (0 | 1) or nanos is not 0..=999_999_999 { return none }

  log = Snapshot {
    size: try Size.of(size),
    modified: FileTime.from_seconds(seconds, nanos),
    inode,
    tail_checksum: try u32.of(checksum),
  }

  Header { lone_cr: lone_cr == 1, log }
}

pub fn encode_trailer(line_count: Size) -> List<u8> {
  claim is_trailer(result, line_count)

  concat([u64(line_count).le_bytes(), end_mark])
}

pub proof fn header_reads_back(header: Header) {
  require header.has_real_time()
  claim decode_header(header.encode()) == header
}

pub proof fn parts_make_an_index(header: Header, offsets: [u8]) {
  require offsets.size % 8 == 0, offsets.size <= 1 << 56
  claim is_index(
    header.encode() + offsets + encode_trailer(offsets.size / 8),
    header,
    numbers_in(offsets),
  )
}
