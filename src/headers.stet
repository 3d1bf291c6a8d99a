// Reads an index's header from its file, in either layout.

import io
import ./layout { Header, field_size, header_size, magic, old_header_size, old_magic, trailer_size }
import ./problems { Unusable }

pub fn starts_as_index(file: io.File) -> Bool {
  if file.stat().kind is not :file { return false }  // Reading a pipe could wait forever.
  start = file.read_exact(0, magic.size) else return false
  if start != magic.bytes and start != old_magic.bytes { return false }

  // Text can spell the magic too. In an index that wasn't cut short there, a zero or a one follows.
  file.read_exact(magic.size, 1) is not some(next) or next[0] <= 1
}

pub fn starts_as_old_index(file: io.File) -> Bool {
  read_part(file, 0, old_magic.size) == old_magic.bytes
}

// Returns the header, and the bytes that it was read from.
pub fn read_new(file: io.File) -> (Header, List<u8>) {
  claim every saved: List<u8> {
    if succeeds and io.holds(file.name, saved) and saved.starts_with("LINEIDX2") {
      layout.is_whole(saved, result.0) and result.1.size == 128
    }
  }

  claim every saved: List<u8> {
    every header: Header {
      if io.holds(file.name, saved)
          and saved.starts_with("LINEIDX2")
          and layout.is_whole(saved, header)
          and header.has_real_time() {
        never fails :damaged
      }
    }
  }

  var bytes = file.read_exact(0, header_size) else fail Unusable.damaged
  loop {
    invariant bytes.size == header_size
    invariant every saved: List<u8> {
      if io.holds(file.name, saved) { saved.size >= 128 and bytes == saved[..128] }
    }

    prove every saved: List<u8> {
      every header: Header {
        if io.holds(file.name, saved) and saved.starts_with("LINEIDX2") {
          layout.has_header(bytes, header) == layout.has_header(saved, header)
        }
      }
    } by {
      layout.header_stands_alone(saved, 128, header)
    }

    if layout.decode_header(bytes) is some(header) {
      // Any bytes after the last offset are from an update that hasn't finished. The size is asked
      // for after the header is read, since an update adds the offsets before it counts them.
      if file.size() < header_size + header.line_count * field_size { fail Unusable.damaged }
      return (header, bytes)
    }

    // A read that's held up partway can meet the writes of both summaries. Damage stays as it is.
    again = read_part(file, 0, header_size)
    if again == bytes { fail Unusable.damaged }
    bytes = again
  }
}

// The same, for the old layout.
pub fn read_old(file: io.File) -> (Header, List<u8>) {
  offsets_size = file.size() - old_header_size - trailer_size
  if offsets_size < 0 or offsets_size % field_size != 0 { fail Unusable.damaged }
  line_count = offsets_size / field_size
  trailer = read_part(file, old_header_size + offsets_size, trailer_size)
  if trailer != layout.encode_trailer(line_count) { fail Unusable.damaged }

  bytes = read_part(file, 0, old_header_size)
  header = layout.decode_old_header(bytes, line_count) else fail Unusable.damaged
  (header, bytes)
}

// Whether an index says that a lone CR ends a line, however damaged the rest of it is.
pub fn chose_lone_cr(file: io.File) -> Bool {
  claim every saved: List<u8> {
    if succeeds and io.holds(file.name, saved) { result == (saved.get(8) == 1) }
  }

  file.read_exact(magic.size, 1) is some(choice) and choice[0] == 1
}

// Reads bytes that the file's size has already shown to be there.
fn read_part(file: io.File, at: Int, size: Int) -> List<u8> {
  file.read_exact(at, size) else fail file.error(:changed)
}
