// Opens an index, and looks lines up in it.

import io
import ./layout {
  Header, end_of_lines, field_size, header_size, is_index_of, is_nearly_index_of, magic,
  old_header_size, old_magic, trailer_size,
}
import ./plain
import ./problems { Unusable, WrongFile }

fn starts_as_index(file: io.File) -> Bool {
  if file.stat().kind is not :file { return false }  // Reading a pipe could wait forever.
  start = file.read_exact(0, magic.size) else return false
  if start != magic.bytes and start != old_magic.bytes { return false }

  // Text can spell the magic too. In an index that wasn't cut short there, a zero or a one follows.
  file.read_exact(magic.size, 1) is not some(next) or next[0] <= 1
}

// Text may have tabs, colors and any language, but none of the control bytes before the bell.
spec fn is_text(contents: [u8]) -> Bool {
  every byte in contents { byte >= 7 }
}

// Only an index is ever replaced, so swapping the command's two operands can't destroy a log.
pub fn check_replaceable(log: io.File, path: Path) {
  claim every contents: List<u8> {
    if succeeds and io.holds(path.display(), contents) {
      io.stat(path) returned none
        or contents.starts_with("LINEIDX1")
        or contents.starts_with("LINEIDX2")
    }
  }

  // Whatever an index looks like, no text is lost, unless it's a magic and nothing more.
  claim every contents: List<u8> {
    if succeeds and io.holds(path.display(), contents) and is_text(contents) {
      io.stat(path) returned none or contents == "LINEIDX1" or contents == "LINEIDX2"
    }
  }

  claim if succeeds {
    any io.stat(checked) returned found {
      checked == path
        and (found is not some(existing) or any io.File.stat(file) returned stat {
          file.name == log.name and not existing.is_same_file(stat)
        })
    }
  }

  existing = io.stat(path) else return
  if existing.is_same_file(log.stat()) { fail WrongFile.is_the_log }
  if not starts_as_index(io.open(path)) { fail WrongFile.would_overwrite }
}

// Returns how many of the lines that `header` counts are finished. Every line but the last is,
// since another starts after it. The last needs an LF, as a CR there may be the first half of a CR
// LF.
pub fn count_finished(header: Header, log: io.File) -> Size {
  claim never uses files except [files.read]
  claim if succeeds { result <= header.line_count }
  claim every text: List<u8> {
    if succeeds
        and io.holds(log.name, text)
        and header.log.size <= text.size
        and header.line_count
          == plain.starts_between(text, 0, header.log.size, header.lone_cr).size {
      result == plain.finished_count(text, header.log.size, header.lone_cr)
    }
  } by {
    if header.log.size <= text.size {
      plain.last_byte_decides(text, header.log.size, header.lone_cr)
    }
  }

  if header.line_count == 0 { return 0 }
  if header.log.last_byte(log) == '\n' { header.line_count } else { header.line_count - 1 }
}

// An index that's open for reading. Only the offsets that are asked for are ever read.
pub type Index {
  pub readonly file: read io.File,
  pub readonly header: Header,
  pub readonly header_bytes: List<u8>,  // The offsets come straight after these.
  pub readonly log_has_grown: Bool,
}

// Whether this has the size, the count, the choice of endings and the layout that are in the file.
spec fn Index.agrees_with(self, saved: [u8]) -> Bool {
  @header.log.size == layout.indexed_size(saved)
    and @header.lone_cr == layout.counts_lone_cr(saved)
    and @header.line_count == layout.line_count_of(saved)
    and @header_bytes.size == layout.offsets_at(saved)
}

// Whether the index file holds `saved`, as far as any read has shown, and this agrees with it.
pub spec fn Index.is_read_from(self, saved: [u8]) -> Bool {
  io.holds(@file.name, saved) and @agrees_with(saved)
}

// Opens an index that matches `log`. With `lone_cr`, it also has to count lone CRs as endings.
pub fn load(file: io.File, log: io.File, lone_cr: Bool) -> Index {
  from file

  claim never uses files except [files.read]
  claim if succeeds {
    result.file.name == file.name and (result.header.lone_cr or not lone_cr)
  }

  // Only a whole index is opened, and a whole one is never called damaged.
  claim every saved: List<u8> {
    if succeeds and io.holds(file.name, saved) {
      layout.is_whole(saved, result.header) and result.agrees_with(saved)
    }
  }

  claim every saved: List<u8> {
    every header: Header {
      if io.holds(file.name, saved) and layout.is_whole(saved, header) and header.has_real_time() {
        never fails :damaged
      }
    }
  }

  if not starts_as_index(file) { fail WrongFile.not_an_index }

  is_old = read_part(file, 0, old_magic.size) == old_magic.bytes
  (header, header_bytes) = if is_old { read_old_header(file) } else { read_header(file) }
  change = header.log.change_in(log)
  if change is :rewritten { fail Unusable.stale }
  if lone_cr and not header.lone_cr { fail Unusable.built_without_lone_cr }
  Index { file, header, header_bytes, log_has_grown: change is :appended }
}

fn read_header(file: io.File) -> (Header, List<u8>) {
  claim every saved: List<u8> {
    if succeeds and io.holds(file.name, saved) and saved.starts_with("LINEIDX2") {
      layout.is_whole(saved, result.0) and result.1.size == 128
    }
  }

  claim every saved: List<u8> {
    every header: Header {
      if io.holds(file.name, saved)
          and saved.starts_with("LINEIDX2")
          and layout.is_whole(saved, header)
          and header.has_real_time() {
        never fails :damaged
      }
    }
  }

  var bytes = file.read_exact(0, header_size) else fail Unusable.damaged
  loop {
    invariant bytes.size == header_size
    invariant every saved: List<u8> {
      if io.holds(file.name, saved) { saved.size >= 128 and bytes == saved[..128] }
    }

    prove every saved: List<u8> {
      every header: Header {
        if io.holds(file.name, saved) and saved.starts_with("LINEIDX2") {
          layout.has_header(bytes, header) == layout.has_header(saved, header)
        }
      }
    } by {
      layout.header_stands_alone(saved, 128, header)
    }

    if layout.decode_header(bytes) is some(header) {
      // Any bytes after the last offset are from an update that hasn't finished. The size is asked
      // for after the header is read, since an update adds the offsets before it counts them.
      if file.size() < header_size + header.line_count * field_size { fail Unusable.damaged }
      return (header, bytes)
    }

    // A read that's held up partway can meet the writes of both summaries. Damage stays as it is.
    again = read_part(file, 0, header_size)
    if again == bytes { fail Unusable.damaged }
    bytes = again
  }
}

fn read_old_header(file: io.File) -> (Header, List<u8>) {
  offsets_size = file.size() - old_header_size - trailer_size
  if offsets_size < 0 or offsets_size % field_size != 0 { fail Unusable.damaged }
  line_count = offsets_size / field_size
  trailer = read_part(file, old_header_size + offsets_size, trailer_size)
  if trailer != layout.encode_trailer(line_count) { fail Unusable.damaged }

  bytes = read_part(file, 0, old_header_size)
  header = layout.decode_old_header(bytes, line_count) else fail Unusable.damaged
  (header, bytes)
}

// Whether an index says that a lone CR ends a line, however damaged the rest of it is.
pub fn chose_lone_cr(file: io.File) -> Bool {
  claim every saved: List<u8> {
    if succeeds and io.holds(file.name, saved) { result == (saved.get(8) == 1) }
  }

  file.read_exact(magic.size, 1) is some(choice) and choice[0] == 1
}

// Reads bytes that the file's size has already shown to be there.
fn read_part(file: io.File, at: Int, size: Int) -> List<u8> {
  file.read_exact(at, size) else fail file.error(:changed)
}

pub fn Index.has_old_layout(self) -> Bool { @header_bytes.size != header_size }

// Whether the index file holds `saved` and the log holds `text`, as far as any read has shown.
spec fn Index.reads(self, saved: [u8], log: io.File, text: [u8]) -> Bool {
  @is_read_from(saved) and io.holds(log.name, text)
}

// Returns where the lines from `first` to `last` start and end in the log. Lines count from 1.
pub fn Index.locate(self, log: io.File, first: Int, last: Int) -> (Size, Size) {
  require 1 <= first <= last <= @header.line_count
  claim never uses files except [files.read]

  // The answer is right even if offsets are damaged, unless two in a row are.
  claim every saved: List<u8> {
    every text: List<u8> {
      if @reads(saved, log, text) and is_nearly_index_of(saved, text) and succeeds {
        result.0 == end_of_lines(saved, text, first - 1)
          and result.1 == end_of_lines(saved, text, last)
      }
    }
  }

  // An index with none damaged is never refused.
  claim every saved: List<u8> {
    every text: List<u8> {
      if @reads(saved, log, text) and is_index_of(saved, text) { succeeds or fails io.Error }
    }
  }

  start = @checked_offset_after(log, first - 1)
  end = @checked_offset_after(log, last)
  if start >= end { fail Unusable.damaged }
  (start, end)
}

// Like `offset_after`, but a damaged offset fails instead of picking the wrong bytes. Only the true
// one both follows a line ending in the log and lies between its two neighbors.
fn Index.checked_offset_after(self, log: io.File, lines: Size) -> Size {
  require lines <= @header.line_count
  claim every saved: List<u8> {
    every text: List<u8> {
      if @reads(saved, log, text) and is_nearly_index_of(saved, text) and succeeds {
        result == end_of_lines(saved, text, lines)
      }
    }
  }

  claim every saved: List<u8> {
    every text: List<u8> {
      if @reads(saved, log, text) and is_index_of(saved, text) { succeeds or fails io.Error }
    }
  }

  if lines == 0 { return 0 }
  offset = @offset_after(lines)
  if lines == @header.line_count { return offset }

  if not (@offset_after(lines - 1) < offset < @offset_after(lines + 1)) { fail Unusable.damaged }
  around = read_part(log, offset - 1, 2)
  if not plain.ends_line(around[0], around[1], @header.lone_cr) { fail Unusable.stale }
  offset
}

// Returns the offset in the log that comes after this many whole lines.
fn Index.offset_after(self, lines: Size) -> Size {
  require lines <= @header.line_count
  claim if succeeds { result <= @header.log.size }
  claim if lines == @header.line_count { succeeds and result == @header.log.size }
  claim every saved: List<u8> {
    if io.holds(@file.name, saved) and lines < @header.line_count {
      offset = layout.field_at(saved, @header_bytes.size + 8 * lines)
      fails io.Error
        or if offset < @header.log.size { succeeds and result == offset } else { fails }
    }
  }

  if lines == @header.line_count { return @header.log.size }
  offset = read_part(@file, @header_bytes.size + lines * field_size, field_size).load_le64(0)
  if offset >= u64(@header.log.size) { fail Unusable.damaged }
  Int(offset)
}
