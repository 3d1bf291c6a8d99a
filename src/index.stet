// Opens an index, and looks lines up in it.

import io
import ./headers
import ./layout { Header, end_of_lines, field_size, header_size, is_index_of, is_nearly_index_of }
import ./plain
import ./problems { Unusable, WrongFile }

// An index that's open for reading, and has been checked against its log. Only the offsets that are
// asked for are ever read.
pub type Index {
  pub readonly file: read io.File,
  pub readonly header: Header,
  pub readonly header_bytes: List<u8>,  // The offsets come straight after these.
  pub readonly has_old_layout: Bool,
  pub readonly log_has_grown: Bool,
}
  claim @has_old_layout or @header_bytes.size == header_size

// Whether this has the size, the count, the choice of endings and the layout that are in the file.
spec fn Index.agrees_with(self, saved: [u8]) -> Bool {
  @header.log.size == layout.indexed_size(saved)
    and @header.lone_cr == layout.counts_lone_cr(saved)
    and @header.line_count == layout.line_count_of(saved)
    and @has_old_layout == layout.has_old_layout(saved)
    and @header_bytes.size == layout.offsets_at(saved)
}

// Whether the index file holds `saved`, as far as any read has shown, and this agrees with it.
pub spec fn Index.is_read_from(self, saved: [u8]) -> Bool {
  io.holds(@file.name, saved) and @agrees_with(saved)
}

// Opens an index that matches `log`. With `lone_cr`, it also has to count lone CRs as endings.
pub fn Index.load(file: io.File, log: io.File, lone_cr: Bool) -> Index {
  from file

  claim never uses files except [files.read]
  claim never uses Stdout
  claim if succeeds {
    result.file.name == file.name and (result.header.lone_cr or not lone_cr)
  }

  // Only a whole index is opened, and a whole one is never called damaged.
  claim every saved: List<u8> {
    if succeeds and io.holds(file.name, saved) {
      layout.is_whole(saved, result.header) and result.agrees_with(saved)
    }
  }

  claim every saved: List<u8> {
    every header: Header {
      if io.holds(file.name, saved) and layout.is_whole(saved, header) and header.has_real_time() {
        never fails :damaged
      }
    }
  }

  if not headers.starts_as_index(file) { fail WrongFile.not_an_index }

  is_old = headers.starts_as_old_index(file)
  (header, header_bytes) = if is_old { headers.read_old(file) } else { headers.read_new(file) }
  change = header.log.change_in(log)
  if change is :rewritten { fail Unusable.stale }
  if lone_cr and not header.lone_cr { fail Unusable.built_without_lone_cr }
  Index { file, header, header_bytes, has_old_layout: is_old, log_has_grown: change is :appended }
}

// Whether the index file holds `saved` and the log holds `text`, as far as any read has shown.
spec fn Index.reads(self, saved: [u8], log: io.File, text: [u8]) -> Bool {
  @is_read_from(saved) and io.holds(log.name, text)
}

// Returns where the lines from `first` to `last` start and end in the log. Lines count from 1.
pub fn Index.locate(self, log: io.File, first: Int, last: Int) -> (Size, Size) {
  require 1 <= first <= last <= @header.line_count
  claim never uses files except [files.read]

  // The answer is right even if offsets are damaged, unless two in a row are.
  claim every saved: List<u8> {
    every text: List<u8> {
      if @reads(saved, log, text) and is_nearly_index_of(saved, text) and succeeds {
        result.0 == end_of_lines(saved, text, first - 1)
          and result.1 == end_of_lines(saved, text, last)
      }
    }
  }

  // An index with none damaged is never refused.
  claim every saved: List<u8> {
    every text: List<u8> {
      if @reads(saved, log, text) and is_index_of(saved, text) { succeeds or fails io.Error }
    }
  }

  start = @checked_offset_after(log, first - 1)
  end = @checked_offset_after(log, last)
  if start >= end { fail Unusable.damaged }
  (start, end)
}

// Like `offset_after`, but a damaged offset fails instead of picking the wrong bytes. Only the true
// one both follows a line ending in the log and lies between its two neighbors.
fn Index.checked_offset_after(self, log: io.File, lines: Size) -> Size {
  require lines <= @header.line_count
  claim every saved: List<u8> {
    every text: List<u8> {
      if @reads(saved, log, text) and is_nearly_index_of(saved, text) and succeeds {
        result == end_of_lines(saved, text, lines)
      }
    }
  }

  claim every saved: List<u8> {
    every text: List<u8> {
      if @reads(saved, log, text) and is_index_of(saved, text) { succeeds or fails io.Error }
    }
  }

  if lines == 0 { return 0 }
  offset = @offset_after(lines)
  if lines == @header.line_count { return offset }

  if not (@offset_after(lines - 1) < offset < @offset_after(lines + 1)) { fail Unusable.damaged }
  around = log.read_exact(offset - 1, 2) else fail log.error(:changed)
  if not plain.ends_line(around[0], around[1], @header.lone_cr) { fail Unusable.stale }
  offset
}

// Returns the offset in the log that comes after this many whole lines.
fn Index.offset_after(self, lines: Size) -> Size {
  require lines <= @header.line_count
  claim if succeeds { result <= @header.log.size }
  claim if lines == @header.line_count { succeeds and result == @header.log.size }
  claim every saved: List<u8> {
    if io.holds(@file.name, saved) and lines < @header.line_count {
      offset = layout.field_at(saved, @header_bytes.size + 8 * lines)
      fails io.Error
        or if offset < @header.log.size { succeeds and result == offset } else { fails }
    }
  }

  if lines == @header.line_count { return @header.log.size }
  at = @header_bytes.size + lines * field_size
  field = @file.read_exact(at, field_size) else fail @file.error(:changed)
  offset = field.load_le64(0)
  if offset >= u64(@header.log.size) { fail Unusable.damaged }
  Int(offset)
}
