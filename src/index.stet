// Saves an index file, and looks lines up in one.

import file_changes
import io
import ./chunks
import ./layout { Header, field_size, header_size, magic, trailer_size }
import ./plain
import ./snapshot { Snapshot }

pub table Problem | message: Str {
  is_the_log      | "the index can't be the log itself"
  would_overwrite | "it exists and isn't a line index, so it was left alone"
  not_an_index    | "it isn't a line index"
  damaged         | "it's damaged, so index the log again"
  stale           | "it doesn't match the log, so index the log again"
}

fn starts_with_magic(file: io.File) -> Bool {
  if file.stat().kind is not :file { return false }  // Reading a pipe could wait forever.
  file.read_exact(0, magic.size) is some(start) and start == magic.bytes
}

// Only an index is ever replaced, so swapping the command's two operands can't destroy a log.
fn check_replaceable(log: io.File, path: Path) {
  existing = io.stat(path) else return
  if existing.is_same_file(log.stat()) { fail Problem.is_the_log }
  if not starts_with_magic(io.open(path)) { fail Problem.would_overwrite }
}

// Lends the new index's writer to whichever core has the next offsets.
port type SharedWriter { writer: file_changes.Writer }

locked port Draft = SharedWriter

pub fn SharedWriter.add(edit self, bytes: [u8]) fails io.Error { @writer.add(bytes) }

pub fn SharedWriter.release(edit self) -> file_changes.Writer { @writer.take() }

// Saves an index of `log` at `path`, and returns the number of lines. What's added to the log
// meanwhile is left out. If it fails or is killed, `path` never has part of an index.
pub fn build(log: io.File, path: Path, chunk_size: chunks.ChunkSize, lone_cr: Bool) -> Int {
  claim before file_changes.save_by_writer(saved, _, _) {
    check_replaceable(path: saved) returned _
  }

  check_replaceable(log, path)
  header = Header { lone_cr, log: Snapshot.of(log) }
  var line_count = 0
  file_changes.save_by_writer(path, (edit writer) => {
    writer.add(header.encode())
    with Draft = SharedWriter { writer: writer.take() } {
      chunks.scan(log, header.log.size, chunk_size, lone_cr, offsets => Draft.add(offsets))
      writer = Draft.release()
    }

    if header.log.change_in(log) is :rewritten { fail log.error(:changed) }
    line_count = (writer.position() - header_size) / field_size
    writer.add(layout.encode_trailer(line_count))
  })

  line_count
}

// An index that's open for reading. Only the offsets that are asked for are ever read.
pub type Index {
  file: io.File,
  header: Header,
  pub readonly line_count: Size,
  pub readonly log_has_grown: Bool,
}

pub fn open(path: Path, log: io.File) -> Index {
  file = io.open(path)
  if not starts_with_magic(file) { fail Problem.not_an_index }

  offsets_size = file.size() - header_size - trailer_size
  if offsets_size < 0 or offsets_size % field_size != 0 { fail Problem.damaged }
  line_count = offsets_size / field_size
  trailer = read_part(file, header_size + offsets_size, trailer_size)
  if trailer != layout.encode_trailer(line_count) { fail Problem.damaged }

  header = layout.decode_header(read_part(file, 0, header_size)) else fail Problem.damaged
  change = header.log.change_in(log)
  if change is :rewritten { fail Problem.stale }
  Index { file, header, line_count, log_has_grown: change is :appended }
}

// Reads bytes that the file's size has already shown to be there.
fn read_part(file: io.File, at: Int, size: Int) -> List<u8> {
  file.read_exact(at, size) else fail file.error(:changed)
}

pub fn Index.counts_lone_cr(self) -> Bool { @header.lone_cr }

// Returns where the lines from `first` to `last` start and end in the log. Lines count from 1.
pub fn Index.locate(self, log: io.File, first: Int, last: Int) -> (Size, Size) {
  require 1 <= first <= last <= @line_count

  start = @checked_offset_after(log, first - 1)
  end = @checked_offset_after(log, last)
  if start >= end { fail Problem.damaged }
  (start, end)
}

// Like `offset_after`, but a damaged offset fails instead of picking the wrong bytes. Only the true
// one both follows a line ending in the log and lies between its two neighbors.
fn Index.checked_offset_after(self, log: io.File, lines: Size) -> Size {
  require lines <= @line_count

  if lines == 0 { return 0 }
  offset = @offset_after(lines)
  if lines == @line_count { return offset }

  if not (@offset_after(lines - 1) < offset < @offset_after(lines + 1)) { fail Problem.damaged }
  around = read_part(log, offset - 1, 2)
  if not plain.ends_line(around[0], around[1], @header.lone_cr) { fail Problem.stale }
  offset
}

// Returns the offset in the log that comes after this many whole lines.
fn Index.offset_after(self, lines: Size) -> Size {
  require lines <= @line_count

  if lines == @line_count { return @header.log.size }
  offset = read_part(@file, header_size + lines * field_size, field_size).load_le64(0)
  if offset >= u64(@header.log.size) { fail Problem.damaged }
  Int(offset)
}
