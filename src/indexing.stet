// Builds an index of a whole log, and saves it.

import file_changes { Writer }
import file_details
import io
import ./chunks
import ./draft
import ./layout { Header, field_size, header_size }
import ./overwrite { check_replaceable }
import ./snapshot { Snapshot }

// Lends the index's writer to whichever core has the next offsets.
port type SharedWriter { writer: Writer }

locked port IndexWriter = SharedWriter

pub fn SharedWriter.add(edit self, bytes: [u8]) fails io.Error {
  claim if succeeds {
    Writer.add.calls.size == 1 and Writer.add(data: bytes) returned _
  }

  @writer.add(bytes)
}

pub fn SharedWriter.release(edit self) -> Writer { @writer.take() }

// What indexing or an update leaves: the header that it ended with, which gives the count, and the
// file. That stays open, so that lines come from this index even if another run replaces it.
//
// It isn't an `Index`, which only borrows a file. One of those is made by reading the file and
// checking it against the log, which a run that only prints the count has no need to do again.
pub data Outcome { file: io.File, header: Header }

// Saves an index of `log` at `path`. What's added to the log meanwhile is left out. If it fails or
// is killed, `path` never has part of an index.
pub fn build(log: io.File, path: Path, chunk_size: chunks.ChunkSize, lone_cr: Bool) -> Outcome {
  claim never uses files except [files.read, draft.save, Writer.add, Writer.rewrite, Writer.sync]
  claim before check_replaceable(file, checked) { file.name == log.name and checked == path }
  claim before draft.save(target, mode, _) {
    target == path and check_replaceable returned _ and new_index_mode returned mode
  }

  claim before write_index(_, file, seen, _, counts_lone_cr) {
    file.name == log.name and counts_lone_cr == lone_cr and Snapshot.of returned seen
  }

  check_replaceable(log, path)
  seen = Snapshot.of(log)
  var line_count = 0
  file = draft.save(path, new_index_mode(log), (edit writer) => {
    claim if succeeds { write_index.calls.size == 1 and write_index returned _ }

    // Another file can take the name during any slow step, so the last look comes after them all.
    claim if succeeds {
      after write_index returned _ { Writer.sync returned _ }
        and after Writer.sync returned _ { check_replaceable returned _ }
    }

    line_count = write_index(edit writer, log, seen, chunk_size, lone_cr)
    writer.sync()
    check_replaceable(log, path)
  })

  Outcome { file, header: Header { lone_cr, log: seen, line_count } }
}

// An index gives away the length of each line, so it's private unless everyone can read the log.
fn new_index_mode(log: io.File) -> Int? {
  if file_details.metadata_of(log).mode & 0o444 == 0o444 { none } else { 0o600 }
}

// Returns the number of lines.
fn write_index(
  edit writer: Writer,
  log: io.File,
  seen: Snapshot,
  chunk_size: chunks.ChunkSize,
  lone_cr: Bool,
) -> Int {
  claim never uses files except [files.read, leave_room_for_header, write_offsets, Writer.rewrite]
  claim leave_room_for_header.calls.size <= 1 and write_offsets.calls.size <= 1
  claim before write_offsets(_, file, origin, scanned, _, counts_lone_cr) {
    leave_room_for_header returned _
      and file.name == log.name
      and origin == 0
      and scanned == seen
      and counts_lone_cr == lone_cr
  }

  // The header is filled in last, and describes the scan that it follows.
  claim before Writer.rewrite(_, at, bytes) {
    at == 0 and last write_offsets returned header and layout.is_new_header(bytes, header)
  }

  claim if succeeds {
    Writer.rewrite returned _ and last write_offsets returned header and result == header.line_count
  }

  leave_room_for_header(edit writer)
  header = write_offsets(edit writer, log, 0, seen, chunk_size, lone_cr)
  writer.rewrite(0, header.encode())
  header.line_count
}

fn leave_room_for_header(edit writer: Writer) {
  claim if succeeds {
    Writer.add.calls.size == 1 and last Writer.add(_, bytes) returned _ and bytes.size == 128
  }

  writer.add([u8(0); header_size])
}

// Adds the offsets of the lines that start from `origin` on, in the log as it was `seen`. Returns
// the header for an index that ends with them.
pub fn write_offsets(
  edit writer: Writer,
  log: io.File,
  origin: Size,
  seen: Snapshot,
  chunk_size: chunks.ChunkSize,
  lone_cr: Bool,
) -> Header {
  require origin <= seen.size
  claim never uses files except [files.read, SharedWriter.add]
  claim chunks.scan.calls.size <= 1
  claim before chunks.scan(file, from, size, _, counts_lone_cr, _) {
    file.name == log.name and from == origin and size == seen.size and counts_lone_cr == lone_cr
  }

  // There's only a header, and so an index, if the scan finished and the log still matched
  // afterward.
  claim if succeeds {
    chunks.scan returned _
      and after chunks.scan returned _ { Snapshot.check_not_rewritten(seen) returned _ }
  }

  claim if succeeds {
    result.lone_cr == lone_cr
      and result.log == seen
      and result.line_count == (writer.position() - 128) / 8
  }

  with IndexWriter = SharedWriter { writer: writer.take() } {
    chunks.scan(log, origin, seen.size, chunk_size, lone_cr, offsets => {
      claim if succeeds {
        IndexWriter.add.calls.size == 1 and IndexWriter.add(offsets) returned _
      }

      IndexWriter.add(offsets)
    })

    writer = IndexWriter.release()
  }

  seen.check_not_rewritten(log)
  Header { lone_cr, log: seen, line_count: (writer.position() - header_size) / field_size }
}
