// Brings an index up to date with its log.
//
// Offsets are only ever added after those that the summary counts, and are on the disk before a
// summary counts them. So an index is whole at every moment, and printing needs no lock.

import file_changes
import io
import serving
import ./chunks
import ./headers
import ./index { Index }
import ./indexing { Outcome }
import ./layout { Header, field_size, header_size }
import ./messages
import ./overwrite
import ./problems { Unusable, WrongFile }
import ./snapshot { Snapshot }

type Finding = usable(Index) | unusable(Unusable)

// What the user asks of an update. The index is at `path`.
pub data Request { path: Path, chunk_size: chunks.ChunkSize, lone_cr: Bool }

// What comes of trying to update an index in place.
type InPlace =
  | done(Outcome)
  | missing
  | needs_scan(io.File, Unusable?)  // Not every need for a scan is worth a message.
  | replaced                        // Another run replaced it before this one had its turn.

// Returns the log and its index, both open.
pub fn run(log_path: Path, request: Request) -> (io.File, Outcome) {
  claim never uses files except [files.read, indexing.build, io.sync_parent, lock_to_write, extend]
  claim before indexing.build(_, built, _, counts_lone_cr) {
    built == request.path and (counts_lone_cr or not request.lone_cr)
  }

  // Whatever happens to the two files meanwhile, it goes through the whole log once at most.
  claim indexing.build.calls.size <= 1 and report_restart.calls.size <= 1

  // Only these two take the lock. They say nothing, since a pager could keep them from going on.
  claim never uses io.File.lock except [catch_up, start_again]

  var notice = RestartNotice {}
  loop {
    invariant report_restart.calls.size == Int(notice.is_given)

    log = snapshot.open_log(log_path)
    if attempt(log, request, edit notice) is some(outcome) { return (log, outcome) }
  }
}

// The steps of an update. Returns none if another run replaces the index before this one has its
// turn, so that they have to be taken again.
fn attempt(log: io.File, request: Request, edit notice: RestartNotice) -> Outcome? {
  overwrite.check_replaceable(log, request.path)
  match update_in_place(log, request) {
    :done(outcome) => outcome
    :missing => {
      scanned = indexing.build(log, request.path, request.chunk_size, request.lone_cr)
      add_latest_lines(scanned, log, request)
    }
    :needs_scan(file, reason) => {
      if reason is some(why) { notice.give(file, why) }
      scanned = try start_again(file, log, request)
      add_latest_lines(scanned, log, request)
    }
    :replaced => none
  }
}

fn update_in_place(log: io.File, request: Request) -> InPlace {
  file = io.open(request.path) catch io.Error { reason: :missing, .. } { return :missing }
  in_place = catch_up(file, log, request)

  // The run that built this index may have been killed before its name was on the disk.
  if in_place is :done(_) { io.sync_parent(request.path) }
  in_place
}

// A scan can take long, so what the log has gained meanwhile is added if it can be in place.
fn add_latest_lines(take scanned: Outcome, log: io.File, request: Request) -> Outcome {
  if log.size() <= scanned.header.log.size { return scanned }
  if update_in_place(log, request) is :done(latest) { latest } else { scanned }
}

// Brings `file` up to date, if that can be done in place.
fn catch_up(take file: io.File, log: io.File, request: Request) -> InPlace {
  claim never uses Log except [io.File.lock]
  claim never uses Stdout

  // It only writes in place in its turn, and to an index that it has since found to be behind its
  // log.
  claim before extend(index, _, _, _) {
    (any lock_to_write returned locked { locked is not none })
      and after lock_to_write returned _ { Index.load returned _ }
      and index.file.name == file.name
      and not is_up_to_date(index)
      and (index.header.lone_cr or not request.lone_cr)
  }

  // With nothing to do, an update needs neither the lock nor the right to write.
  if examine(file, log, request.lone_cr) is :usable(index) and is_up_to_date(index) {
    return :done(Outcome { header: index.header, file })
  }

  // The lock ends when this returns, so a pager that holds the printing up doesn't keep it.
  turn = lock_to_write(file, request.path, log) else return :replaced
  match examine(file, log, request.lone_cr) {
    :usable(index) if is_up_to_date(index) => :done(Outcome { header: index.header, file })
    :usable(index) if index.has_old_layout or index.header.log.ends_in_zeros() =>
      :needs_scan(file, none)
    :usable(index) => {
      header = extend(index, turn.writable, log, request.chunk_size)
      :done(Outcome { header, file })
    }
    :unusable(reason) => :needs_scan(file, reason)
  }
}

// Replaces `file` with an index of the whole log, or returns none if another run has replaced it.
fn start_again(file: io.File, log: io.File, request: Request) -> Outcome? {
  claim never uses Log except [io.File.lock]
  claim never uses Stdout

  // Starting again keeps the index's choice about lone CRs, unless the user asks for them.
  claim before indexing.build(_, _, _, counts_lone_cr) {
    every saved: List<u8> {
      if io.holds(file.name, saved) { counts_lone_cr == (request.lone_cr or saved.get(8) == 1) }
    }
  }

  _turn = try lock_to_write(file, request.path, log)
  lone_cr = request.lone_cr or headers.chose_lone_cr(file)
  indexing.build(log, request.path, request.chunk_size, lone_cr)
}

// Other updates wait for as long as this exists. The runtime may have something to say meanwhile,
// as when memory runs out. While it's serving, it gives up on a reader of standard error that's
// stuck.
type Turn { writable: io.File, serving: serving.Serving }

// Opens `file` again for writing, and waits until no other update is at work on it. Returns none if
// it no longer has the name `path`.
fn lock_to_write(file: io.File, path: Path, log: io.File) -> Turn? {
  claim never uses files except [files.read, io.open_to_write, io.File.lock]
  claim before io.open_to_write(opened, create, _) { opened == path and not create }

  // What may be written to is never the log.
  claim if succeeds and result is some(turn) {
    turn.writable.name == path.display()
      and io.File.lock returned _
      and any io.File.stat(written) returned written_stat {
        written.name == turn.writable.name and any io.File.stat(other) returned log_stat {
          other.name == log.name and not written_stat.is_same_file(log_stat)
        }
      }
  }

  writable = io.open_to_write(path, create: false) catch io.Error { reason: :missing, .. } {
    return none
  }

  identity = writable.stat()
  if not identity.is_same_file(file.stat()) { return none }
  if identity.is_same_file(log.stat()) { fail WrongFile.is_the_log }

  writable.lock()
  turn = Turn { writable, serving: serving.begin() }
  if identity.is_same_file(try io.stat(path)) { turn } else { none }
}

fn is_up_to_date(index: Index) -> Bool {
  not index.log_has_grown
    and not index.header.log.ends_in_zeros()
    and (index.has_old_layout or not layout.is_half_updated(index.header_bytes))
}

// Adds the lines that the log has gained, in place, and returns the header for all the lines.
//
// Indexing takes no lock, and may replace the file meanwhile. That does no harm, but would make a
// sync of `writable` fail. So the syncs go through the handle that reads the same file.
fn extend(index: Index, writable: io.File, log: io.File, chunk_size: chunks.ChunkSize) -> Header {
  require not index.has_old_layout
  claim never uses files except [files.read, add_offsets, io.File.write_at, io.File.sync]
  claim before add_offsets(header, file, _, _) {
    header == index.header and file.name == writable.name and not io.File.write_at called
  }

  // A summary is only written when all that came before it is on the disk.
  claim before io.File.sync(file) { file.name == index.file.name }
  claim before io.File.write_at(_, _, _) {
    after add_offsets returned _ { io.File.sync returned _ }
      and after io.File.write_at returned _ { io.File.sync returned _ }
      and add_offsets never failed
  }

  // Nothing but the two summaries is written over, and the one that readers go by is the second.
  claim before io.File.write_at(file, at, bytes) {
    file.name == writable.name
      and (at == 16 or at == 72)
      and (layout.has_old_layout(index.header_bytes)
        or (at == layout.summary_at(index.header_bytes)) == (io.File.write_at.calls.size == 1))
      and if index.log_has_grown {
        last add_offsets returned header and layout.is_summary(bytes, header)
      } else {
        layout.is_summary(bytes, index.header)
      }
  }

  claim if succeeds {
    io.File.write_at.calls.size == 2
      and after io.File.write_at returned _ { io.File.sync returned _ }
  }

  var header = index.header
  if index.log_has_grown {
    header = add_offsets(index.header, writable, log, chunk_size)
    index.file.sync()
  }

  summary = header.encode_summary()
  (first, second) = layout.summaries_in_writing_order(index.header_bytes)
  writable.write_at(first, summary)
  index.file.sync()
  writable.write_at(second, summary)
  index.file.sync()
  header
}

// Writes the new lines' offsets after those that `header` counts, and returns the header for them
// all.
fn add_offsets(
  header: Header,
  writable: io.File,
  log: io.File,
  chunk_size: chunks.ChunkSize,
) -> Header {
  claim never uses files except [files.read, file_changes.write_from, indexing.write_offsets]

  // The offsets that are counted stay as they are, and the scan goes on just where theirs ended.
  claim before file_changes.write_from(file, at, _) {
    file.name == writable.name and at == 128 + 8 * header.line_count
  }

  claim before indexing.write_offsets(_, file, origin, _, _, lone_cr) {
    file.name == log.name and origin == header.log.size and lone_cr == header.lone_cr
  }

  // The new summary will vouch for the old offsets too, so they have to be for the log that's seen.
  claim before indexing.write_offsets(_, _, _, scanned, _, _) {
    Snapshot.of returned scanned
      and after Snapshot.of returned _ { Snapshot.check_not_rewritten(header.log) returned _ }
  }

  seen = Snapshot.of(log)
  header.log.check_not_rewritten(log)
  if seen.size < header.log.size { fail log.error(:changed) }

  // This first cuts off whatever an earlier update left after the last offset.
  var extended = header
  file_changes.write_from(writable, header_size + header.line_count * field_size, (edit writer) => {
    extended =
      indexing.write_offsets(edit writer, log, header.log.size, seen, chunk_size, header.lone_cr)
  })

  extended
}

fn examine(file: io.File, log: io.File, lone_cr: Bool) -> Finding {
  from file

  :usable(Index.load(file, log, lone_cr) catch Unusable(reason) { return :unusable(reason) })
}

// An update says that it's starting again only once, however many attempts it makes.
type RestartNotice { is_given: Bool = false }

fn RestartNotice.give(edit self, file: io.File, reason: Unusable) {
  if not @is_given { report_restart(file, reason) }
  @is_given = true
}

fn report_restart(file: io.File, reason: Unusable) {
  messages.say("{file.name}: {reason.message}, so indexing the log from the start")
}
