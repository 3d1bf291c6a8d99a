// Copies part of a log to standard output.

import cores
import io
import tasks

// A long range is read in pieces of this size, on several cores, while earlier ones are written.
const piece_size = 256 << 10
const max_cores = 4

// Starting the cores takes longer than they save on a range that's shorter than this.
const long_range_size = 8 << 20

// Standard output is a pipe, and its reader has gone.
pub type ReaderGone {}

// Prints the bytes of `log` from `start` to `end`. Fails with `changed` if the log ends sooner.
pub fn print_bytes(log: io.File, start: Size, end: Size) {
  require start < end
  claim never uses files except [files.read]

  // The range goes to just one of the two ways of printing, and nothing else is printed.
  claim never uses Stdout except [print_in_turns, print_on_one_core]
  claim before print_in_turns(file, from, to, _, _) {
    file.name == log.name and from == start and to == end
  }

  claim before print_on_one_core(file, from, to, _) {
    file.name == log.name and from == start and to == end
  }

  claim print_in_turns.calls.size + print_on_one_core.calls.size == 1
  claim if succeeds { print_in_turns returned _ or print_on_one_core returned _ }

  if end - start >= long_range_size {
    print_in_turns(log, start, end, piece_size, min(cores.count(), max_cores))
  } else {
    print_on_one_core(log, start, end, piece_size)
  }
}

fn print_on_one_core(log: io.File, start: Size, end: Size, size: Size) {
  require start < end, size >= 1
  claim every text: List<u8> {
    if succeeds and io.holds(log.name, text) {
      end <= text.size and io.printed() == text[start..end]
    }
  }

  var buffer = List.filled(min(size, end - start), u8(0)), from = start
  while from < end {
    invariant every text: List<u8> {
      if io.holds(log.name, text) {
        if from == start {
          io.printed() == []
        } else {
          from <= text.size and io.printed() == text[start..from]
        }
      }
    }

    edit piece = buffer[..min(size, end - from)]
    found = log.read_at(from, edit piece)
    write(piece[..found])
    if found < piece.size { fail log.error(:changed) }
    from += found
  }
}

// Unlike `Console.print`, this lets the caller report a failure and choose the exit code.
pub fn write(bytes: [u8]) {
  io.write_stdout(bytes) catch io.Error { reason: :closed, .. } { fail ReaderGone {} }
}

// Where the next piece to be written starts in the log.
port type Position { offset: Size, is_writing: Bool = false }
  claim every method except [advance] {
    @offset == old @offset and (@is_writing or not old @is_writing)
  }

locked port Printed = Position

const turns = tasks.Notify.new()

pub fn Position.take_turn(edit self, offset: Size) -> Bool {
  // One core has the turn at a time, and only for the piece that starts where the last one ended.
  claim result == (offset == @offset and not old @is_writing)
  claim @is_writing == (result or old @is_writing)

  if @is_writing or offset != @offset { return false }
  @is_writing = true
  true
}

pub fn Position.advance(edit self, size: Size) {
  require @is_writing
  claim @offset == old @offset + size and not @is_writing

  @offset += size
  @is_writing = false
  turns.derive(@offset).wake_all()
}

pub fn Position.has_reached(self, offset: Size) -> Bool { @offset == offset }

// Each core writes the pieces that it read, while they're still in its cache. Handing them to one
// writer, as in_order.stet does, makes a pipe slower than it is with a single core.
fn print_in_turns(log: io.File, start: Size, end: Size, size: Size, core_count: Size) {
  require start <= end, size >= 1, 1 <= core_count <= max_cores
  claim never uses Stdout except [print_piece]
  claim before print_piece(file, from, piece) {
    file.name == log.name and start <= from and from + piece.size <= end
  }

  claim if succeeds { Position.has_reached(offset: end) returned true }

  with Printed = Position { offset: start } {
    cores.each(core_count, core => {
      var buffer = List.filled(size, u8(0))
      for from in start + core * size..end by core_count * size {
        if not print_piece(log, from, edit buffer[..min(size, end - from)]) { return }
      }
    })

    if not Printed.has_reached(end) { panic("the cores stop early only after a failure") }
  }
}

// Fills `piece` from the log at `from`, and prints it in its turn. Returns false if that never
// comes, because another core has failed.
fn print_piece(log: io.File, from: Size, edit piece: [u8]) -> Bool {
  // It prints once, in the turn for `from`, and just what the log has there.
  claim before io.write_stdout(bytes) {
    Printed.take_turn(from) returned true
      and not Printed.advance called
      and not io.write_stdout called
      and every text: List<u8> {
        if io.holds(log.name, text) { bytes.is_empty() or appears_at(text, bytes, from) }
      }
  }

  // It passes the turn on only then, and by just as much as it printed.
  claim before Printed.advance(size) {
    not Printed.advance called
      and io.printed() is some(out)
      and out.size == size
      and Printed.take_turn(from) returned true
  }

  found = log.read_at(from, edit piece)
  if not turns.derive(from).wait_until(() => Printed.take_turn(from)) { return false }
  write(piece[..found])
  if found < piece.size { fail log.error(:changed) }
  Printed.advance(found)
  true
}
