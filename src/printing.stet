// Copies part of a log to standard output.

import cores
import io
import tasks

// A long range is read in pieces of this size, on several cores, while earlier ones are written.
const piece_size = 256 << 10
const max_cores = 4

// Starting the cores takes longer than they save on a range that's shorter than this.
const long_range_size = 8 << 20

// Standard output is a pipe, and its reader has gone.
pub type ReaderGone {}

// Prints the bytes of `log` from `start` to `end`. Fails with `changed` if the log ends sooner.
pub fn print_bytes(log: io.File, start: Size, end: Size) {
  require start <= end

  if end - start >= long_range_size {
    return print_in_turns(log, start, end, piece_size, min(cores.count(), max_cores))
  }

  var reached = start
  io.with_stdout(add => log.read_with(start, end - start, bytes => {
    add(bytes)
    reached += bytes.size
  }))

  if reached < end { fail log.error(:changed) }
}

// Where the next piece to be written starts in the log.
port type Position { offset: Size }

locked port Printed = Position

const turns = tasks.Notify.new()

pub fn Position.has_reached(self, offset: Size) -> Bool { @offset == offset }

pub fn Position.advance(edit self, size: Size) {
  @offset += size
  turns.derive(@offset).wake_all()
}

// Each core writes the pieces that it read, while they're still in its cache. Handing them to one
// writer, as in_order.stet does, makes a pipe slower than it is with a single core.
fn print_in_turns(log: io.File, start: Size, end: Size, size: Size, core_count: Size) {
  require start <= end, size >= 1, 1 <= core_count <= max_cores

  with Printed = Position { offset: start } {
    cores.each(core_count, core => {
      var buffer = List.filled(size, u8(0))
      for from in start + core * size..end by core_count * size {
        edit piece = buffer[..min(size, end - from)]
        found = log.read_at(from, edit piece)

        // The wait ends early only if another core has failed.
        if not turns.derive(from).wait_until(() => Printed.has_reached(from)) { return }
        io.write_stdout(piece[..found]) catch io.Error { reason: :closed, .. } {
          fail ReaderGone {}
        }

        if found < piece.size { fail log.error(:changed) }
        Printed.advance(found)
      }
    })
  }
}
