// What an index remembers about its log, to tell later whether the offsets still hold, without
// reading the whole log again.

import crc
import io
import system { FileTime }
import tasks

// The checksum covers this many bytes at the end. An insertion or a deletion anywhere before them
// moves other bytes there, which shows unless the log repeats itself.
const tail_size = 4096

const checksum_of_zeros = crc.crc32c(0, [u8(0); tail_size])

// An append gets half a second to finish. Most take microseconds, but a busy disk can hold one up.
const max_looks = 100
const time_between_looks = 5ms

pub data Snapshot { size: Size, modified: FileTime, inode: Int, tail_checksum: u32 }

pub type Change = unchanged | appended | rewritten

pub type NotAFile {}

// Refuses what has no fixed offsets to seek to, such as a pipe.
pub fn open_log(path: Path) -> io.File {
  log = io.open(path)
  if log.stat().kind is not :file { fail NotAFile {} }

  // A file in /proc has bytes to read, though its size stays zero. A log that has only just been
  // written to has a size by the time it's asked again.
  if log.size() == 0 and log.read_exact(0, 1) is not none and log.size() == 0 { fail NotAFile {} }

  log
}

pub fn Snapshot.of(log: io.File) -> Snapshot {
  stat = log.stat()
  tail_checksum = checksum_before(log, stat.size) else fail log.error(:changed)
  Snapshot { size: stat.size, modified: stat.modified, inode: stat.inode, tail_checksum }
}

// Returns none if the log has fewer than `end` bytes.
fn tail_before(log: io.File, end: Size) -> List<u8>? {
  size = min(end, tail_size)
  log.read_exact(end - size, size)
}

fn checksum_before(log: io.File, end: Size) -> u32? { crc.crc32c(0, try tail_before(log, end)) }

// Whether the log ended in zeros, as one does that's given its size first and filled later. Writes
// to that room may move neither its size nor its time, so `change_in` can miss them. Other bytes
// that have the same checksum count too, as nothing here can tell them from zeros.
pub fn Snapshot.ends_in_zeros(self) -> Bool {
  @size >= tail_size and @tail_checksum == checksum_of_zeros
}

// Returns the byte that the log ended with, or none if it was empty. The whole tail is read and
// checked, so that the byte can't come from a log that has been written over this one.
pub fn Snapshot.last_byte(self, log: io.File) -> u8? {
  tail = tail_before(log, @size) else fail log.error(:changed)
  if crc.crc32c(0, tail) != @tail_checksum { fail log.error(:changed) }
  tail.last()
}

pub fn Snapshot.change_in(self, log: io.File) -> Change {
  for _ in 0..max_looks {
    if @evident_change(log) is some(change) { return change }
    _ = tasks.sleep(time_between_looks)
  }

  :rewritten
}

// Returns none if only the log's time has moved. That may be an edit, or an append that's under
// way, since a write sets the time as it begins and the size as it ends.
fn Snapshot.evident_change(self, log: io.File) -> Change? {
  now = log.stat()
  if checksum_before(log, @size) != @tail_checksum { return :rewritten }

  // The inode isn't compared here, so that a log can be moved or copied along with its time.
  if now.size == @size and now.modified == @modified { return :unchanged }
  if now.size < @size or now.inode != @inode { return :rewritten }
  if now.size > @size { :appended } else { none }
}

// Call this after reading the log, since what was read may have been a mix of two versions.
pub fn Snapshot.check_not_rewritten(self, log: io.File) {
  claim if succeeds {
    Snapshot.change_in(self) returned :unchanged or Snapshot.change_in(self) returned :appended
  }

  if @change_in(log) is :rewritten { fail log.error(:changed) }
}
