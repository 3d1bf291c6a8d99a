// Saves a file by way of a hidden draft, which takes the file's name in one step.
//
// These are the steps of `file_changes.save_by_writer`, which takes no mode and closes the file.
// Narrowing the umask around it wouldn't do for the mode, since a default ACL overrides that.

import file_changes { Writer }
import file_details
import io
import system { Disk }

// The runtime locks this byte of a draft, to tell it from one that a killed run has left.
const in_use_byte = 1 << 62

// Saves what `fill` writes at `path`, or where a link there leads, and returns the file, still
// open. An existing file keeps its mode. A new one has `mode` less the umask from the moment that
// its draft is made, or the usual mode if that's none.
pub fn save<E>(path: Path, mode: Int?, fill: fn(edit Writer) fails E | io.Error) -> io.File {
  claim never uses files except [
    files.read,
    Disk.open_to_change,
    Disk.draft,
    Disk.unlink,
    Disk.lock,
    file_changes.write_from,
    io.File.sync,
    io.sync_parent,
    publish,
    fill,
  ]

  claim before Disk.open_to_change(at) {
    any file_details.resolve_link(link) returned target { link == path and at == :path(target) }
  }

  claim before Disk.draft(_, drafted, overwrite, given) {
    overwrite is :writable and given == mode and any file_details.resolve_link returned target {
      target.name() is some(name) and drafted == name.bytes
    }
  }

  // Only a whole draft that's on the disk gets the name, and then the name is put on the disk too.
  claim before publish(_) {
    file_changes.write_from returned _
      and after file_changes.write_from returned _ { io.File.sync returned _ }
  }

  claim if succeeds {
    publish returned _ and after publish returned _ { io.sync_parent returned _ }
  }

  target = file_details.resolve_link(path)
  if target.display().ends_with("/") { fail io.error(path, :invalid) }
  name = target.name() else fail io.error(path, :invalid)
  folder = match Disk.open_to_change(:path(target)) {
    :ok(opened) => opened
    :failed(reason) => fail io.error(path, reason)
  }

  draft = match Disk.draft(folder, name.bytes, :writable, mode) {
    :ok(opened) => io.File.of(opened, path.display())
    :failed(reason) => fail io.error(path, reason)
  }

  {
    file_changes.write_from(draft, 0, fill)
    draft.sync()
    publish(draft)
  } catch failure {
    _ = Disk.unlink(draft.handle)  // If this fails too, the next save removes the draft.
    _ = Disk.close(draft.handle)   // Dropping it after a failed sync would bring a second message.
    fail failure
  }

  // On NFS or a Mac, this lock would keep updates out. A disk that has no locks refuses the call.
  _ = Disk.lock(draft.handle, in_use_byte, 1, :unlock)
  io.sync_parent(target)
  draft
}

fn publish(draft: io.File) {
  claim if succeeds { Disk.publish returned :done }

  match Disk.publish(draft.handle, even_if_canceled: false, stays_open: true) {
    :done => {}
    :failed(reason) => fail draft.error(reason)
    :timed_out | :canceled | :malformed => fail draft.error(:other)
  }
}
