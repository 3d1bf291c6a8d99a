// Saves a file by way of a hidden draft, which takes the file's name in one step.
//
// These are the steps of `file_changes.save_by_writer`, which can't be given a mode. Narrowing the
// umask around it wouldn't do, since a folder's default ACL overrides that.

import file_changes { Writer }
import file_details
import io
import system { Disk }

// Saves what `fill` writes at `path`, or where a link there leads. An existing file keeps its mode.
// A new one has `mode` less the umask from the moment that its draft is made, or the usual mode if
// that's none.
pub fn save<E>(path: Path, mode: Int?, fill: fn(edit Writer) fails E | io.Error) {
  claim never uses files except [
    files.read,
    Disk.open_to_change,
    Disk.draft,
    Disk.unlink,
    file_changes.write_from,
    io.File.sync,
    io.sync_parent,
    publish,
    fill,
  ]

  claim before Disk.open_to_change(at) {
    any file_details.resolve_link(link) returned target { link == path and at == :path(target) }
  }

  claim before Disk.draft(_, _, overwrite, given) { overwrite is :writable and given == mode }

  // Only a whole draft that's on the disk gets the name, and then the name is put on the disk too.
  claim before publish(_) {
    file_changes.write_from returned _
      and after file_changes.write_from returned _ { io.File.sync returned _ }
  }

  claim if succeeds {
    publish returned _ and after publish returned _ { io.sync_parent returned _ }
  }

  target = file_details.resolve_link(path)
  if target.display().ends_with("/") { fail io.error(path, :invalid) }
  name = target.name() else fail io.error(path, :invalid)
  folder = match Disk.open_to_change(:path(target)) {
    :ok(opened) => opened
    :failed(reason) => fail io.error(path, reason)
  }

  draft = match Disk.draft(folder, name.bytes, :writable, mode) {
    :ok(opened) => io.File.of(opened, path.display())
    :failed(reason) => fail io.error(path, reason)
  }

  {
    file_changes.write_from(draft, 0, fill)
    draft.sync()
    publish(draft)
  } catch failure {
    _ = Disk.unlink(draft.handle)  // If this fails too, the next save removes the draft.
    fail failure
  }

  io.sync_parent(target)
}

fn publish(draft: io.File) {
  claim if succeeds { Disk.publish returned :done }

  match Disk.publish(draft.handle, even_if_canceled: false, stays_open: false) {
    :done => {}
    :failed(reason) => fail draft.error(reason)
    :timed_out | :canceled | :malformed => fail draft.error(:other)
  }
}
