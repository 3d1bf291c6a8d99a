// Decides whether the file that's named as INDEX may be written over.

import io
import ./headers
import ./problems { WrongFile }

// Text may have tabs, colors and any language, but none of the control bytes before the bell.
spec fn is_text(contents: [u8]) -> Bool {
  every byte in contents { byte >= 7 }
}

// Only an index is ever replaced, so swapping the command's two operands can't destroy a log.
pub fn check_replaceable(log: io.File, path: Path) {
  claim every contents: List<u8> {
    if succeeds and io.holds(path.display(), contents) {
      io.stat(path) returned none
        or contents.starts_with("LINEIDX1")
        or contents.starts_with("LINEIDX2")
    }
  }

  // Whatever an index looks like, no text is lost, unless it's a magic and nothing more.
  claim every contents: List<u8> {
    if succeeds and io.holds(path.display(), contents) and is_text(contents) {
      io.stat(path) returned none or contents == "LINEIDX1" or contents == "LINEIDX2"
    }
  }

  claim if succeeds {
    any io.stat(checked) returned found {
      checked == path
        and (found is not some(existing) or any io.File.stat(file) returned stat {
          file.name == log.name and not existing.is_same_file(stat)
        })
    }
  }

  existing = io.stat(path) else return
  if existing.is_same_file(log.stat()) { fail WrongFile.is_the_log }
  if not headers.starts_as_index(io.open(path)) { fail WrongFile.would_overwrite }
}
