// The lines that a run's answer goes by: all that the index has, or only the finished ones.

import io
import ./layout { Header }
import ./plain

pub table Scope  | noun: Str {
  all_lines      | "line"
  finished_lines | "finished line"
}

pub fn Scope.line_count(self, header: Header, log: io.File) -> Size {
  match self {
    :all_lines => header.line_count
    :finished_lines => count_finished(header, log)
  }
}

// How many lines are in the scope, if `saved` is an index of `text`.
pub spec fn Scope.size_in(self, saved: [u8], text: [u8]) -> Int {
  match self {
    :all_lines => layout.line_count_of(saved)
    :finished_lines => layout.finished_count_of(saved, text)
  }
}

// Whether the scope has fewer than `count` lines. Only the finished ones depend on the log.
pub spec fn has_fewer_lines(scope: Scope, count: Int, saved: [u8], log: io.File) -> Bool {
  match scope {
    :all_lines => layout.line_count_of(saved) < count
    :finished_lines => every text: List<u8> {
      if io.holds(log.name, text) and layout.is_nearly_index_of(saved, text) {
        layout.finished_count_of(saved, text) < count
      }
    }
  }
}

// Returns how many of the lines that `header` counts are finished. Every line but the last is,
// since another starts after it. The last needs an LF, as a CR there may be the first half of a CR
// LF.
fn count_finished(header: Header, log: io.File) -> Size {
  claim never uses files except [files.read]
  claim if succeeds { result <= header.line_count }
  claim every text: List<u8> {
    if succeeds
        and io.holds(log.name, text)
        and header.log.size <= text.size
        and header.line_count
          == plain.starts_between(text, 0, header.log.size, header.lone_cr).size {
      result == plain.finished_count(text, header.log.size, header.lone_cr)
    }
  } by {
    if header.log.size <= text.size {
      plain.last_byte_decides(text, header.log.size, header.lone_cr)
    }
  }

  if header.line_count == 0 { return 0 }
  if header.log.last_byte(log) == '\n' { header.line_count } else { header.line_count - 1 }
}
