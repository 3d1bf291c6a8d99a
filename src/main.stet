// The command line.

import cli
import io
import settings
import ./chunks
import ./index { Index }
import ./indexing
import ./layout { Header, end_of_lines }
import ./messages
import ./printing
import ./problems { Unusable, WrongFile }
import ./range { LineCount, LineRange, Selection }
import ./scope { Scope, has_fewer_lines }
import ./snapshot
import ./update

// Saving an index and updating one are the only ways that the program changes any file.
claim never uses files except [files.read, indexing.build, update.run]

// Saves in INDEX the offsets at which LOG's lines start, or uses them to print some lines.
data Options {
  log: cli.File,
  index: cli.File,
  update: Bool,            // bring INDEX up to date, scanning only what was added to LOG
  lines: LineRange?,       // print line N, lines FIRST:LAST, or FIRST: to the end
  last: LineCount?,        // print the last N lines
  finished: Bool,          // leave out a last line until its whole ending has been written
  lone_cr: Bool,           // count a CR with no LF after it as a line ending
  chunk_size: ByteCount?,  // bytes to read at a time, such as 4096 or 1M (default: 128K)
} where lines is none or last is none, "--lines and --last can't be used together"

Options is cli.Cli {
  log as "LOG",
  index as "INDEX",
  update as "-u --update",
  lines as "-l --lines RANGE",
  last as "--last N",
  chunk_size as "--chunk-size SIZE"
}

fn Options.selection(self) -> Selection? {
  if @lines is some(range) { return :range(range) }
  :last(try @last)
}

type ByteCount { bytes: chunks.ChunkSize }

ByteCount is Shown, FromText {
  misfit = "must be a size of at least one byte, such as 4096 or 1M"

  fn text(self) -> Text { "{@bytes}" }

  fn read(text: Str) -> ByteCount? {
    ByteCount { bytes: try chunks.ChunkSize.of(try settings.SizeBase.binary.parse_size(text)) }
  }
}

// A range starts after the last line that's in its scope.
type PastEnd { first: Int, line_count: Size, scope: Scope }

fn PastEnd.message(self) -> Text {
  "it has {@line_count.with_noun(@scope.noun)}, so no line {@first}"
}

fn print_lines(
  log: io.File,
  index: Index,
  selection: Selection,
  scope: Scope,
  warns_of_growth: Bool,
) {
  claim never uses files except [files.read]
  claim never uses Stdout except [printing.print_bytes]
  claim printing.print_bytes.calls.size <= 1

  // It only succeeds without printing if it's asked for the last lines of none.
  claim every saved: List<u8> {
    if succeeds and index.is_read_from(saved) and not printing.print_bytes returned _ {
      selection is :last(_) and has_fewer_lines(scope, 1, saved, log)
    }
  }

  // If the two files hold a log and its index, it prints from the start of the range's first line
  // to the end of its last, or of the last that's in the scope.
  claim before printing.print_bytes(file, start, end) {
    file.name == log.name and every saved: List<u8> {
      every text: List<u8> {
        if index.is_read_from(saved)
            and io.holds(log.name, text)
            and layout.is_nearly_index_of(saved, text) {
          line_count = scope.size_in(saved, text)
          selection.range_in(line_count) is some(range)
            and range.first <= line_count
            and start == end_of_lines(saved, text, range.first - 1)
            and end == end_of_lines(saved, text, min(range.last else line_count, line_count))
        }
      }
    }
  }

  // A reader such as a pager can hold the printing up for as long as it likes.
  claim after printing.print_bytes returned _ {
    fails or snapshot.Snapshot.check_not_rewritten returned _
  }

  // A range is refused only if it starts past the last line.
  claim every saved: List<u8> {
    if index.is_read_from(saved)
        and (selection is not :range(range)
          or not has_fewer_lines(scope, range.first, saved, log)) {
      never fails PastEnd
    }
  }

  line_count = scope.line_count(index.header, log)
  if warns_of_growth and index.log_has_grown and selection.reaches_end(line_count) {
    messages.say("the log has grown since it was indexed, and what was added is left out")
  }

  range = selection.range_in(line_count) else return
  last = range.last_within(line_count) else fail PastEnd { first: range.first, line_count, scope }
  (start, end) = index.locate(log, range.first, last)
  printing.print_bytes(log, start, end)
  index.header.log.check_not_rewritten(log)
}

fn print_count(log: io.File, header: Header, scope: Scope) {
  printing.write("{scope.line_count(header, log).with_noun("line")}\n")
}

fn run(options: Options) {
  // Only an update both prints lines and changes a file.
  claim if not options.update { update.run never called }
  claim if not options.update and options.selection() is not none { indexing.build never called }

  // Lines come from an index that's just as its file has it, and that counts lone CRs if asked to.
  claim before print_lines(_, index, _, _, _) {
    every saved: List<u8> {
      if io.holds(index.file.name, saved) {
        index.is_read_from(saved) and (layout.counts_lone_cr(saved) or not options.lone_cr)
      }
    }
  }

  (log_path, index_path) = (options.log.path(), options.index.path())
  chunk_size = options.chunk_size?.bytes else chunks.default_size
  scope: Scope = if options.finished { :finished_lines } else { :all_lines }
  if options.update {
    request = update.Request { path: index_path, chunk_size, lone_cr: options.lone_cr }
    (log, outcome) = update.run(log_path, request)
    selection = options.selection() else return print_count(log, outcome.header, scope)

    // The update has just left an index that matched, so if it's stale, the log is at fault.
    index = Index.load(outcome.file, log, options.lone_cr) catch Unusable.stale {
      fail log.error(:changed)
    }

    print_lines(log, index, selection, scope, warns_of_growth: false)
  } else if options.selection() is some(selection) {
    log = snapshot.open_log(log_path)
    file = io.open(index_path)
    index = Index.load(file, log, options.lone_cr)
    print_lines(log, index, selection, scope, warns_of_growth: true)
  } else {
    log = snapshot.open_log(log_path)
    print_count(log, indexing.build(log, index_path, chunk_size, options.lone_cr).header, scope)
  }
}

// What a shell reports for a program that's ended by SIGPIPE.
const closed_pipe_code: u8 = 141

fn report_failure(message: Str) -> u8 {
  messages.say(message)
  1
}

fn print_help(lines: [LogLine]) -> u8 {
  printing.write(lines.map(line => "{line}\n").join("")) catch failure {
    return match failure {
      printing.ReaderGone(_) => closed_pipe_code
      io.Error(e) => report_failure(e.unquoted())
    }
  }

  0
}

fn main() -> u8 {
  options = cli.read<Options>("lineindex", prints_help: false) catch e {
    return if e.reason is :help { print_help(e.help) } else { cli.report(e) }
  }

  run(options) catch failure {
    return report_failure(match failure {
      printing.ReaderGone(_) => return closed_pipe_code
      io.Error(e) => e.unquoted()
      snapshot.NotAFile(_) => "{options.log.text()}: it isn't a regular file"
      WrongFile(problem) => "{options.index.text()}: {problem.message}"
      Unusable(reason) => "{options.index.text()}: {reason.message}, so index the log again"
      PastEnd(refusal) => "{options.index.text()}: {refusal.message()}"
    })
  }

  0
}
