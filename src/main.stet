// The command line.

import cli
import io
import settings
import system
import ./chunks
import ./index
import ./printing
import ./range { LineRange }
import ./snapshot

// Saves in INDEX the offsets at which LOG's lines start, or uses them to print some lines.
data Options {
  log: cli.File,
  index: cli.File,
  lines: LineRange?,       // print line N, lines FIRST:LAST, or FIRST: to the end
  lone_cr: Bool,           // count a CR with no LF after it as a line ending
  chunk_size: ByteCount?,  // bytes to read at a time, such as 4096 or 1M (default: 128K)
}

Options is cli.Cli {
  log as "LOG", index as "INDEX", lines as "-l --lines RANGE", chunk_size as "--chunk-size SIZE"
}

type ByteCount { bytes: chunks.ChunkSize }

ByteCount is Shown, FromText {
  misfit = "must be a size of at least one byte, such as 4096 or 1M"

  fn text(self) -> Text { "{@bytes}" }

  fn read(text: Str) -> ByteCount? {
    ByteCount { bytes: try chunks.ChunkSize.of(try settings.SizeBase.binary.parse_size(text)) }
  }
}

// The ways that an index in good order can't answer what was asked.
type Refusal = past_end(first: Int, line_count: Size) | built_without_lone_cr

fn Refusal.message(self) -> Text {
  match self {
    :past_end(first, line_count) => "it has {line_count.with_noun("line")}, so no line {first}"
    :built_without_lone_cr => "it was built without --lone-cr, so index the log again"
  }
}

fn print_lines(log: io.File, index_path: Path, range: LineRange, lone_cr: Bool) {
  saved = index.open(index_path, log)
  if lone_cr and not saved.counts_lone_cr() { fail Refusal.built_without_lone_cr }
  if saved.log_has_grown and range.reaches(saved.line_count) {
    Log.line("lineindex: the log has grown since it was indexed, and what was added is left out")
  }

  last =
    range.last_within(saved.line_count) else fail Refusal.past_end(range.first, saved.line_count)
  (start, end) = saved.locate(log, range.first, last)
  printing.print_bytes(log, start, end)
}

fn run(options: Options) {
  log = snapshot.open_log(options.log.path())
  if options.lines is some(range) {
    print_lines(log, options.index.path(), range, options.lone_cr)
  } else {
    chunk_size = options.chunk_size?.bytes else chunks.default_size
    line_count = index.build(log, options.index.path(), chunk_size, options.lone_cr)
    Console.print(line_count.with_noun("line"))
  }
}

// What a shell reports for a program that's ended by SIGPIPE.
const closed_pipe_code: u8 = 141

fn report_failure(message: Str) -> u8 { io.report(1, "lineindex: {system.unquoted_line(message)}") }

fn main() -> u8 {
  options = cli.read<Options>("lineindex") catch e { return cli.report(e) }
  run(options) catch failure {
    return report_failure(match failure {
      printing.ReaderGone(_) => return closed_pipe_code
      io.Error(e) => e.unquoted()
      snapshot.NotAFile(_) => "{options.log.text()}: it isn't a regular file"
      index.Problem(problem) => "{options.index.text()}: {problem.message}"
      Refusal(refusal) => "{options.index.text()}: {refusal.message()}"
    })
  }

  0
}
