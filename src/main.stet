// The command line.

import cli
import io
import settings
import system
import ./chunks
import ./index

// Saves in INDEX the offsets at which LOG's lines start.
data Options {
  log: cli.File,
  index: cli.File,
  lone_cr: Bool,           // count a CR with no LF after it as a line ending
  chunk_size: ByteCount?,  // bytes to read at a time, such as 4096 or 1M (default: 256K)
}

Options is cli.Cli {
  log as "LOG", index as "INDEX", chunk_size as "--chunk-size SIZE"
}

type ByteCount { bytes: chunks.ChunkSize }

ByteCount is Shown, FromText {
  misfit = "must be a size of at least one byte, such as 4096 or 1M"

  fn text(self) -> Text { "{@bytes}" }

  fn read(text: Str) -> ByteCount? {
    ByteCount { bytes: try chunks.ChunkSize.of(try settings.SizeBase.binary.parse_size(text)) }
  }
}

fn run(options: Options) {
  log = io.open(options.log.path())
  chunk_size = options.chunk_size?.bytes else chunks.default_size
  line_count = index.build(log, options.index.path(), chunk_size, options.lone_cr)
  Console.print(line_count.with_noun("line"))
}

fn report_failure(message: Str) -> u8 { io.report(1, "lineindex: {system.unquoted_line(message)}") }

fn main() -> u8 {
  options = cli.read<Options>("lineindex") catch e { return cli.report(e) }
  run(options) catch failure {
    return report_failure(match failure {
      io.Error(e) => e.unquoted()
      index.Problem(problem) => "{options.index.text()}: {problem.message}"
    })
  }

  0
}
