// The command line.

import cli
import io
import ./fast

// Counts the lines of a log.
data Options {
  log: cli.File,
  lone_cr: Bool,  // count a CR with no LF after it as a line ending
}

Options is cli.Cli { log as "LOG" }

fn main() -> u8 {
  options = cli.read<Options>("lineindex") catch e { return cli.report(e) }
  text = io.read(options.log.path()) catch e { return io.report(1, "lineindex: {e}") }
  Console.print(fast.line_starts(text, options.lone_cr).size.with_noun("line", "lines"))
  0
}
