// Times the word-at-a-time scan against the bytewise one, on one core, with a file held in memory.

import cli
import io
import extra/timing
import /src/fast
import /src/plain

// Both scans get the file in pieces of this size, as they would from the tool.
const chunk_size = 128 << 10

// Times the two scans on a log.
data Options {
  log: cli.File,
  lone_cr: Bool,  // count a CR with no LF after it as a line ending
}

Options is cli.Cli { log as "LOG" }

// Returns how many lines the scans found.
fn scan_chunks(text: [u8], scan: fn([u8]) -> Int) -> Int {
  var count = 0
  for chunk in text.chunks(chunk_size) { count += scan(chunk) }
  count
}

fn main() -> u8 {
  options = cli.read<Options>("bench") catch e { return cli.report(e) }
  log = io.read(options.log.path()) catch e { return io.report(1, "bench: {e}") }
  inputs = timing.inputs_with_size([log], "B", text => text.size)
  report = timing.run(timing.Options { time_per_case: 5s, rounds: 20 }, (edit bench) => {
    bench.time("bytewise", inputs, text => {
      scan_chunks(text, chunk => plain.line_starts(chunk, options.lone_cr).size)
    })

    bench.time("word at a time", inputs, text => {
      var offsets = List<u8>()
      scan_chunks(text, chunk => {
        offsets.clear()
        fast.add_line_starts(edit offsets, chunk, 0, options.lone_cr)
        offsets.size / fast.offset_size
      })
    })
  })

  Console.print(report.comparison_text("bytewise"))
  0
}
