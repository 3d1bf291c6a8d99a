// These tests run the real main on a simulated machine.

import server/scenarios {
  CommandResult, check_all_or_nothing, check_concurrent, read_file, read_file_bytes, run_command,
}

// Runs a test's commands on a machine that has one file, named "log".
fn with_log(text: Str, scene: fn()) {
  scenarios.run(main, autostart: false, files: [("log", text)], scene)
}

fn printed(stdout: Str) -> CommandResult { CommandResult { stdout } }

fn refused(message: Str) -> CommandResult {
  CommandResult { exit_code: 1, stderr: "lineindex: {message}\n" }
}

// Reads "idx" as a viewer would, by the layout in README.md.
fn saved_offsets() -> List<Int> {
  bytes = read_file_bytes("idx") else panic("no index was saved")
  expect bytes.starts_with("LINEIDX1")
  fields = bytes[24..].load_le64s(field => Int(field))
  expect fields.last() == fields.size - 1
  copy fields[..fields.size - 1]
}

test "it saves the offsets, with a lone CR as an ending only on request" with scenarios {
  with_log("a\rb\r\nc", () => {
    expect run_command("log idx") == printed("2 lines\n")
    expect saved_offsets() == [0, 5]
    expect run_command("log idx --lone-cr") == printed("3 lines\n")
    expect saved_offsets() == [0, 2, 5]
  })
}

test "an empty log has no lines" with scenarios {
  with_log("", () => {
    expect run_command("log idx") == printed("0 lines\n")
    expect saved_offsets() == []
  })
}

test "a missing log is reported" with scenarios {
  with_log("", () => {
    expect run_command("x idx") == refused("x: no such file or folder")
    expect read_file("idx") is none
  })
}

test "a chunk size has to be at least one byte" with scenarios {
  with_log("a\r\nb", () => {
    expect run_command("log idx --chunk-size {each("1", "2K")}") == printed("2 lines\n")
    for size in ["0", "-1", "big", "999999P"] {
      expect run_command("log idx --chunk-size {size}").exit_code == 2
    }
  })
}

test "a slip in the operands doesn't destroy the log" with scenarios {
  text = each("", "a line that's longer than the magic\n")
  with_log(text, () => {
    expect run_command("log log") == refused("log: the index can't be the log itself")
    expect run_command("log idx").exit_code == 0
    expect run_command("idx log")
      == refused("log: it exists and isn't a line index, so it was left alone")
    expect read_file("log") == text
  })
}

test "whatever fails, the index is the old one or the new one" with scenarios {
  with_log("a\rb\nc\n", () => {
    if each(false, true) { expect run_command("log idx").exit_code == 0 }
    check_all_or_nothing("log idx --lone-cr --chunk-size 4")
  })
}

test "two runs at once act as if one ran after the other" with scenarios {
  with_log("a\rb\nc\n", () => check_concurrent("log idx", "log idx --lone-cr"))
}
