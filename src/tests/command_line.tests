// The options, the help and the exit codes.

import server/scenarios { read_file, read_file_bytes, run_command, start_command }
import ./helpers { printed, refused, with_log }

test "the help is printed" with scenarios {
  with_log("", () => {
    outcome = run_command("--help")
    expect outcome == printed(outcome.stdout)
    expect outcome.stdout.starts_with("usage: lineindex [options] LOG INDEX\n")
    expect outcome.stdout.contains("\n  -l, --lines RANGE ")
    expect outcome.stdout.contains("\n  --finished ")
  })
}

test "a missing log is reported" with scenarios {
  with_log("", () => {
    expect run_command("x idx") == refused("x: no such file or folder")
    expect read_file("idx") is none
  })
}

test "a chunk size has to be at least one byte" with scenarios {
  with_log("a\r\nb", () => {
    expect run_command("log idx --chunk-size {each("1", "2K")}") == printed("2 lines\n")
    for size in ["0", "-1", "big", "999999P"] {
      expect run_command("log idx --chunk-size {size}").exit_code == 2
    }
  })
}

test "a bad --last is a bad command line" with scenarios {
  with_log("a\n", () => {
    for bad in ["", " 0", " 00", " -1", " +1", " 1.5", " 1K", " 1:2", "=", " 1 --lines 1"] {
      outcome = run_command("log idx --last{bad}")
      expect (outcome.exit_code, outcome.stdout) == (2, "")
      expect read_file_bytes("idx") is none
    }
  })
}

test "an update with a bad command line changes nothing" with scenarios {
  with_log("a\n", () => {
    expect run_command("log idx -u {each("--last 0", "--last 1 --lines 1")}").exit_code == 2
    expect read_file_bytes("idx") is none
  })
}

test "a reader that goes away ends the tool with 141" with scenarios {
  with_log("a\n", () => {
    expect run_command("log idx").exit_code == 0
    process = start_command(each("log idx --lines 1", "log idx", "--help"))
    process.close_output()
    expect process.wait_for_exit(1m) == 141
  })
}
