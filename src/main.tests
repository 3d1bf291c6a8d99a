// These tests run the real main on a simulated machine.

import server/scenarios { CommandResult, run_command }

// Runs a test's commands on a machine that has one file, named "log".
fn with_log(text: Str, scene: fn()) {
  scenarios.run(main, autostart: false, files: [("log", text)], scene)
}

test "it counts lines" with scenarios {
  with_log("a\rb\r\nc", () => {
    expect run_command("log") == CommandResult { stdout: "2 lines\n" }
    expect run_command("log --lone-cr") == CommandResult { stdout: "3 lines\n" }
  })
}

test "a missing log is reported" with scenarios {
  with_log("", () => {
    expect run_command("x")
      == CommandResult { exit_code: 1, stderr: "lineindex: \"x\": no such file or folder\n" }
  })
}

test "a chunk size has to be at least one byte" with scenarios {
  with_log("a\r\nb", () => {
    expect run_command("log --chunk-size {each("1", "2K")}")
      == CommandResult { stdout: "2 lines\n" }
    for size in ["0", "-1", "big", "999999P"] {
      expect run_command("log --chunk-size {size}").exit_code == 2
    }
  })
}
