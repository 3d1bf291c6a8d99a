// An update that can't use the index says so, and indexes the log from the start, once at most.

import server/scenarios { CommandResult, run_command, start_command, wait, write_file }
import ./helpers {
  Situation, index_log, printed, rename, restarted, rotate_log, run_with_interference, saved_index,
  saved_offsets, set_up, touch_log, with_log,
}

const log_has_changed = "lineindex: log: it has changed since it was read\n"

// Expects `answer`, or else to be told that the log has changed, after one restart at most.
fn expect_answer_or_change(outcome: CommandResult, answer: Str) {
  rest = outcome.stderr.trim_prefix(restarted("", "it doesn't match the log").stderr)
  if outcome.exit_code == 0 {
    expect (outcome.stdout, rest) == (answer, "")
  } else {
    expect (outcome.exit_code, rest) == (1, log_has_changed)
  }
}

test "an update starts again if the log doesn't match, and keeps --lone-cr" with scenarios {
  with_log("a\rb\n", () => {
    index_log(is_old: each(false, true), "--lone-cr")
    text = each("c\rd", "c\rd\n", "c\rdef\n")
    if each(false, true) { rotate_log(text) } else { write_file("log", text) }
    expect run_command("log idx -u --last 1") == restarted(text[2..], "it doesn't match the log")
    expect saved_offsets() == [0, 2]
  })
}

test "an update starts again if the index was cut short, and keeps what's left of its choice"
    with scenarios {
  with_log("a\rb\n", () => {
    index_log(is_old: each(false, true), "--lone-cr")
    whole = saved_index()
    for size in 8..whole.size {
      write_file("idx", whole[..size])
      count = if size > 8 { "2 lines\n" } else { "1 line\n" }
      expect run_command("log idx -u") == restarted(count, "it's damaged")
    }
  })
}

test "an update starts again for a --lone-cr that's new" with scenarios {
  with_log("a\rb\n", () => {
    index_log(is_old: each(false, true))
    expect run_command("log idx -u --lone-cr")
      == restarted("2 lines\n", "it was built without --lone-cr")
    expect run_command("log idx -u --lone-cr") == printed("2 lines\n")
  })
}

test "an update that starts again says so, even if its range is then refused" with scenarios {
  with_log("a1\na2\na3\n", () => {
    expect run_command("log idx --update --finished --lines 1:") == printed("a1\na2\na3\n")
    write_file("log", "b1\n")
    expect run_command("log idx --update --finished --lines 4:") == CommandResult {
      exit_code: 1,
      stderr: restarted("", "it doesn't match the log").stderr
        + "lineindex: idx: it has 1 finished line, so no line 4\n",
    }
  })
}

test "an update on a slow disk ends within seconds, though the log's time keeps moving"
    with scenarios {
  with_log("a\n".repeat(100), () => {
    scenarios.set_disk_fault(:slow(20ms))
    process = start_command("log idx --update")
    for _ in 0..100 {
      wait(50ms)
      touch_log()
    }

    expect process.stderr().count("from the start") <= 1
    exit_code = process.exit_code() else panic("it's still going after five seconds")
    expect_answer_or_change(
      CommandResult { exit_code, stdout: process.stdout(), stderr: process.stderr() },
      "100 lines\n",
    )
  })
}

test "whenever the log's time moves, an update answers or says so, and starts again once at most"
    with scenarios {
  (situation, last_line) = each(
    (Situation.missing, "b\r"),
    (Situation.grown, "d\n"),
    (Situation.grown_with_old_layout, "d\n"),
    (Situation.rotated, "y\n"),
  )
  with_log("a\rb\r", () => {
    set_up(situation)
    outcome = run_with_interference("log idx -u --lone-cr --last 1", touch_log)
    expect_answer_or_change(outcome, last_line)
  })
}

test "whenever an index of no use takes the name, an update answers, and starts again once at most"
    with scenarios {
  with_log("a\n", () => {
    index_log(is_old: false)
    is_stale = each(false, true)
    if is_stale { expect run_command("log other --lone-cr").exit_code == 0 }
    rotate_log("b\rc\n")
    if not is_stale { expect run_command("log other").exit_code == 0 }
    outcome = run_with_interference("log idx -u --lone-cr --last 1", () => rename("other", "idx"))

    expect (outcome.exit_code, outcome.stdout) == (0, "c\n")
    expect outcome.stderr.lines().size == 1
  })
}
