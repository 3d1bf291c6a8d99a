// These tests run the real main on a simulated machine.

import server/scenarios {
  CommandResult, read_file_bytes, run_command, start_command, wait, write_file,
}
import ./tests/helpers {
  Situation, add_to_log, growth_warning, index_log, index_stat, lone_cr_flag, printed, refused,
  rename, restarted, rotate_log, run_with_interference, saved_index, saved_offsets, set_mode,
  set_up, touch_log, with_log, write_over_log,
}
import ./tests/model { Piece, finished_lines, split_lines }

test "an update keeps up with a log as it grows and is rotated" with scenarios {
  with_log("one\ntwo\nthr", () => {
    expect run_command("log idx --update") == printed("3 lines\n")
    add_to_log("ee\r\nfour\n")
    expect run_command("log idx --update --last 2") == printed("three\r\nfour\n")
    expect run_command("log idx --last 9") == printed("one\ntwo\nthree\r\nfour\n")
    rotate_log("new\n")
    expect run_command("log idx -u") == restarted("1 line\n", "it doesn't match the log")
    expect run_command("log idx -u --last 9") == printed("new\n")
  })
}

test "an update that starts again says so, even if its range is then refused" with scenarios {
  with_log("a1\na2\na3\n", () => {
    expect run_command("log idx --update --finished --lines 1:") == printed("a1\na2\na3\n")
    write_file("log", "b1\n")
    expect run_command("log idx --update --finished --lines 4:") == CommandResult {
      exit_code: 1,
      stderr: restarted("", "it doesn't match the log").stderr
        + "lineindex: idx: it has 1 finished line, so no line 4\n",
    }
  })
}

test "an update joins a CR to an LF that comes later, and remembers --lone-cr" with scenarios {
  with_log("a\rb\r", () => {
    expect run_command("log idx --update --lone-cr") == printed("2 lines\n")
    add_to_log("\nc\rd")
    expect run_command("log idx --update --lines 2:3") == printed("b\r\nc\r")
  })
}

test "an update of an empty log has no last lines" with scenarios {
  with_log("", () => {
    expect run_command("log idx --update --last 5") == printed("")
    expect saved_offsets() == []
  })
}

test "an index isn't written if its log is unchanged, and so may be read-only" with scenarios {
  with_log("a\nb", () => {
    index_log(is_old: each(false, true))
    if each(false, true) { set_mode("idx", 0o444) }

    before = index_stat()
    wait(1s)
    expect run_command("log idx -u") == printed("2 lines\n")
    expect run_command("log idx -u --last 1") == printed("b")
    expect index_stat() == before
  })
}

test "an index in the old layout is updated with no message" with scenarios {
  with_log("a\rb", () => {
    index_log(is_old: true, "--lone-cr")
    add_to_log("\rc")
    expect run_command("log idx -u") == printed("3 lines\n")
    expect saved_offsets() == [0, 2, 4]
  })
}

test "an update starts again if the log doesn't match, and keeps --lone-cr" with scenarios {
  with_log("a\rb\n", () => {
    index_log(is_old: each(false, true), "--lone-cr")
    text = each("c\rd", "c\rd\n", "c\rdef\n")
    if each(false, true) { rotate_log(text) } else { write_file("log", text) }
    expect run_command("log idx -u --last 1") == restarted(text[2..], "it doesn't match the log")
    expect saved_offsets() == [0, 2]
  })
}

test "an update starts again if the index was cut short, and keeps what's left of its choice"
    with scenarios {
  with_log("a\rb\n", () => {
    index_log(is_old: each(false, true), "--lone-cr")
    whole = saved_index()
    for size in 8..whole.size {
      write_file("idx", whole[..size])
      count = if size > 8 { "2 lines\n" } else { "1 line\n" }
      expect run_command("log idx -u") == restarted(count, "it's damaged")
    }
  })
}

test "an update starts again for a --lone-cr that's new" with scenarios {
  with_log("a\rb\n", () => {
    index_log(is_old: each(false, true))
    expect run_command("log idx -u --lone-cr")
      == restarted("2 lines\n", "it was built without --lone-cr")
    expect run_command("log idx -u --lone-cr") == printed("2 lines\n")
  })
}

test "an update stays saved if its range is refused" with scenarios {
  with_log("a\n", () => {
    index_log(is_old: false)
    add_to_log("b\n")
    expect run_command("log idx -u --lines 3") == refused("idx: it has 2 lines, so no line 3")
    expect saved_offsets() == [0, 2]
  })
}

test "after any appends and updates, the index is the one that indexing would save" (
  appends: List<(List<Piece>, u8)>,
  lone_cr: Bool,
) with scenarios {
  flag = lone_cr_flag(lone_cr)
  with_log("", () => {
    index_log(is_old: false, flag)
    var text = ""
    for (pieces, chunk) in appends {
      added = pieces.map(piece => piece.text).join("")
      if not added.is_empty() { add_to_log(added) }
      text.add(added)
      lines = split_lines(text, lone_cr)
      count = 1 + Int(chunk) % 3
      expect run_command("log idx -u --last {count} --chunk-size {1 + Int(chunk)}")
        == printed(lines.last_items(count).join(""))
    }

    expect run_command("log fresh {flag}").exit_code == 0
    expect read_file_bytes("idx") == read_file_bytes("fresh")
  })
}

test "an update of a log that has grown adds to the same file, and doesn't read the old lines"
    with scenarios {
  with_log("a\n" + "x".repeat(5000) + "\n", () => {
    index_log(is_old: false)
    before = index_stat()

    // This edit is too far back to be noticed, so the offsets show whether it was scanned.
    write_over_log("\n\n")
    add_to_log("b\n")
    expect run_command("log idx -u") == printed("3 lines\n")
    expect saved_offsets() == [0, 2, 5003]
    expect index_stat().is_same_file(before)

    expect run_command("log idx") == printed("4 lines\n")
  })
}

test "an update cuts off what an unfinished one left after the offsets" with scenarios {
  with_log("a\n", () => {
    index_log(is_old: false)
    bytes = saved_index()
    write_file("idx", concat([bytes, "x".repeat(each(1, 8, 100))]))
    expect run_command("log idx --last 9") == printed("a\n")
    add_to_log("b\n")
    expect run_command("log idx -u") == printed("2 lines\n")
    expect saved_offsets() == [0, 2]
  })
}

test "--finished leaves a line out until it has its ending" with scenarios {
  with_log("one\ntwo\r\nthr", () => {
    index_log(is_old: each(false, true))
    expect run_command("log idx --finished --last 1") == printed("two\r\n")
    expect run_command("log idx --finished --last 9") == printed("one\ntwo\r\n")
    expect run_command("log idx --finished --lines 2:3") == printed("two\r\n")
    expect run_command("log idx --finished --lines 3")
      == refused("idx: it has 2 finished lines, so no line 3")
    add_to_log("ee\nfour\n")
    expect run_command("log idx --update --finished --lines 3:") == printed("three\nfour\n")
  })
}

test "--finished counts the finished lines, and saves the same index" with scenarios {
  (text, count) = each(("a\n\nb\n", "3 lines\n"), ("a\nb", "1 line\n"), ("a", "0 lines\n"))
  with_log(text, () => {
    expect run_command("log idx --finished {each("", "--update")}") == printed(count)
    expect run_command("log plain").exit_code == 0
    expect read_file_bytes("idx") == read_file_bytes("plain")
  })
}

test "with no finished lines, there are no last lines, and any range is refused" with scenarios {
  with_log(each("", "half", "half\r"), () => {
    index_log(is_old: each(false, true), each("", "--lone-cr"))
    expect run_command("log idx --finished --last 5") == printed("")
    expect run_command("log idx --finished --lines 1:")
      == refused("idx: it has 0 finished lines, so no line 1")
  })
}

test "--finished goes by the index's choice about lone CRs" with scenarios {
  with_log("a\rb\rc", () => {
    expect run_command("log idx --finished") == printed("0 lines\n")
    expect run_command("log idx --lone-cr") == printed("3 lines\n")
    expect run_command("log idx --finished --lines 1:") == printed("a\rb\r")
    expect run_command("log idx --update --finished") == printed("2 lines\n")
  })
}

test "a lone CR finishes a line once the byte after it is indexed" with scenarios {
  with_log("a\rb\r", () => {
    expect run_command("log idx --lone-cr") == printed("2 lines\n")
    expect run_command("log idx --finished --lines 1:") == printed("a\r")
    (added, second_line) = each(("c", "b\r"), ("\r", "b\r"), ("\n", "b\r\n"))
    add_to_log(added)
    expect run_command("log idx --finished --lines 1:")
      == CommandResult { stdout: "a\r", stderr: growth_warning }
    expect run_command("log idx --update --finished") == printed("2 lines\n")
    expect run_command("log idx --finished --lines 1:") == printed("a\r{second_line}")
  })
}

test "an ending that isn't indexed doesn't count, and the last finished line brings the warning"
    with scenarios {
  with_log("a\nb\nc", () => {
    index_log(is_old: each(false, true))
    add_to_log("\n")
    expect run_command("log idx --finished --lines 1") == printed("a\n")
    for asked in ["--lines 2", "--lines 2:3", "--lines 2:", "--last 1"] {
      expect run_command("log idx --finished {asked}")
        == CommandResult { stdout: "b\n", stderr: growth_warning }
    }

    expect run_command("log idx --finished --lines 3") == CommandResult {
      exit_code: 1,
      stderr: "{growth_warning}lineindex: idx: it has 2 finished lines, so no line 3\n",
    }
  })
}

test "--last warns of growth even if no line is finished" with scenarios {
  with_log("a", () => {
    index_log(is_old: false)
    add_to_log("\n")
    expect run_command("log idx --finished --last 1") == CommandResult { stderr: growth_warning }
  })
}

// What --finished --lines FIRST: gives if these are the finished lines.
fn finished_from(lines: [Text], first: Int) -> CommandResult {
  if first <= lines.size { return printed(lines[first - 1..].join("")) }
  refused("idx: it has {lines.size.with_noun("finished line")}, so no line {first}")
}

test "a script that follows a log gets each finished line once, wherever the writes are cut" (
  appends: List<(List<Piece>, u8)>,
  lone_cr: Bool,
) with scenarios {
  flag = lone_cr_flag(lone_cr)
  with_log("", () => {
    var text = "", received = "", next = 1
    for (pieces, chunk) in appends {
      added = pieces.map(piece => piece.text).join("")
      if not added.is_empty() { add_to_log(added) }
      text.add(added)
      lines = finished_lines(text, lone_cr)
      outcome =
        run_command("log idx -u --finished --lines {next}: --chunk-size {1 + Int(chunk)} {flag}")
      expect outcome == finished_from(lines, next)
      received.add(outcome.stdout)
      next += split_lines(outcome.stdout, lone_cr).size
      expect received == lines.join("")
    }
  })
}

test "--finished matches the model at every cut of a log with each pair of endings" with scenarios {
  whole = "a\r\rb\r\n\rc\n\n\r\n\r\r\nd"
  (text, lone_cr) = (whole[..each(0..=whole.size)], each(false, true))
  lines = finished_lines(text, lone_cr)
  with_log(text, () => {
    flag = lone_cr_flag(lone_cr)
    expect run_command("log idx --finished {flag}") == printed("{lines.size.with_noun("line")}\n")
    expect run_command("log idx --finished --last 2") == printed(lines.last_items(2).join(""))
    for first in 1..=lines.size + 1 {
      expect run_command("log idx --finished --lines {first}:") == finished_from(lines, first)
    }
  })
}

test "an ending that comes at any point of a run never brings out half a line" with scenarios {
  (command, before, after) = each(
    ("log idx -u --finished --lines 1:", "a\n", "a\nb\r\n"),
    ("log idx -u --finished", "1 line\n", "2 lines\n"),
    ("log idx --finished --lone-cr", "1 line\n", "2 lines\n"),
  )
  with_log("a\n", () => {
    index_log(is_old: false, "--lone-cr")
    add_to_log("b\r")
    outcome = run_with_interference(command, () => add_to_log("\nc"))
    expect outcome == printed(before) or outcome == printed(after)
    expect run_command(command) == printed(after)
  })
}

test "a log that's written over at any point of a run doesn't decide which lines were finished"
    with scenarios {
  with_log("a\nb\n", () => {
    // Where the old log's last LF was, the new one is in the middle of its first line.
    outcome = run_with_interference("log idx --finished", () => write_over_log("longer\n\n\n"))

    // A run that had only taken the size indexes the new log's first four bytes. Mixing the old
    // log's lines with the new one's last byte would give "1 line".
    expect outcome == printed("2 lines\n")
      or outcome == printed("3 lines\n")
      or (outcome == printed("0 lines\n") and saved_offsets() == [0])
      or outcome == refused("log: it has changed since it was read")
  })
}

const log_has_changed = "lineindex: log: it has changed since it was read\n"

// Expects `answer`, or else to be told that the log has changed, after one restart at most.
fn expect_answer_or_change(outcome: CommandResult, answer: Str) {
  rest = outcome.stderr.trim_prefix(restarted("", "it doesn't match the log").stderr)
  if outcome.exit_code == 0 {
    expect (outcome.stdout, rest) == (answer, "")
  } else {
    expect (outcome.exit_code, rest) == (1, log_has_changed)
  }
}

test "an update on a slow disk ends within seconds, though the log's time keeps moving"
    with scenarios {
  with_log("a\n".repeat(100), () => {
    scenarios.set_disk_fault(:slow(20ms))
    process = start_command("log idx --update")
    for _ in 0..100 {
      wait(50ms)
      touch_log()
    }

    expect process.stderr().count("from the start") <= 1
    exit_code = process.exit_code() else panic("it's still going after five seconds")
    expect_answer_or_change(
      CommandResult { exit_code, stdout: process.stdout(), stderr: process.stderr() },
      "100 lines\n",
    )
  })
}

test "whenever the log's time moves, an update answers or says so, and starts again once at most"
    with scenarios {
  (situation, last_line) = each(
    (Situation.missing, "b\r"),
    (Situation.grown, "d\n"),
    (Situation.grown_with_old_layout, "d\n"),
    (Situation.rotated, "y\n"),
  )
  with_log("a\rb\r", () => {
    set_up(situation)
    outcome = run_with_interference("log idx -u --lone-cr --last 1", touch_log)
    expect_answer_or_change(outcome, last_line)
  })
}

test "whenever an index of no use takes the name, an update answers, and starts again once at most"
    with scenarios {
  with_log("a\n", () => {
    index_log(is_old: false)
    is_stale = each(false, true)
    if is_stale { expect run_command("log other --lone-cr").exit_code == 0 }
    rotate_log("b\rc\n")
    if not is_stale { expect run_command("log other").exit_code == 0 }
    outcome = run_with_interference("log idx -u --lone-cr --last 1", () => rename("other", "idx"))

    expect (outcome.exit_code, outcome.stdout) == (0, "c\n")
    expect outcome.stderr.lines().size == 1
  })
}
