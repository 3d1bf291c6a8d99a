// These tests run the real main on a simulated machine.

import file_details
import server/scenarios {
  CommandResult, check_all_or_nothing, check_concurrent, main_host, read_file_bytes, run_command,
  start_command, wait, write_file,
}
import ./tests/helpers {
  Situation, add_to_log, growth_warning, index_log, index_stat, lone_cr_flag, outcome_of, printed,
  refused, rename, restarted, rotate_log, run_with_interference, saved_index, saved_offsets,
  set_mode, set_up, start_with_interference, touch_log, with_log, write_over_log,
}
import ./tests/model { Piece, finished_lines, split_lines }

test "whatever fails, the index is the old one or the new one" with scenarios {
  with_log("a\rb\nc\n", () => {
    if each(false, true) { expect run_command("log idx").exit_code == 0 }
    check_all_or_nothing("log idx --lone-cr --chunk-size 4")
  })
}

test "whatever fails while several cores scan the log, the index is the old one or the new one"
    with scenarios {
  // With chunks of one byte, this is two spans.
  with_log("a\rb\nc\n".repeat(11), () => {
    expect run_command("log idx").exit_code == 0
    check_all_or_nothing("log idx --lone-cr --chunk-size 1")
  })
}

test "two runs at once act as if one ran after the other" with scenarios {
  with_log("a\rb\nc\n", () => check_concurrent("log idx", "log idx --lone-cr"))
}

test "either copy of the summary is enough, but an index with neither is damaged" with scenarios {
  (first, second) = (each(false, true), each(false, true))
  with_log("a\nb\nc\n", () => {
    index_log(is_old: false)
    var bytes = saved_index()
    if first { bytes[56] -= 1 }
    if second { bytes[112] -= 1 }
    write_file("idx", bytes)
    expect run_command("log idx --last 1")
      == if first and second {
        refused("idx: it's damaged, so index the log again")
      } else {
        printed("c\n")
      }
  })
}

test "an index that was cut short is refused" with scenarios {
  // Each of this log's offsets equals the number of offsets before it, and so looks like a count.
  with_log("\n\n\n\n", () => {
    index_log(is_old: each(false, true))
    whole = saved_index()
    for size in 8..whole.size {
      write_file("idx", whole[..size])
      expect run_command("log idx --lines 1")
        == refused("idx: it's damaged, so index the log again")
    }
  })
}

test "a flipped bit in an index gives the right lines or an error, and never an unfinished line"
    with scenarios {
  (text, asked, lines) = each(
    ("a\nb\nc\n\n\ndd\r\ne\nf\n", "--lines 3:6", "c\n\n\ndd\r\n"),
    ("a\nb\r\nhalf", "--finished --last 1", "b\r\n"),
  )
  bit = u8(1) << each(0..8)
  with_log(text, () => {
    index_log(is_old: each(false, true))
    whole = saved_index()
    for at in 0..whole.size {
      var damaged = copy whole
      damaged[at] ^= bit
      write_file("idx", damaged)
      outcome = run_command("log idx {asked}")
      expect outcome == printed(lines) or (outcome.exit_code, outcome.stdout) == (1, "")
    }
  })
}

test "a log that was rewritten is refused until it's indexed again" with scenarios {
  with_log("a\nb\n", () => {
    expect run_command("log idx").exit_code == 0
    write_file("log", each("c\n", "c\nd\n", "c\nd\ne\n"))
    expect run_command("log idx --lines 1")
      == refused("idx: it doesn't match the log, so index the log again")

    expect run_command("log idx").exit_code == 0
    expect run_command("log idx --lines 1") == printed("c\n")
  })
}

test "a log that's in the middle of being added to is still served" with scenarios {
  with_log("a\nb\n", () => {
    expect run_command("log idx").exit_code == 0
    touch_log()
    process = start_command("log idx --lines 1")
    wait(100ms)
    add_to_log("c\n")
    expect process.wait_for_exit(1m) == 0
    expect process.stdout() == "a\n"
  })
}

test "a log whose time moves without its growing is refused" with scenarios {
  with_log("a\nb\n", () => {
    expect run_command("log idx").exit_code == 0
    touch_log()
    expect run_command("log idx --lines 1")
      == refused("idx: it doesn't match the log, so index the log again")
  })
}

test "a log that's rewritten while the tool waits for an append is refused" with scenarios {
  with_log("a\nb\n", () => {
    expect run_command("log idx").exit_code == 0
    touch_log()
    process = start_command("log idx --lines 1")
    wait(100ms)
    write_over_log("c\nd\ne\n")
    expect process.wait_for_exit(1m) == 1
    expect process.stdout() == ""
  })
}

test "a log that's only added to is never refused, whenever the append comes" with scenarios {
  (command, output) = each(("log idx", "2 lines\n"), ("log idx --lines 1", "a\n"))
  is_slow = each(false, true)
  with_log("a\nb", () => {
    expect run_command("log idx").exit_code == 0
    (process, _) =
      start_with_interference(command, () => if is_slow { touch_log() } else { add_to_log("c") })
    if is_slow { add_to_log("c") }
    expect outcome_of(process) == printed(output)
  })
}

test "an update keeps up with a log as it grows and is rotated" with scenarios {
  with_log("one\ntwo\nthr", () => {
    expect run_command("log idx --update") == printed("3 lines\n")
    add_to_log("ee\r\nfour\n")
    expect run_command("log idx --update --last 2") == printed("three\r\nfour\n")
    expect run_command("log idx --last 9") == printed("one\ntwo\nthree\r\nfour\n")
    rotate_log("new\n")
    expect run_command("log idx -u") == restarted("1 line\n", "it doesn't match the log")
    expect run_command("log idx -u --last 9") == printed("new\n")
  })
}

test "an update that starts again says so, even if its range is then refused" with scenarios {
  with_log("a1\na2\na3\n", () => {
    expect run_command("log idx --update --finished --lines 1:") == printed("a1\na2\na3\n")
    write_file("log", "b1\n")
    expect run_command("log idx --update --finished --lines 4:") == CommandResult {
      exit_code: 1,
      stderr: restarted("", "it doesn't match the log").stderr
        + "lineindex: idx: it has 1 finished line, so no line 4\n",
    }
  })
}

test "an update joins a CR to an LF that comes later, and remembers --lone-cr" with scenarios {
  with_log("a\rb\r", () => {
    expect run_command("log idx --update --lone-cr") == printed("2 lines\n")
    add_to_log("\nc\rd")
    expect run_command("log idx --update --lines 2:3") == printed("b\r\nc\r")
  })
}

test "an update of an empty log has no last lines" with scenarios {
  with_log("", () => {
    expect run_command("log idx --update --last 5") == printed("")
    expect saved_offsets() == []
  })
}

test "an index isn't written if its log is unchanged, and so may be read-only" with scenarios {
  with_log("a\nb", () => {
    index_log(is_old: each(false, true))
    if each(false, true) { set_mode("idx", 0o444) }

    before = index_stat()
    wait(1s)
    expect run_command("log idx -u") == printed("2 lines\n")
    expect run_command("log idx -u --last 1") == printed("b")
    expect index_stat() == before
  })
}

test "an index in the old layout is updated with no message" with scenarios {
  with_log("a\rb", () => {
    index_log(is_old: true, "--lone-cr")
    add_to_log("\rc")
    expect run_command("log idx -u") == printed("3 lines\n")
    expect saved_offsets() == [0, 2, 4]
  })
}

test "an update starts again if the log doesn't match, and keeps --lone-cr" with scenarios {
  with_log("a\rb\n", () => {
    index_log(is_old: each(false, true), "--lone-cr")
    text = each("c\rd", "c\rd\n", "c\rdef\n")
    if each(false, true) { rotate_log(text) } else { write_file("log", text) }
    expect run_command("log idx -u --last 1") == restarted(text[2..], "it doesn't match the log")
    expect saved_offsets() == [0, 2]
  })
}

test "an update starts again if the index was cut short, and keeps what's left of its choice"
    with scenarios {
  with_log("a\rb\n", () => {
    index_log(is_old: each(false, true), "--lone-cr")
    whole = saved_index()
    for size in 8..whole.size {
      write_file("idx", whole[..size])
      count = if size > 8 { "2 lines\n" } else { "1 line\n" }
      expect run_command("log idx -u") == restarted(count, "it's damaged")
    }
  })
}

test "an update starts again for a --lone-cr that's new" with scenarios {
  with_log("a\rb\n", () => {
    index_log(is_old: each(false, true))
    expect run_command("log idx -u --lone-cr")
      == restarted("2 lines\n", "it was built without --lone-cr")
    expect run_command("log idx -u --lone-cr") == printed("2 lines\n")
  })
}

test "an update stays saved if its range is refused" with scenarios {
  with_log("a\n", () => {
    index_log(is_old: false)
    add_to_log("b\n")
    expect run_command("log idx -u --lines 3") == refused("idx: it has 2 lines, so no line 3")
    expect saved_offsets() == [0, 2]
  })
}

test "a wrong offset is blamed on the index, even just after an update" with scenarios {
  with_log("a\nbb\nc\n", () => {
    index_log(is_old: false)
    var bytes = saved_index()
    bytes[136] += 1  // The second line now starts in its own middle.
    write_file("idx", bytes)
    expect run_command("log idx --lines 2 {each("", "--update")}")
      == refused("idx: it doesn't match the log, so index the log again")
  })
}

test "after any appends and updates, the index is the one that indexing would save" (
  appends: List<(List<Piece>, u8)>,
  lone_cr: Bool,
) with scenarios {
  flag = lone_cr_flag(lone_cr)
  with_log("", () => {
    index_log(is_old: false, flag)
    var text = ""
    for (pieces, chunk) in appends {
      added = pieces.map(piece => piece.text).join("")
      if not added.is_empty() { add_to_log(added) }
      text.add(added)
      lines = split_lines(text, lone_cr)
      count = 1 + Int(chunk) % 3
      expect run_command("log idx -u --last {count} --chunk-size {1 + Int(chunk)}")
        == printed(lines.last_items(count).join(""))
    }

    expect run_command("log fresh {flag}").exit_code == 0
    expect read_file_bytes("idx") == read_file_bytes("fresh")
  })
}

test "an update of a log that has grown adds to the same file, and doesn't read the old lines"
    with scenarios {
  with_log("a\n" + "x".repeat(5000) + "\n", () => {
    index_log(is_old: false)
    before = index_stat()

    // This edit is too far back to be noticed, so the offsets show whether it was scanned.
    write_over_log("\n\n")
    add_to_log("b\n")
    expect run_command("log idx -u") == printed("3 lines\n")
    expect saved_offsets() == [0, 2, 5003]
    expect index_stat().is_same_file(before)

    expect run_command("log idx") == printed("4 lines\n")
  })
}

test "an update cuts off what an unfinished one left after the offsets" with scenarios {
  with_log("a\n", () => {
    index_log(is_old: false)
    bytes = saved_index()
    write_file("idx", concat([bytes, "x".repeat(each(1, 8, 100))]))
    expect run_command("log idx --last 9") == printed("a\n")
    add_to_log("b\n")
    expect run_command("log idx -u") == printed("2 lines\n")
    expect saved_offsets() == [0, 2]
  })
}

test "whatever fails, an index answers as before an update or as after it" with scenarios {
  with_log("a\rb\r", () => {
    set_up(each(Situation.all))
    check_all_or_nothing("log idx -u", reads: ["log idx --last 9"])
  })
}

test "whatever fails while several cores fill new disk blocks, an update is all or nothing"
    with scenarios {
  with_log("a\n", () => {
    index_log(is_old: false)
    add_to_log("\n".repeat(600))
    check_all_or_nothing("log idx -u --chunk-size 8", reads: [
      "log idx --last 1",
      "log idx --lines 550:",
    ])
  })
}

test "whatever fails, an update of an index with one torn summary is all or nothing"
    with scenarios {
  with_log("a\n", () => {
    index_log(is_old: false)
    main_host().run_function(() => io.open_to_write("idx").write_at(each(16, 72), "torn"))
    add_to_log("b\n")
    check_all_or_nothing("log idx -u", reads: ["log idx --last 9"])
  })
}

test "after a fault, the index can be kept up to date, and that survives a power cut"
    with scenarios {
  with_log("a\r", () => {
    index_log(is_old: false, "--lone-cr")
    add_to_log("\nb\n".repeat(300))
    main_host().run_function(() => io.sync("log"))
    _ = simulate(() => run_command("log idx -u"))

    add_to_log("c\n".repeat(each(1, 600)))
    main_host().run_function(() => io.sync("log"))
    outcome = run_command("log idx -u --last 1")
    expect outcome == printed("c\n")

    main_host().power_loss()
    expect run_command("log fresh --lone-cr").exit_code == 0
    expect read_file_bytes("idx") == read_file_bytes("fresh")
  })
}

test "an update and any other run at once act as if one ran after the other" with scenarios {
  (update, other) = (
    "log idx -u --lone-cr --last 2",
    each("log idx -u --lone-cr", "log idx --lone-cr", "log idx --last 9"),
  )
  with_log("a\rb\r", () => {
    set_up(each(Situation.all))
    if each(false, true) {
      check_concurrent(update, other)
    } else {
      check_concurrent(other, update)
    }
  })
}

test "an update that asks for --lone-cr isn't undone by one that starts again" with scenarios {
  with_log("a\n", () => {
    index_log(is_old: false)
    rotate_log("b\rc\n")
    check_concurrent("log idx -u", "log idx -u --lone-cr")
  })
}

test "an append at any point of an update brings no error or warning, and isn't lost"
    with scenarios {
  with_log("a\n", () => {
    index_log(is_old: false)
    add_to_log("b")
    outcome = run_with_interference("log idx -u --last 1", () => add_to_log("c\nd\n"))
    expect outcome == printed("b") or outcome == printed("d\n")
    expect run_command("log idx -u") == printed("3 lines\n")
    expect saved_offsets() == [0, 2, 5]
  })
}

test "a log that's written over at any point of an update never gets the old log's offsets"
    with scenarios {
  with_log("a\nb\n", () => {
    index_log(is_old: false)
    add_to_log("c\n")
    outcome = run_with_interference("log idx -u", () => write_over_log("one\ntwo and more\n"))

    expect outcome == printed("3 lines\n")
      or outcome == restarted("2 lines\n", "it doesn't match the log")
      or outcome == refused("log: it has changed since it was read")
    expect run_command("log idx -u").stdout == "2 lines\n"
    expect saved_offsets() == [0, 4]
  })
}

test "an update prints the newest line even if an older index takes the name meanwhile"
    with scenarios {
  with_log("a\n", () => {
    index_log(is_old: false)
    expect run_command("log older").exit_code == 0
    add_to_log("b\n")
    outcome = run_with_interference("log idx -u --last 1", () => rename("older", "idx"))

    expect outcome == printed("b\n")
  })
}

test "--finished leaves a line out until it has its ending" with scenarios {
  with_log("one\ntwo\r\nthr", () => {
    index_log(is_old: each(false, true))
    expect run_command("log idx --finished --last 1") == printed("two\r\n")
    expect run_command("log idx --finished --last 9") == printed("one\ntwo\r\n")
    expect run_command("log idx --finished --lines 2:3") == printed("two\r\n")
    expect run_command("log idx --finished --lines 3")
      == refused("idx: it has 2 finished lines, so no line 3")
    add_to_log("ee\nfour\n")
    expect run_command("log idx --update --finished --lines 3:") == printed("three\nfour\n")
  })
}

test "--finished counts the finished lines, and saves the same index" with scenarios {
  (text, count) = each(("a\n\nb\n", "3 lines\n"), ("a\nb", "1 line\n"), ("a", "0 lines\n"))
  with_log(text, () => {
    expect run_command("log idx --finished {each("", "--update")}") == printed(count)
    expect run_command("log plain").exit_code == 0
    expect read_file_bytes("idx") == read_file_bytes("plain")
  })
}

test "with no finished lines, there are no last lines, and any range is refused" with scenarios {
  with_log(each("", "half", "half\r"), () => {
    index_log(is_old: each(false, true), each("", "--lone-cr"))
    expect run_command("log idx --finished --last 5") == printed("")
    expect run_command("log idx --finished --lines 1:")
      == refused("idx: it has 0 finished lines, so no line 1")
  })
}

test "--finished goes by the index's choice about lone CRs" with scenarios {
  with_log("a\rb\rc", () => {
    expect run_command("log idx --finished") == printed("0 lines\n")
    expect run_command("log idx --lone-cr") == printed("3 lines\n")
    expect run_command("log idx --finished --lines 1:") == printed("a\rb\r")
    expect run_command("log idx --update --finished") == printed("2 lines\n")
  })
}

test "a lone CR finishes a line once the byte after it is indexed" with scenarios {
  with_log("a\rb\r", () => {
    expect run_command("log idx --lone-cr") == printed("2 lines\n")
    expect run_command("log idx --finished --lines 1:") == printed("a\r")
    (added, second_line) = each(("c", "b\r"), ("\r", "b\r"), ("\n", "b\r\n"))
    add_to_log(added)
    expect run_command("log idx --finished --lines 1:")
      == CommandResult { stdout: "a\r", stderr: growth_warning }
    expect run_command("log idx --update --finished") == printed("2 lines\n")
    expect run_command("log idx --finished --lines 1:") == printed("a\r{second_line}")
  })
}

test "an ending that isn't indexed doesn't count, and the last finished line brings the warning"
    with scenarios {
  with_log("a\nb\nc", () => {
    index_log(is_old: each(false, true))
    add_to_log("\n")
    expect run_command("log idx --finished --lines 1") == printed("a\n")
    for asked in ["--lines 2", "--lines 2:3", "--lines 2:", "--last 1"] {
      expect run_command("log idx --finished {asked}")
        == CommandResult { stdout: "b\n", stderr: growth_warning }
    }

    expect run_command("log idx --finished --lines 3") == CommandResult {
      exit_code: 1,
      stderr: "{growth_warning}lineindex: idx: it has 2 finished lines, so no line 3\n",
    }
  })
}

test "--last warns of growth even if no line is finished" with scenarios {
  with_log("a", () => {
    index_log(is_old: false)
    add_to_log("\n")
    expect run_command("log idx --finished --last 1") == CommandResult { stderr: growth_warning }
  })
}

// What --finished --lines FIRST: gives if these are the finished lines.
fn finished_from(lines: [Text], first: Int) -> CommandResult {
  if first <= lines.size { return printed(lines[first - 1..].join("")) }
  refused("idx: it has {lines.size.with_noun("finished line")}, so no line {first}")
}

test "a script that follows a log gets each finished line once, wherever the writes are cut" (
  appends: List<(List<Piece>, u8)>,
  lone_cr: Bool,
) with scenarios {
  flag = lone_cr_flag(lone_cr)
  with_log("", () => {
    var text = "", received = "", next = 1
    for (pieces, chunk) in appends {
      added = pieces.map(piece => piece.text).join("")
      if not added.is_empty() { add_to_log(added) }
      text.add(added)
      lines = finished_lines(text, lone_cr)
      outcome =
        run_command("log idx -u --finished --lines {next}: --chunk-size {1 + Int(chunk)} {flag}")
      expect outcome == finished_from(lines, next)
      received.add(outcome.stdout)
      next += split_lines(outcome.stdout, lone_cr).size
      expect received == lines.join("")
    }
  })
}

test "--finished matches the model at every cut of a log with each pair of endings" with scenarios {
  whole = "a\r\rb\r\n\rc\n\n\r\n\r\r\nd"
  (text, lone_cr) = (whole[..each(0..=whole.size)], each(false, true))
  lines = finished_lines(text, lone_cr)
  with_log(text, () => {
    flag = lone_cr_flag(lone_cr)
    expect run_command("log idx --finished {flag}") == printed("{lines.size.with_noun("line")}\n")
    expect run_command("log idx --finished --last 2") == printed(lines.last_items(2).join(""))
    for first in 1..=lines.size + 1 {
      expect run_command("log idx --finished --lines {first}:") == finished_from(lines, first)
    }
  })
}

test "an ending that comes at any point of a run never brings out half a line" with scenarios {
  (command, before, after) = each(
    ("log idx -u --finished --lines 1:", "a\n", "a\nb\r\n"),
    ("log idx -u --finished", "1 line\n", "2 lines\n"),
    ("log idx --finished --lone-cr", "1 line\n", "2 lines\n"),
  )
  with_log("a\n", () => {
    index_log(is_old: false, "--lone-cr")
    add_to_log("b\r")
    outcome = run_with_interference(command, () => add_to_log("\nc"))
    expect outcome == printed(before) or outcome == printed(after)
    expect run_command(command) == printed(after)
  })
}

test "a log that's written over at any point of a run doesn't decide which lines were finished"
    with scenarios {
  with_log("a\nb\n", () => {
    // Where the old log's last LF was, the new one is in the middle of its first line.
    outcome = run_with_interference("log idx --finished", () => write_over_log("longer\n\n\n"))

    // A run that had only taken the size indexes the new log's first four bytes. Mixing the old
    // log's lines with the new one's last byte would give "1 line".
    expect outcome == printed("2 lines\n")
      or outcome == printed("3 lines\n")
      or (outcome == printed("0 lines\n") and saved_offsets() == [0])
      or outcome == refused("log: it has changed since it was read")
  })
}

const log_has_changed = "lineindex: log: it has changed since it was read\n"

// Expects `answer`, or else to be told that the log has changed, after one restart at most.
fn expect_answer_or_change(outcome: CommandResult, answer: Str) {
  rest = outcome.stderr.trim_prefix(restarted("", "it doesn't match the log").stderr)
  if outcome.exit_code == 0 {
    expect (outcome.stdout, rest) == (answer, "")
  } else {
    expect (outcome.exit_code, rest) == (1, log_has_changed)
  }
}

test "an update on a slow disk ends within seconds, though the log's time keeps moving"
    with scenarios {
  with_log("a\n".repeat(100), () => {
    scenarios.set_disk_fault(:slow(20ms))
    process = start_command("log idx --update")
    for _ in 0..100 {
      wait(50ms)
      touch_log()
    }

    expect process.stderr().count("from the start") <= 1
    exit_code = process.exit_code() else panic("it's still going after five seconds")
    expect_answer_or_change(
      CommandResult { exit_code, stdout: process.stdout(), stderr: process.stderr() },
      "100 lines\n",
    )
  })
}

test "whenever the log's time moves, an update answers or says so, and starts again once at most"
    with scenarios {
  (situation, last_line) = each(
    (Situation.missing, "b\r"),
    (Situation.grown, "d\n"),
    (Situation.grown_with_old_layout, "d\n"),
    (Situation.rotated, "y\n"),
  )
  with_log("a\rb\r", () => {
    set_up(situation)
    outcome = run_with_interference("log idx -u --lone-cr --last 1", touch_log)
    expect_answer_or_change(outcome, last_line)
  })
}

test "whenever an index of no use takes the name, an update answers, and starts again once at most"
    with scenarios {
  with_log("a\n", () => {
    index_log(is_old: false)
    is_stale = each(false, true)
    if is_stale { expect run_command("log other --lone-cr").exit_code == 0 }
    rotate_log("b\rc\n")
    if not is_stale { expect run_command("log other").exit_code == 0 }
    outcome = run_with_interference("log idx -u --lone-cr --last 1", () => rename("other", "idx"))

    expect (outcome.exit_code, outcome.stdout) == (0, "c\n")
    expect outcome.stderr.lines().size == 1
  })
}

fn zeros(count: Size) -> Text { "\0".repeat(count) }

// Writes into the log without moving its time, as a write through a memory map may.
fn fill_log(at: Size, text: Str) {
  main_host().run_function(() => {
    modified = io.open("log").stat().modified
    io.open_to_write("log").write_at(at, text)
    file_details.set_times("log", modified, modified)
  })
}

test "an update finds the lines that were written over a log's zeros" with scenarios {
  with_log("one\ntwo\n" + zeros(4192), () => {
    expect run_command("log idx --update --finished") == printed("2 lines\n")
    fill_log(8, "three\nfour\n")
    expect run_command("log idx --update --finished --last 1") == printed("four\n")
    expect run_command("log idx --update") == printed("5 lines\n")
    expect run_command("log idx --lines 3") == printed("three\n")
  })
}

// How a writer puts its next bytes in the room that it has made.
type Filling = keeping_time | moving_time | after_adding_room

test "however a log of zeros is filled, an update answers as indexing it afresh would" (
  fills: List<(List<Piece>, Filling)>,
  spare: u8,
  lone_cr: Bool,
  is_old: Bool,
) with scenarios {
  flag = lone_cr_flag(lone_cr)

  // With the first size, the lines run on into the last 4,096 bytes. With the second, they seldom
  // do.
  size = each(4000, 8000) + Int(spare)
  with_log(zeros(size), () => {
    index_log(is_old, flag)
    first_index = read_file_bytes("idx")
    var filled = 0, needs_saving = size >= 4096
    for (pieces, filling) in fills {
      added = pieces.map(piece => piece.text).join("")
      if filling is :after_adding_room { add_to_log(zeros(100)) }
      fill_log(filled, added)
      if filling is :moving_time { touch_log() }
      filled += added.size
      if filled > 0 or filling is not :keeping_time { needs_saving = true }

      outcome = run_command("log idx -u --finished --last 2")
      expect outcome == printed(outcome.stdout)
        or outcome == restarted(outcome.stdout, "it doesn't match the log")
      expect run_command("log fresh {flag}").exit_code == 0
      expect run_command("log fresh --finished --last 2") == printed(outcome.stdout)
      expect read_file_bytes("idx")
        == if needs_saving { read_file_bytes("fresh") } else { first_index }
    }
  })
}

test "a log that's filled at any point of a run is caught up with by the next update"
    with scenarios {
  with_log("a\n" + zeros(5000), () => {
    index_log(is_old: false)
    outcome = run_with_interference(each("log idx", "log idx -u"), () => fill_log(2, "b\nc\n"))
    expect outcome == printed("2 lines\n") or outcome == printed("4 lines\n")
    expect run_command("log idx -u --finished --last 1") == printed("c\n")
  })
}

test "an update of a filled log isn't misled by a scan from before, whenever that takes the name"
    with scenarios {
  with_log("a\n" + zeros(5000), () => {
    index_log(is_old: false)
    expect run_command("log older").exit_code == 0
    fill_log(2, "b\n")
    outcome = run_with_interference("log idx -u --finished --last 1", () => rename("older", "idx"))

    expect outcome == printed("b\n")
  })
}

test "an update scans a log again, with no message, only if a whole 4,096 bytes were zeros"
    with scenarios {
  (text, ends_in_zeros) = each(
    ("a\rb\n" + zeros(4096), true),
    (zeros(4096), true),
    ("a\rb\n" + zeros(4095), false),
    (zeros(4096) + "x", false),
    ("", false),
  )
  with_log(text, () => {
    index_log(is_old: false, "--lone-cr")
    before = index_stat()
    added = each("", "c\rd")
    if not added.is_empty() { add_to_log(added) }
    count = split_lines(text + added, lone_cr: true).size
    expect run_command("log idx -u") == printed("{count.with_noun("line")}\n")
    expect index_stat().is_same_file(before) == not ends_in_zeros
  })
}

test "a log that ends in zeros keeps its choice about lone CRs, and its reasons for a message"
    with scenarios {
  with_log("a\rb\n" + zeros(4196), () => {
    expect run_command("log idx --lone-cr") == printed("3 lines\n")
    expect run_command("log idx --update --finished --lines 2:") == printed("b\n")
    touch_log()
    expect run_command("log idx -u") == restarted("3 lines\n", "it doesn't match the log")
    rotate_log(zeros(5000))
    expect run_command("log idx -u") == restarted("1 line\n", "it doesn't match the log")
  })
}

test "updates of a log that ends in zeros act as if one ran after the other" with scenarios {
  with_log("a\n" + zeros(5000), () => {
    index_log(is_old: false)
    fill_log(2, "b\rc\n")
    check_concurrent("log idx -u --finished", each("log idx -u", "log idx -u --lone-cr"))
  })
}
