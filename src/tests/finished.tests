// --finished leaves a line out until its whole ending has been indexed.

import server/scenarios { CommandResult, read_file_bytes, run_command }
import ./helpers {
  add_to_log, growth_warning, index_log, lone_cr_flag, printed, refused, run_with_interference,
  saved_offsets, with_log, write_over_log,
}
import ./model { Piece, finished_lines, split_lines }

// What --finished --lines FIRST: gives if these are the finished lines.
fn finished_from(lines: [Text], first: Int) -> CommandResult {
  if first <= lines.size { return printed(lines[first - 1..].join("")) }
  refused("idx: it has {lines.size.with_noun("finished line")}, so no line {first}")
}

test "--finished leaves a line out until it has its ending" with scenarios {
  with_log("one\ntwo\r\nthr", () => {
    index_log(is_old: each(false, true))
    expect run_command("log idx --finished --last 1") == printed("two\r\n")
    expect run_command("log idx --finished --last 9") == printed("one\ntwo\r\n")
    expect run_command("log idx --finished --lines 2:3") == printed("two\r\n")
    expect run_command("log idx --finished --lines 3")
      == refused("idx: it has 2 finished lines, so no line 3")
    add_to_log("ee\nfour\n")
    expect run_command("log idx --update --finished --lines 3:") == printed("three\nfour\n")
  })
}

test "--finished counts the finished lines, and saves the same index" with scenarios {
  (text, count) = each(("a\n\nb\n", "3 lines\n"), ("a\nb", "1 line\n"), ("a", "0 lines\n"))
  with_log(text, () => {
    expect run_command("log idx --finished {each("", "--update")}") == printed(count)
    expect run_command("log plain").exit_code == 0
    expect read_file_bytes("idx") == read_file_bytes("plain")
  })
}

test "with no finished lines, there are no last lines, and any range is refused" with scenarios {
  with_log(each("", "half", "half\r"), () => {
    index_log(is_old: each(false, true), each("", "--lone-cr"))
    expect run_command("log idx --finished --last 5") == printed("")
    expect run_command("log idx --finished --lines 1:")
      == refused("idx: it has 0 finished lines, so no line 1")
  })
}

test "--finished goes by the index's choice about lone CRs" with scenarios {
  with_log("a\rb\rc", () => {
    expect run_command("log idx --finished") == printed("0 lines\n")
    expect run_command("log idx --lone-cr") == printed("3 lines\n")
    expect run_command("log idx --finished --lines 1:") == printed("a\rb\r")
    expect run_command("log idx --update --finished") == printed("2 lines\n")
  })
}

test "a lone CR finishes a line once the byte after it is indexed" with scenarios {
  with_log("a\rb\r", () => {
    expect run_command("log idx --lone-cr") == printed("2 lines\n")
    expect run_command("log idx --finished --lines 1:") == printed("a\r")
    (added, second_line) = each(("c", "b\r"), ("\r", "b\r"), ("\n", "b\r\n"))
    add_to_log(added)
    expect run_command("log idx --finished --lines 1:")
      == CommandResult { stdout: "a\r", stderr: growth_warning }
    expect run_command("log idx --update --finished") == printed("2 lines\n")
    expect run_command("log idx --finished --lines 1:") == printed("a\r{second_line}")
  })
}

test "an ending that isn't indexed doesn't count, and the last finished line brings the warning"
    with scenarios {
  with_log("a\nb\nc", () => {
    index_log(is_old: each(false, true))
    add_to_log("\n")
    expect run_command("log idx --finished --lines 1") == printed("a\n")
    for asked in ["--lines 2", "--lines 2:3", "--lines 2:", "--last 1"] {
      expect run_command("log idx --finished {asked}")
        == CommandResult { stdout: "b\n", stderr: growth_warning }
    }

    expect run_command("log idx --finished --lines 3") == CommandResult {
      exit_code: 1,
      stderr: "{growth_warning}lineindex: idx: it has 2 finished lines, so no line 3\n",
    }
  })
}

test "--last warns of growth even if no line is finished" with scenarios {
  with_log("a", () => {
    index_log(is_old: false)
    add_to_log("\n")
    expect run_command("log idx --finished --last 1") == CommandResult { stderr: growth_warning }
  })
}

test "a script that follows a log gets each finished line once, wherever the writes are cut" (
  appends: List<(List<Piece>, u8)>,
  lone_cr: Bool,
) with scenarios {
  flag = lone_cr_flag(lone_cr)
  with_log("", () => {
    var text = "", received = "", next = 1
    for (pieces, chunk) in appends {
      added = pieces.map(piece => piece.text).join("")
      if not added.is_empty() { add_to_log(added) }
      text.add(added)
      lines = finished_lines(text, lone_cr)
      outcome =
        run_command("log idx -u --finished --lines {next}: --chunk-size {1 + Int(chunk)} {flag}")
      expect outcome == finished_from(lines, next)
      received.add(outcome.stdout)
      next += split_lines(outcome.stdout, lone_cr).size
      expect received == lines.join("")
    }
  })
}

test "--finished matches the model at every cut of a log with each pair of endings" with scenarios {
  whole = "a\r\rb\r\n\rc\n\n\r\n\r\r\nd"
  (text, lone_cr) = (whole[..each(0..=whole.size)], each(false, true))
  lines = finished_lines(text, lone_cr)
  with_log(text, () => {
    flag = lone_cr_flag(lone_cr)
    expect run_command("log idx --finished {flag}") == printed("{lines.size.with_noun("line")}\n")
    expect run_command("log idx --finished --last 2") == printed(lines.last_items(2).join(""))
    for first in 1..=lines.size + 1 {
      expect run_command("log idx --finished --lines {first}:") == finished_from(lines, first)
    }
  })
}

test "an ending that comes at any point of a run never brings out half a line" with scenarios {
  (command, before, after) = each(
    ("log idx -u --finished --lines 1:", "a\n", "a\nb\r\n"),
    ("log idx -u --finished", "1 line\n", "2 lines\n"),
    ("log idx --finished --lone-cr", "1 line\n", "2 lines\n"),
  )
  with_log("a\n", () => {
    index_log(is_old: false, "--lone-cr")
    add_to_log("b\r")
    outcome = run_with_interference(command, () => add_to_log("\nc"))
    expect outcome == printed(before) or outcome == printed(after)
    expect run_command(command) == printed(after)
  })
}

test "a log that's written over at any point of a run doesn't decide which lines were finished"
    with scenarios {
  with_log("a\nb\n", () => {
    // Where the old log's last LF was, the new one is in the middle of its first line.
    outcome = run_with_interference("log idx --finished", () => write_over_log("longer\n\n\n"))

    // A run that had only taken the size indexes the new log's first four bytes. Mixing the old
    // log's lines with the new one's last byte would give "1 line".
    expect outcome == printed("2 lines\n")
      or outcome == printed("3 lines\n")
      or (outcome == printed("0 lines\n") and saved_offsets() == [0])
      or outcome == refused("log: it has changed since it was read")
  })
}
