// An update gives what indexing afresh would, and does no more work than it has to.

import server/scenarios { read_file_bytes, run_command, wait, write_file }
import ./helpers {
  add_to_log, index_log, index_stat, lone_cr_flag, printed, refused, restarted, rotate_log,
  saved_index, saved_offsets, set_mode, with_log, write_over_log,
}
import ./model { Piece, split_lines }

test "an update keeps up with a log as it grows and is rotated" with scenarios {
  with_log("one\ntwo\nthr", () => {
    expect run_command("log idx --update") == printed("3 lines\n")
    add_to_log("ee\r\nfour\n")
    expect run_command("log idx --update --last 2") == printed("three\r\nfour\n")
    expect run_command("log idx --last 9") == printed("one\ntwo\nthree\r\nfour\n")
    rotate_log("new\n")
    expect run_command("log idx -u") == restarted("1 line\n", "it doesn't match the log")
    expect run_command("log idx -u --last 9") == printed("new\n")
  })
}

test "an update joins a CR to an LF that comes later, and remembers --lone-cr" with scenarios {
  with_log("a\rb\r", () => {
    expect run_command("log idx --update --lone-cr") == printed("2 lines\n")
    add_to_log("\nc\rd")
    expect run_command("log idx --update --lines 2:3") == printed("b\r\nc\r")
  })
}

test "an update of an empty log has no last lines" with scenarios {
  with_log("", () => {
    expect run_command("log idx --update --last 5") == printed("")
    expect saved_offsets() == []
  })
}

test "after any appends and updates, the index is the one that indexing would save" (
  appends: List<(List<Piece>, u8)>,
  lone_cr: Bool,
) with scenarios {
  flag = lone_cr_flag(lone_cr)
  with_log("", () => {
    index_log(is_old: false, flag)
    var text = ""
    for (pieces, chunk) in appends {
      added = pieces.map(piece => piece.text).join("")
      if not added.is_empty() { add_to_log(added) }
      text.add(added)
      lines = split_lines(text, lone_cr)
      count = 1 + Int(chunk) % 3
      expect run_command("log idx -u --last {count} --chunk-size {1 + Int(chunk)}")
        == printed(lines.last_items(count).join(""))
    }

    expect run_command("log fresh {flag}").exit_code == 0
    expect read_file_bytes("idx") == read_file_bytes("fresh")
  })
}

test "an index isn't written if its log is unchanged, and so may be read-only" with scenarios {
  with_log("a\nb", () => {
    index_log(is_old: each(false, true))
    if each(false, true) { set_mode("idx", 0o444) }

    before = index_stat()
    wait(1s)
    expect run_command("log idx -u") == printed("2 lines\n")
    expect run_command("log idx -u --last 1") == printed("b")
    expect index_stat() == before
  })
}

test "an update of a log that has grown adds to the same file, and doesn't read the old lines"
    with scenarios {
  with_log("a\n" + "x".repeat(5000) + "\n", () => {
    index_log(is_old: false)
    before = index_stat()

    // This edit is too far back to be noticed, so the offsets show whether it was scanned.
    write_over_log("\n\n")
    add_to_log("b\n")
    expect run_command("log idx -u") == printed("3 lines\n")
    expect saved_offsets() == [0, 2, 5003]
    expect index_stat().is_same_file(before)

    expect run_command("log idx") == printed("4 lines\n")
  })
}

test "an update cuts off what an unfinished one left after the offsets" with scenarios {
  with_log("a\n", () => {
    index_log(is_old: false)
    bytes = saved_index()
    write_file("idx", concat([bytes, "x".repeat(each(1, 8, 100))]))
    expect run_command("log idx --last 9") == printed("a\n")
    add_to_log("b\n")
    expect run_command("log idx -u") == printed("2 lines\n")
    expect saved_offsets() == [0, 2]
  })
}

test "an index in the old layout is updated with no message" with scenarios {
  with_log("a\rb", () => {
    index_log(is_old: true, "--lone-cr")
    add_to_log("\rc")
    expect run_command("log idx -u") == printed("3 lines\n")
    expect saved_offsets() == [0, 2, 4]
  })
}

test "an update stays saved if its range is refused" with scenarios {
  with_log("a\n", () => {
    index_log(is_old: false)
    add_to_log("b\n")
    expect run_command("log idx -u --lines 3") == refused("idx: it has 2 lines, so no line 3")
    expect saved_offsets() == [0, 2]
  })
}
