// No run harms the log, or any other file that isn't an index.

import file_details
import server/scenarios { main_host, read_file, read_file_bytes, run_command, write_file }
import ./helpers {
  add_to_log, index_log, printed, refused, rename, run_with_interference, with_log,
}

test "a slip in the operands doesn't destroy the log" with scenarios {
  text = each("", "a line that's longer than the magic\n")
  with_log(text, () => {
    expect run_command("log log") == refused("log: the index can't be the log itself")
    expect run_command("log idx").exit_code == 0
    expect run_command("idx log")
      == refused("log: it exists and isn't a line index, so it was left alone")
    expect read_file("log") == text
  })
}

test "a text that starts with an index's magic isn't taken for an index" with scenarios {
  text = each("LINEIDX1\n", "LINEIDX1 written at 09:00\n".repeat(8), "LINEIDX2\n")
  with_log("a\n", () => {
    write_file("notes", text)
    expect run_command("log notes")
      == refused("notes: it exists and isn't a line index, so it was left alone")
    expect read_file("notes") == text
    expect run_command("log notes --lines 1") == refused("notes: it isn't a line index")
  })
}

test "an update leaves alone what indexing would" with scenarios {
  text = each("keep me\n", "", "LINEIDX2 is the magic\n")
  with_log("a\n", () => {
    write_file("notes", text)
    expect run_command("log notes --update")
      == refused("notes: it exists and isn't a line index, so it was left alone")
    expect read_file("notes") == text
    expect run_command("log log --update") == refused("log: the index can't be the log itself")
    expect read_file("log") == "a\n"
  })
}

test "a text that takes the index's name at any point of an update is left alone" with scenarios {
  (name, text) = each(("log", "a\nb\n"), ("notes", "keep me\n"))
  with_log("a\n", () => {
    index_log(is_old: false)
    add_to_log("b\n")
    write_file("notes", "keep me\n")
    outcome = run_with_interference("log idx -u", () => {
      rename(if name == "log" { "log" } else { "notes" }, "idx")
    })

    expect outcome == printed("2 lines\n") or (outcome.exit_code, outcome.stdout) == (1, "")
    expect read_file("idx") == text
  })
}

test "an index isn't saved at a path that only a folder could have" with scenarios {
  path = each("idx/", "idx/.", "link")
  with_log("a\n", () => {
    main_host().run_function(() => file_details.make_symlink("idx/", "link"))
    outcome = run_command("log {path}")
    expect (outcome.exit_code, outcome.stdout) == (1, "")
    expect read_file_bytes("idx") is none
  })
}
