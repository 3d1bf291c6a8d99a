// A kill, a power cut or a failing disk leaves an index that answers as before or as after.

import io
import server/scenarios { check_all_or_nothing, main_host, read_file_bytes, run_command }
import ./helpers { Situation, add_to_log, index_log, printed, set_up, with_log }

test "whatever fails, the index is the old one or the new one" with scenarios {
  with_log("a\rb\nc\n", () => {
    if each(false, true) { expect run_command("log idx").exit_code == 0 }
    check_all_or_nothing("log idx --lone-cr --chunk-size 4")
  })
}

test "whatever fails while several cores scan the log, the index is the old one or the new one"
    with scenarios {
  // With chunks of one byte, this is two spans.
  with_log("a\rb\nc\n".repeat(11), () => {
    expect run_command("log idx").exit_code == 0
    check_all_or_nothing("log idx --lone-cr --chunk-size 1")
  })
}

test "whatever fails, an index answers as before an update or as after it" with scenarios {
  with_log("a\rb\r", () => {
    set_up(each(Situation.all))
    check_all_or_nothing("log idx -u", reads: ["log idx --last 9"])
  })
}

test "whatever fails while several cores fill new disk blocks, an update is all or nothing"
    with scenarios {
  with_log("a\n", () => {
    index_log(is_old: false)
    add_to_log("\n".repeat(600))
    check_all_or_nothing("log idx -u --chunk-size 8", reads: [
      "log idx --last 1",
      "log idx --lines 550:",
    ])
  })
}

test "whatever fails, an update of an index with one torn summary is all or nothing"
    with scenarios {
  with_log("a\n", () => {
    index_log(is_old: false)
    main_host().run_function(() => io.open_to_write("idx").write_at(each(16, 72), "torn"))
    add_to_log("b\n")
    check_all_or_nothing("log idx -u", reads: ["log idx --last 9"])
  })
}

test "after a fault, the index can be kept up to date, and that survives a power cut"
    with scenarios {
  with_log("a\r", () => {
    index_log(is_old: false, "--lone-cr")
    add_to_log("\nb\n".repeat(300))
    main_host().run_function(() => io.sync("log"))
    _ = simulate(() => run_command("log idx -u"))

    add_to_log("c\n".repeat(each(1, 600)))
    main_host().run_function(() => io.sync("log"))
    outcome = run_command("log idx -u --last 1")
    expect outcome == printed("c\n")

    main_host().power_loss()
    expect run_command("log fresh --lone-cr").exit_code == 0
    expect read_file_bytes("idx") == read_file_bytes("fresh")
  })
}
