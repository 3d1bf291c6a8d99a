// A log that has only grown still matches its index, and one that was rewritten doesn't.

import server/scenarios { run_command, start_command, wait, write_file }
import ./helpers {
  add_to_log, index_log, outcome_of, printed, refused, restarted, run_with_interference,
  saved_offsets, start_with_interference, touch_log, with_log, write_over_log,
}

test "a log that was rewritten is refused until it's indexed again" with scenarios {
  with_log("a\nb\n", () => {
    expect run_command("log idx").exit_code == 0
    write_file("log", each("c\n", "c\nd\n", "c\nd\ne\n"))
    expect run_command("log idx --lines 1")
      == refused("idx: it doesn't match the log, so index the log again")

    expect run_command("log idx").exit_code == 0
    expect run_command("log idx --lines 1") == printed("c\n")
  })
}

test "a log whose time moves without its growing is refused" with scenarios {
  with_log("a\nb\n", () => {
    expect run_command("log idx").exit_code == 0
    touch_log()
    expect run_command("log idx --lines 1")
      == refused("idx: it doesn't match the log, so index the log again")
  })
}

test "a log that's rewritten while the tool waits for an append is refused" with scenarios {
  with_log("a\nb\n", () => {
    expect run_command("log idx").exit_code == 0
    touch_log()
    process = start_command("log idx --lines 1")
    wait(100ms)
    write_over_log("c\nd\ne\n")
    expect process.wait_for_exit(1m) == 1
    expect process.stdout() == ""
  })
}

test "a log that's in the middle of being added to is still served" with scenarios {
  with_log("a\nb\n", () => {
    expect run_command("log idx").exit_code == 0
    touch_log()
    process = start_command("log idx --lines 1")
    wait(100ms)
    add_to_log("c\n")
    expect process.wait_for_exit(1m) == 0
    expect process.stdout() == "a\n"
  })
}

test "a log that's only added to is never refused, whenever the append comes" with scenarios {
  (command, output) = each(("log idx", "2 lines\n"), ("log idx --lines 1", "a\n"))
  is_slow = each(false, true)
  with_log("a\nb", () => {
    expect run_command("log idx").exit_code == 0
    (process, _) =
      start_with_interference(command, () => if is_slow { touch_log() } else { add_to_log("c") })
    if is_slow { add_to_log("c") }
    expect outcome_of(process) == printed(output)
  })
}

test "an append at any point of an update brings no error or warning, and isn't lost"
    with scenarios {
  with_log("a\n", () => {
    index_log(is_old: false)
    add_to_log("b")
    outcome = run_with_interference("log idx -u --last 1", () => add_to_log("c\nd\n"))
    expect outcome == printed("b") or outcome == printed("d\n")
    expect run_command("log idx -u") == printed("3 lines\n")
    expect saved_offsets() == [0, 2, 5]
  })
}

test "a log that's written over at any point of an update never gets the old log's offsets"
    with scenarios {
  with_log("a\nb\n", () => {
    index_log(is_old: false)
    add_to_log("c\n")
    outcome = run_with_interference("log idx -u", () => write_over_log("one\ntwo and more\n"))

    expect outcome == printed("3 lines\n")
      or outcome == restarted("2 lines\n", "it doesn't match the log")
      or outcome == refused("log: it has changed since it was read")
    expect run_command("log idx -u").stdout == "2 lines\n"
    expect saved_offsets() == [0, 4]
  })
}
