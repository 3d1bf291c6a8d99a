// Runs may share an index at the same time.

import server/scenarios { check_concurrent, run_command }
import ./helpers {
  Situation, add_to_log, index_log, printed, rename, rotate_log, run_with_interference, set_up,
  with_log,
}

test "two runs at once act as if one ran after the other" with scenarios {
  with_log("a\rb\nc\n", () => check_concurrent("log idx", "log idx --lone-cr"))
}

test "an update and any other run at once act as if one ran after the other" with scenarios {
  (update, other) = (
    "log idx -u --lone-cr --last 2",
    each("log idx -u --lone-cr", "log idx --lone-cr", "log idx --last 9"),
  )
  with_log("a\rb\r", () => {
    set_up(each(Situation.all))
    if each(false, true) {
      check_concurrent(update, other)
    } else {
      check_concurrent(other, update)
    }
  })
}

test "an update that asks for --lone-cr isn't undone by one that starts again" with scenarios {
  with_log("a\n", () => {
    index_log(is_old: false)
    rotate_log("b\rc\n")
    check_concurrent("log idx -u", "log idx -u --lone-cr")
  })
}

test "an update prints the newest line even if an older index takes the name meanwhile"
    with scenarios {
  with_log("a\n", () => {
    index_log(is_old: false)
    expect run_command("log older").exit_code == 0
    add_to_log("b\n")
    outcome = run_with_interference("log idx -u --last 1", () => rename("older", "idx"))

    expect outcome == printed("b\n")
  })
}
