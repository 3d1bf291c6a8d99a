// What indexing saves.

import server/scenarios { run_command }
import ./helpers { index_log, printed, saved_index, saved_offsets, with_log }

test "it saves the offsets, with a lone CR as an ending only on request" with scenarios {
  with_log("a\rb\r\nc", () => {
    expect run_command("log idx") == printed("2 lines\n")
    expect saved_offsets() == [0, 5]
    expect run_command("log idx --lone-cr") == printed("3 lines\n")
    expect saved_offsets() == [0, 2, 5]
  })
}

test "the header has the choice of endings, the size and the CRC-32C" with scenarios {
  with_log("123456789", () => {
    expect run_command("log idx --lone-cr").exit_code == 0
    bytes = saved_index()
    expect bytes.le64(8) == 1 and bytes.le64(16) == 9
    expect bytes.le64(48) == 0xe306_9283  // This is the standard's own check value.
  })
}

test "an empty log has no lines" with scenarios {
  with_log("", () => {
    expect run_command("log idx") == printed("0 lines\n")
    expect saved_offsets() == []
  })
}

test "an index in the old layout is printed from, and replaced" with scenarios {
  with_log("a\rb\r\nc", () => {
    index_log(is_old: true, "--lone-cr")
    expect run_command("log idx --lines 2") == printed("b\r\n")
    expect run_command("log idx --last 9") == printed("a\rb\r\nc")
    expect run_command("log idx") == printed("2 lines\n")
    expect saved_offsets() == [0, 5]
  })
}
