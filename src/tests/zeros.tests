// An update keeps up with a log that's given its size first, and filled later.

import file_details
import io
import server/scenarios { check_concurrent, main_host, read_file_bytes, run_command }
import ./helpers {
  add_to_log, index_log, index_stat, lone_cr_flag, printed, rename, restarted, rotate_log,
  run_with_interference, touch_log, with_log,
}
import ./model { Piece, split_lines }

fn zeros(count: Size) -> Text { "\0".repeat(count) }

// Writes into the log without moving its time, as a write through a memory map may.
fn fill_log(at: Size, text: Str) {
  main_host().run_function(() => {
    modified = io.open("log").stat().modified
    io.open_to_write("log").write_at(at, text)
    file_details.set_times("log", modified, modified)
  })
}

// How a writer puts its next bytes in the room that it has made.
type Filling = keeping_time | moving_time | after_adding_room

test "an update finds the lines that were written over a log's zeros" with scenarios {
  with_log("one\ntwo\n" + zeros(4192), () => {
    expect run_command("log idx --update --finished") == printed("2 lines\n")
    fill_log(8, "three\nfour\n")
    expect run_command("log idx --update --finished --last 1") == printed("four\n")
    expect run_command("log idx --update") == printed("5 lines\n")
    expect run_command("log idx --lines 3") == printed("three\n")
  })
}

test "however a log of zeros is filled, an update answers as indexing it afresh would" (
  fills: List<(List<Piece>, Filling)>,
  spare: u8,
  lone_cr: Bool,
  is_old: Bool,
) with scenarios {
  flag = lone_cr_flag(lone_cr)

  // With the first size, the lines run on into the last 4,096 bytes. With the second, they seldom
  // do.
  size = each(4000, 8000) + Int(spare)
  with_log(zeros(size), () => {
    index_log(is_old, flag)
    first_index = read_file_bytes("idx")
    var filled = 0, needs_saving = size >= 4096
    for (pieces, filling) in fills {
      added = pieces.map(piece => piece.text).join("")
      if filling is :after_adding_room { add_to_log(zeros(100)) }
      fill_log(filled, added)
      if filling is :moving_time { touch_log() }
      filled += added.size
      if filled > 0 or filling is not :keeping_time { needs_saving = true }

      outcome = run_command("log idx -u --finished --last 2")
      expect outcome == printed(outcome.stdout)
        or outcome == restarted(outcome.stdout, "it doesn't match the log")
      expect run_command("log fresh {flag}").exit_code == 0
      expect run_command("log fresh --finished --last 2") == printed(outcome.stdout)
      expect read_file_bytes("idx")
        == if needs_saving { read_file_bytes("fresh") } else { first_index }
    }
  })
}

test "a log that's filled at any point of a run is caught up with by the next update"
    with scenarios {
  with_log("a\n" + zeros(5000), () => {
    index_log(is_old: false)
    outcome = run_with_interference(each("log idx", "log idx -u"), () => fill_log(2, "b\nc\n"))
    expect outcome == printed("2 lines\n") or outcome == printed("4 lines\n")
    expect run_command("log idx -u --finished --last 1") == printed("c\n")
  })
}

test "an update of a filled log isn't misled by a scan from before, whenever that takes the name"
    with scenarios {
  with_log("a\n" + zeros(5000), () => {
    index_log(is_old: false)
    expect run_command("log older").exit_code == 0
    fill_log(2, "b\n")
    outcome = run_with_interference("log idx -u --finished --last 1", () => rename("older", "idx"))

    expect outcome == printed("b\n")
  })
}

test "an update scans a log again, with no message, only if a whole 4,096 bytes were zeros"
    with scenarios {
  (text, ends_in_zeros) = each(
    ("a\rb\n" + zeros(4096), true),
    (zeros(4096), true),
    ("a\rb\n" + zeros(4095), false),
    (zeros(4096) + "x", false),
    ("", false),
  )
  with_log(text, () => {
    index_log(is_old: false, "--lone-cr")
    before = index_stat()
    added = each("", "c\rd")
    if not added.is_empty() { add_to_log(added) }
    count = split_lines(text + added, lone_cr: true).size
    expect run_command("log idx -u") == printed("{count.with_noun("line")}\n")
    expect index_stat().is_same_file(before) == not ends_in_zeros
  })
}

test "a log that ends in zeros keeps its choice about lone CRs, and its reasons for a message"
    with scenarios {
  with_log("a\rb\n" + zeros(4196), () => {
    expect run_command("log idx --lone-cr") == printed("3 lines\n")
    expect run_command("log idx --update --finished --lines 2:") == printed("b\n")
    touch_log()
    expect run_command("log idx -u") == restarted("3 lines\n", "it doesn't match the log")
    rotate_log(zeros(5000))
    expect run_command("log idx -u") == restarted("1 line\n", "it doesn't match the log")
  })
}

test "updates of a log that ends in zeros act as if one ran after the other" with scenarios {
  with_log("a\n" + zeros(5000), () => {
    index_log(is_old: false)
    fill_log(2, "b\rc\n")
    check_concurrent("log idx -u --finished", each("log idx -u", "log idx -u --lone-cr"))
  })
}
