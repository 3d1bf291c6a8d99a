// A damaged index gives the right lines or an error.

import server/scenarios { run_command, write_file }
import ./helpers { index_log, printed, refused, saved_index, with_log }

test "either copy of the summary is enough, but an index with neither is damaged" with scenarios {
  (first, second) = (each(false, true), each(false, true))
  with_log("a\nb\nc\n", () => {
    index_log(is_old: false)
    var bytes = saved_index()
    if first { bytes[56] -= 1 }
    if second { bytes[112] -= 1 }
    write_file("idx", bytes)
    expect run_command("log idx --last 1")
      == if first and second {
        refused("idx: it's damaged, so index the log again")
      } else {
        printed("c\n")
      }
  })
}

test "an index that was cut short is refused" with scenarios {
  // Each of this log's offsets equals the number of offsets before it, and so looks like a count.
  with_log("\n\n\n\n", () => {
    index_log(is_old: each(false, true))
    whole = saved_index()
    for size in 8..whole.size {
      write_file("idx", whole[..size])
      expect run_command("log idx --lines 1")
        == refused("idx: it's damaged, so index the log again")
    }
  })
}

test "a flipped bit in an index gives the right lines or an error, and never an unfinished line"
    with scenarios {
  (text, asked, lines) = each(
    ("a\nb\nc\n\n\ndd\r\ne\nf\n", "--lines 3:6", "c\n\n\ndd\r\n"),
    ("a\nb\r\nhalf", "--finished --last 1", "b\r\n"),
  )
  bit = u8(1) << each(0..8)
  with_log(text, () => {
    index_log(is_old: each(false, true))
    whole = saved_index()
    for at in 0..whole.size {
      var damaged = copy whole
      damaged[at] ^= bit
      write_file("idx", damaged)
      outcome = run_command("log idx {asked}")
      expect outcome == printed(lines) or (outcome.exit_code, outcome.stdout) == (1, "")
    }
  })
}

test "a wrong offset is blamed on the index, even just after an update" with scenarios {
  with_log("a\nbb\nc\n", () => {
    index_log(is_old: false)
    var bytes = saved_index()
    bytes[136] += 1  // The second line now starts in its own middle.
    write_file("idx", bytes)
    expect run_command("log idx --lines 2 {each("", "--update")}")
      == refused("idx: it doesn't match the log, so index the log again")
  })
}
