// Printing gives exactly the lines that were asked for, by --lines or --last.

import server/scenarios { CommandResult, run_command }
import ./helpers { add_to_log, growth_warning, lone_cr_flag, printed, refused, with_log }
import ./model { Piece, split_lines }

test "a range is printed with its endings as they are" with scenarios {
  with_log("one\r\ntwo\rthree\n\nlast", () => {
    expect run_command("log idx") == printed("4 lines\n")
    expect run_command("log idx --lines 1") == printed("one\r\n")
    expect run_command("log idx --lines 2:3") == printed("two\rthree\n\n")
    expect run_command("log idx --lines 3:") == printed("\nlast")
    expect run_command("log idx --lines 4:9223372036854775807") == printed("last")
    expect run_command("log idx --lines 5") == refused("idx: it has 4 lines, so no line 5")
    expect run_command("log idx --lines 3:2").exit_code == 2
  })
}

test "the last lines are printed, or all of them if there are fewer" with scenarios {
  with_log("one\r\ntwo\n\nlast", () => {
    expect run_command("log idx") == printed("4 lines\n")
    expect run_command("log idx --last 1") == printed("last")
    expect run_command("log idx --last 3") == printed("two\n\nlast")
    for count in ["4", "5", "9223372036854775807", "99999999999999999999"] {
      expect run_command("log idx --last {count}") == printed("one\r\ntwo\n\nlast")
    }

    expect run_command("log idx --last 1 --lone-cr")
      == refused("idx: it was built without --lone-cr, so index the log again")
  })
}

test "the last lines are those of the index, with a warning if the log has grown" with scenarios {
  (text, last_line) = each(("", ""), ("a\nb", "b"))
  with_log(text, () => {
    expect run_command("log idx").exit_code == 0
    expect run_command("log idx --last 1") == printed(last_line)
    add_to_log("c\n")
    expect run_command("log idx --last 1")
      == CommandResult { stdout: last_line, stderr: growth_warning }
  })
}

test "the index remembers whether a lone CR ends a line" with scenarios {
  with_log("a\rb\n", () => {
    expect run_command("log idx").exit_code == 0
    expect run_command("log idx --lines 1 --lone-cr")
      == refused("idx: it was built without --lone-cr, so index the log again")

    expect run_command("log idx --lone-cr").exit_code == 0
    expect run_command("log idx --lines 2") == printed("b\n")
    expect run_command("log idx --lines 2 --lone-cr") == printed("b\n")
  })
}

test "ranges match a simple model" (
  pieces: List<Piece>,
  lone_cr: Bool,
  chunk: u8,
  skipped: u8,
  more: u8,
) with scenarios {
  text = pieces.map(piece => piece.text).join("")
  lines = split_lines(text, lone_cr)
  first = 1 + Int(skipped) % (lines.size + 1)
  last = first + more % 8
  with_log(text, () => {
    flag = lone_cr_flag(lone_cr)
    count = lines.size.with_noun("line")
    expect run_command("log idx --chunk-size {1 + Int(chunk)} {flag}") == printed("{count}\n")
    expect run_command("log idx --lines {first}:{last}")
      == if first > lines.size {
        refused("idx: it has {count}, so no line {first}")
      } else {
        printed(lines[first - 1..min(last, lines.size)].join(""))
      }
  })
}

test "printing needs an index" with scenarios {
  with_log("a\n", () => {
    expect run_command("log idx --lines 1") == refused("idx: no such file or folder")
    expect run_command("log log --lines 1") == refused("log: it isn't a line index")
  })
}
