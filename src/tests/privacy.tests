// A private log gets a private index.

import file_details
import io
import server/scenarios { main_host, run_command, write_file }
import ./helpers {
  Situation, index_log, printed, run_with_interference, set_mode, set_up, with_log,
}

fn mode_of(path: Path) -> Int? {
  main_host().run_function(() => file_details.metadata(path, follow: true)?.mode)
}

test "a private log gets a private index" with scenarios {
  with_log("pin=4821\n", () => {
    set_mode("log", 0o600)
    expect run_command("log idx {each("", "--update")}") == printed("1 line\n")
    expect mode_of("idx") == 0o600
  })
}

test "a new index is private unless everyone can read the log, and an old one keeps its mode" (
  other_bits: u16,
  umask_bits: u8,
  shared_bits: u8,
  situation: Situation,
  is_update: Bool,
) with scenarios {
  readers = each(0o444, 0o440, 0o404, 0o044, 0o400)
  log_mode = readers | (Int(other_bits) & 0o333)
  (umask, old_mode) = (Int(umask_bits) & 0o077, 0o600 | (Int(shared_bits) & 0o177))
  with_log("a\rb\r", () => {
    set_up(situation)
    if situation is not :missing { set_mode("idx", old_mode) }
    set_mode("log", log_mode)
    main_host().edit_disk(disk => {
      disk.default_umask = umask
      disk.ignores_modes = true
    })

    expect run_command(if is_update { "log idx -u" } else { "log idx" }).exit_code == 0
    new_mode = (if readers == 0o444 { 0o666 } else { 0o600 }) & ~umask
    expect mode_of("idx") == if situation is :missing { new_mode } else { old_mode }
  })
}

test "at no point of a run can anyone else open a file that it makes for a private log"
    with scenarios {
  with_log("a\n", () => {
    if each(false, true) {
      index_log(is_old: false)
      set_mode("idx", 0o600)
      write_file("log", "rotated\n")
    }

    set_mode("log", 0o640)
    outcome = run_with_interference(each("log idx", "log idx -u"), () => {
      for entry in main_host().run_function(() => io.list(".")) {
        if entry.name.contains("idx") { expect mode_of("./{entry.name}") == 0o600 }
      }
    })

    expect outcome.stdout == "1 line\n"
  })
}
