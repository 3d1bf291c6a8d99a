// The tests in this folder run the real main on a simulated machine, and each file has those of one
// rule. These are the helpers that they share. The log is named "log", and its index "idx".

import crc
import file_details
import io
import sim
import system { FileTime }
import server/scenarios {
  CommandResult, HostProcess, main_host, read_file_bytes, run_command, start_command, wait,
  write_file,
}
import /src/main

// Running the command

// Runs a test's commands on a machine that has one file, named "log".
pub fn with_log(text: Str, scene: fn()) {
  scenarios.run(main.main, autostart: false, files: [("log", text)], scene)
}

// Indexes "log", and leaves "idx" as the versions before --update saved it if `is_old` is true.
pub fn index_log(is_old: Bool, flags: Str = "") {
  expect run_command("log idx {flags}").exit_code == 0
  if not is_old { return }
  bytes = saved_index()
  write_file("idx", concat(["LINEIDX1", bytes[8..56], bytes[128..], bytes[56..64], "LINE_END"]))
}

pub fn lone_cr_flag(lone_cr: Bool) -> Str {
  if lone_cr { "--lone-cr" } else { "" }
}

// What a run gives

pub fn printed(stdout: Str) -> CommandResult { CommandResult { stdout } }

pub fn refused(message: Str) -> CommandResult {
  CommandResult { exit_code: 1, stderr: "lineindex: {message}\n" }
}

// What an update gives when it has to index the whole log again.
pub fn restarted(stdout: Str, reason: Str) -> CommandResult {
  CommandResult { stdout, stderr: "lineindex: idx: {reason}, so indexing the log from the start\n" }
}

pub const growth_warning =
  "lineindex: the log has grown since it was indexed, and what was added is left out\n"

// The saved index

pub fn saved_index() -> List<u8> { read_file_bytes("idx") else panic("no index was saved") }

// Reads "idx" as a viewer would, by the layout in README.md.
pub fn saved_offsets() -> List<Int> {
  bytes = saved_index()
  expect bytes.starts_with("LINEIDX2") and bytes[16..72] == bytes[72..128]
  expect bytes.load_le64(64) == crc.crc32c(0, bytes[16..64])
  expect bytes.size == 128 + 8 * Int(bytes.load_le64(56))
  bytes[128..].load_le64s(field => Int(field))
}

pub fn index_stat() -> io.Stat { main_host().run_function(() => io.open("idx").stat()) }

// Changing the files

pub fn add_to_log(text: Str) {
  main_host().run_function(() => io.open_to_write("log").add(text))
}

// Writes over the start of the log in place, and leaves the rest.
pub fn write_over_log(text: Str) {
  main_host().run_function(() => io.open_to_write("log").write_at(0, text))
}

// Puts a new file at the log's name.
pub fn rotate_log(text: Str) {
  rename("log", "log.1")
  write_file("log", text)
}

// The system gives a file its new time as a write begins, and its new size only afterward. This is
// the first of those steps.
pub fn touch_log() {
  main_host().run_function(() => {
    later = FileTime.from_seconds(io.open("log").stat().modified.seconds + 1)
    file_details.set_times("log", later, later)
  })
}

pub fn rename(from: Path, to: Path) { main_host().run_function(() => io.rename(from, to)) }

pub fn set_mode(path: Path, mode: Int) {
  main_host().run_function(() => file_details.chmod(path, mode))
}

// What an update may find.
pub type Situation = missing | grown | grown_with_old_layout | rotated

pub fn set_up(situation: Situation) {
  if situation is :missing { return }
  index_log(is_old: situation is :grown_with_old_layout, "--lone-cr")
  if situation is :rotated { rotate_log("x\ry\n") } else { add_to_log("\nc\rd\n") }
}

// Changing them in the middle of a run

// This is more file operations than any command makes on a short log.
const max_operations = 120

// Starts `command`, and runs `interference` just before one of its file operations. The test is
// repeated for each of them. Returns false with the process if that operation didn't come.
pub fn start_with_interference(command: Str, interference: concurrent fn()) -> (HostProcess, Bool) {
  operation = each(1..=max_operations)
  (process, interfered) = sim.pause_at_file_operation(
    operation,
    1m,
    () => {
      started = start_command(command)
      wait(100ms)
      started
    },
    _ => interference(),
  )

  if operation == max_operations { expect interfered is none }
  (process, interfered is not none)
}

pub fn outcome_of(process: HostProcess) -> CommandResult {
  exit_code = process.wait_for_exit(1m) else panic("the command didn't end")
  CommandResult { exit_code, stdout: process.stdout(), stderr: process.stderr() }
}

// Runs `command`, and `interference` just before one of its file operations, or else after it.
pub fn run_with_interference(command: Str, interference: concurrent fn()) -> CommandResult {
  (process, has_interfered) = start_with_interference(command, interference)
  outcome = outcome_of(process)
  if not has_interfered { interference() }
  outcome
}
