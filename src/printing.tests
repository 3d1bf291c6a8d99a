import system { FakeDisk, FakeStdout }

with Fs, Disk, FileInfo, FileControl = FakeDisk.new(), Stdout, Console = FakeStdout.new()

test "a range is printed whole, however it's cut into pieces" (
  text: List<u8>,
  a: u8,
  b: u8,
  small: u8,
) {
  Fs.files["log"] = copy text
  start = a % (text.size + 1)
  end = start + b % (text.size - start + 1)
  print_in_turns(io.open("log"), start, end, 1 + small % 8, each(1..=max_cores))
  expect Stdout.out == text[start..end]
}

test "whatever the timing or the fault, it prints the range, or fails after a prefix of it" {
  text = "abcdefghijklmnopqrstuvwxyz"
  Fs.files["log"] = copy text.bytes
  log = io.open("log")
  has_printed = simulate(() => {
    print_in_turns(log, 1, 24, 2, max_cores) catch _ { return false }
    true
  })

  expect if has_printed {
    Stdout.out == text[1..24].bytes
  } else {
    text[1..24].starts_with(Stdout.out)
  }
}

test "a log that shrinks while it's printed is a failure" {
  Fs.files["log"] = copy "0123456789".bytes
  expect print_in_turns(io.open("log"), 1, each(11, 30), 3, each(1, max_cores)) fails io.Error {
    reason: :changed,
    ..,
  }

  expect Stdout.out == "123456789".bytes
}

test "a short range is printed whole, however it's cut into pieces" {
  Fs.files["log"] = copy "0123456789".bytes
  print_on_one_core(io.open("log"), 2, 9, each(1..9))
  expect Stdout.out == "2345678".bytes
}

test "a log that shrinks while a short range is printed is a failure too" {
  Fs.files["log"] = copy "0123456789".bytes
  expect print_on_one_core(io.open("log"), 1, each(11, 30), each(3, 100)) fails io.Error {
    reason: :changed,
    ..,
  }

  expect Stdout.out == "123456789".bytes
}
