import system { FakeDisk }
import ./chunks
import ./indexing

with Fs, Disk, FileInfo, FileControl = FakeDisk.new()

test "a read that finds both summaries half written doesn't make an index look damaged" {
  Fs.files["log"] = copy "a\nb\n".bytes
  outcome = indexing.build(io.open("log"), "idx", chunks.default_size, lone_cr: false)
  expect outcome.header.line_count == 2

  // This read leaves its buffer as it was, with no right checksum in it.
  Disk.read_at.answer_next(:ok(header_size))
  (header, _) = read_new(io.open("idx"))
  expect header.line_count == 2
}
