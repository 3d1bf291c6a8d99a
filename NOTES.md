# Notes

## Open questions
- **May a log grow after it's indexed?** SPEC.md doesn't say. A log that's in use would never have
  a fresh index, so one that has only been added to is still served, as it was when it was indexed.
  Any other change that's noticed is refused. But only reading the whole log would show that it has
  just been added to, so rule 5 has a gap. These give wrong lines and exit with 0:
  - An edit in place that keeps the length, with an append before or after it. Index `seq 10000`,
    change the first LF to a space and add a line: line 9000 prints as `9000`, and should be `9001`.
  - A longer log written over the old one, as by `>`, if both repeat the same bytes where the old
    one ended, as a retry loop or a dump's padding does. Index `started pid 12345` and 2,000 `retry`
    lines, then write `started`, `config`, `ok` and 3,000 of them: line 1 prints as three lines.

  Refusing every log that has grown would close both, but then a log in use couldn't be read.
- **Should the index have checksums of its own?** It has none, which is rule 5's other gap. Adding
  them would change the layout that README.md gives to viewers. These exit with 0:
  - If the bit for a lone CR flips to 1, `--lines --lone-cr` counts lines as if it weren't given.
  - If the size is damaged and the log ends in repeated bytes, the last line can be cut short, with
    a false warning that the log has grown.
  - If a run of offsets is replaced by those of other lines, it's those lines that are printed.

## Rules that must always hold
1. The offsets are the ones that I'd get by examining the file one byte at a time, whatever the
   chunk size.
2. The offsets are strictly increasing, and each is zero or directly after a line ending.
3. CR LF is one ending, even across two chunks. A CR on its own ends a line only if I ask for that.
4. No line is left out: a last line without an ending is indexed, and an empty file has no lines.
5. When I ask for a range, I get exactly those lines' bytes, or an error.
6. Indexing never harms my log, and never leaves half an index.

## Other rules
- A range that runs past the last line stops there. One that starts past it is an error.
- Printing never builds or updates an index. `--lines` with `--lone-cr` is an error if the index was
  built without it, and `--chunk-size` has no effect on printing.
- A log matches its index if its last 4,096 indexed bytes are the same, and it either has the same
  size and modification time, or is larger and has the same inode. So an edit before those bytes
  also goes unnoticed if it keeps the size and puts the time back.
- If only a log's time has moved, an append may be under way. The tool waits about half a second
  for the log to grow, and refuses it if it doesn't.
- What's added to a log during or after indexing is left out, even the rest of an unfinished last
  line. A range that reaches the index's last line then gets a warning on standard error.
- If the log stops matching while it's being indexed, that's an error, and no index is saved.
- If it stops matching while a range is being printed, that's an error too, but it may only come
  after the wrong bytes have been printed.
- An existing INDEX is replaced only if it starts as a line index does and isn't the log. That means
  `LINEIDX1` and then a byte of 0 or 1, or nothing more, so a damaged index can usually be replaced.
  Even an empty file is left alone, since it may be a log.
- INDEX is looked at before the scan and again just before it's replaced, so only a file that
  arrives between that last look and the rename can be lost.
- The count of lines is printed last. If that fails, it's an error, but the index stays saved.
- A run that's killed may leave a hidden file beside INDEX, which the next run removes.
- The log has to be a regular file. Pipes, folders and the files in /proc are refused.
- In sizes, K, M and G are powers of 1,024. Memory use grows with the chunk size.
