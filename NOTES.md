# Notes

## Open questions
None.

## Rules that must always hold
1. The offsets are the ones that I'd get by examining the file one byte at a time, whatever the
   chunk size.
2. The offsets are strictly increasing, and each is zero or directly after a line ending.
3. CR LF is one ending, even across two chunks. A CR on its own ends a line only if I ask for that.
4. No line is left out: a last line without an ending is indexed, and an empty file has no lines.
5. When I ask for a range, I get exactly those lines' bytes, or an error. The only exceptions are
   the edits and the damage that README.md says go unnoticed.
6. Indexing never harms my log, and never leaves half an index.
7. After any series of appends and updates, the offsets are exactly those that indexing the log
   afresh would give, wherever the appends were cut and whatever the chunk size.
8. An update never harms my log or another file. If it's killed, or the power or the disk fails,
   INDEX still answers as it did before the update or as it would after, and the next update works.
9. Updates, indexing and printing may run at once on one INDEX. That never gives wrong lines or
   makes a good index look damaged. A run whose standard output or standard error is stuck holds
   up no other run, whatever it has to say.
10. On a log that only grows, if I run `--update --finished --lines NEXT:` again and again, and move
    NEXT on by the lines that I get, I get every byte of every finished line exactly once, and
    nothing else, wherever the writes to the log were cut. That takes an index that nobody else
    uses, since their runs can hide a rotation or renumber the lines. If a run starts again,
    README.md's loop prints none of its lines, shows its message, and exits with 1.
11. `--finished` changes only the answer of the run that it's given to. The index that's saved and
    the lines' numbers are the same with it as without.
12. If the log's mode doesn't let everyone read it, a new INDEX gets mode 600, less the umask, and
    its hidden draft is never more open than that. An existing INDEX keeps its mode.
13. An update scans the whole log once at most, so it never starts again endlessly.
14. Once a file of zeros has been filled from its start, however far and by whatever means,
    `--update` answers as indexing it afresh would.

## Other rules
- A range that runs past the last line stops there. One that starts past it is an error.
- Without `--update`, printing writes no file, `--lone-cr` is an error if the index was built
  without it, and `--chunk-size` has no effect on printing.
- `--last N` follows the rules of `--lines`, but prints nothing for an index of no lines. N is
  written in digits alone, and may be as large as I like.
- With `--finished`, the count, `--lines` and `--last` go by the finished lines alone, and so does
  the warning about growth. Leaving an unfinished line out brings no message, but a range that
  starts past the last finished line is an error that says how many are "finished".
- A line is finished once the indexed part of the log has its whole ending. So a CR that's the last
  indexed byte finishes nothing, even with `--lone-cr`, since an LF may follow it. That stays so
  until the next byte is indexed, even if the log has it already.
- If the log has only grown, an update reads and writes in proportion to what was added. If it's
  unchanged, INDEX isn't written, except to finish an update that was cut off between the two copies
  of the summary. Neither holds if the last 4,096 indexed bytes were zeros, so updating such a log
  always takes the right to replace INDEX. The zeros are known by their checksum, and a log of under
  4,096 bytes never counts.
- An update builds a missing INDEX with no message, and converts one of the old layout with none.
- An update in place shows under all of INDEX's hard links. Indexing, or starting again, replaces
  just the name that was given.
- An update waits for as long as another is writing to INDEX, and says so on standard error after
  ten seconds. Indexing doesn't wait, so if it overlaps another scan of the whole log, the last to
  finish wins, along with its choice about lone CRs.
- An update starts again, with one line on standard error, if INDEX is damaged, doesn't match the
  log, or was built without a `--lone-cr` that's now given. It keeps the index's choice about lone
  CRs if the ninth byte, which holds that, is still there. The line comes before the scan, so if
  several updates find the fault at once, each may say so though only one scans.
- If memory runs out while an update is writing and its standard error is stuck, it waits about a
  second, and then exits with 102 and no message.
- An update that prints lines gives no count and no warning about growth, and stays saved even if
  the range is refused.
- A log matches its index if its last 4,096 indexed bytes are the same, and it either has the same
  size and modification time, or is larger and has the same inode. Updates use the same test.
- If only a log's time has moved, an append may be under way. The tool waits about half a second
  for the log to grow, and refuses it if it doesn't. An update waits twice that, and starts again.
- If the log's time moves again after that, the update either answers from the index that it has
  just built, or exits with 1 and says that the log has changed. A rotation that comes during its
  scan is left for the next update.
- What's added to a log during or after indexing is left out, even the rest of an unfinished last
  line. A range that reaches the index's last line then gets a warning on standard error.
- If the log stops matching while it's being scanned, for indexing or an update, that's an error,
  and INDEX answers as it did before.
- If it stops matching while a range is being printed, that's an error too, but it may only come
  after the wrong bytes have been printed.
- An existing INDEX is replaced only if it starts as a line index does and isn't the log. That means
  `LINEIDX1` or `LINEIDX2` and then a byte of 0 or 1, or nothing more, so a damaged index can
  usually be replaced. Even an empty file is left alone, since it may be a log.
- INDEX is looked at before the scan and again just before it's replaced, so only a file that
  arrives between that last look and the rename can be lost.
- The count of lines is printed last. If that fails, it's an error, but the index stays saved. With
  `--finished`, it also fails if the log's last indexed bytes have changed by then.
- A run that's killed may leave a hidden file beside INDEX, which is removed the next time that the
  whole log is indexed.
- Everyone can read a log only if its owner, its group and others all may, so mode 604 is private.
  Only the mode counts, and not the log's ACL or the folders above it.
- The log has to be a regular file. Pipes, folders and the files in /proc are refused.
- In sizes, K, M and G are powers of 1,024. Memory use grows with the chunk size.
