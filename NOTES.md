# Notes

## Open questions
None.

## Rules that must always hold
1. The offsets are the ones that I'd get by examining the file one byte at a time, whatever the
   chunk size, and with or without `--finished`.
2. The offsets are strictly increasing, and each is zero or directly after a line ending.
3. CR LF is one ending, even across two chunks. A CR on its own ends a line only if I ask for that.
4. No line is left out: a last line without an ending is indexed, and an empty file has no lines.
5. When I ask for a range, I get exactly those lines' bytes, or an error. The only exceptions are
   the changes and the damage that README.md says go unnoticed.
6. No run harms my log or another file, or leaves half an index. If it's killed, or the power or the
   disk fails, INDEX answers as it did before the run or as it would after, and the next run works.
7. An update gives the offsets and the answer that indexing the log afresh would. That holds after
   any series of appends, wherever they were cut, and once a file of zeros has been filled from its
   start, however far and by whatever means.
8. An update scans the whole log once at most, so it never starts again endlessly.
9. Updates, indexing and printing may run at once on one INDEX. That never gives wrong lines or
   makes a good index look damaged. A run whose standard output or standard error is stuck holds
   up no other run, whatever it has to say.
10. On a log that only grows, if I run `--update --finished --lines NEXT:` again and again, and move
    NEXT on by the lines that I get, I get every byte of every finished line exactly once, and
    nothing else, wherever the writes to the log were cut. That takes an index that nobody else
    uses, since their runs can hide a rotation or renumber the lines. If a run starts again,
    README.md's loop prints none of its lines, shows its message, and exits with 1.
11. If the log's mode doesn't let everyone read it, a new INDEX gets mode 600, less the umask, and
    its hidden draft is never more open than that. An existing INDEX keeps its mode.

## Other rules
**The command line**
- The log has to be a regular file. Pipes, folders and the files in /proc are refused.
- The N of `--last` is written in digits alone, and may be as large as I like.
- In sizes, K, M and G are powers of 1,024. Memory use grows with the chunk size, which has no
  effect on printing.

**Answers**
- A range that runs past the last line stops there. One that starts past it is an error.
- Printing with `--lone-cr` and no `--update` is an error if the index was built without it.
- What's added to a log during or after indexing is left out, even the rest of an unfinished last
  line. `--last`, or a range that reaches the index's last line, then gets a warning on standard
  error. With `--finished`, it's the last finished line that counts, and leaving an unfinished one
  out brings no message.
- An update that prints lines gives no warning about growth.
- The answer comes last, so the index stays saved if the range is refused or the count can't be
  printed. With `--finished`, the count also fails if the log's last indexed bytes have changed by
  then.

**Whether a log matches its index**
- It does if its last 4,096 indexed bytes are the same, and it either has the same size and
  modification time, or is larger and has the same inode.
- If only a log's time has moved, an append may be under way. The tool waits about half a second
  for the log to grow, and refuses it if it doesn't. An update waits twice that, and starts again.
- If the log stops matching while it's being scanned, that's an error, and INDEX answers as it did
  before. If it stops while a range is being printed, the error may only come after wrong bytes.

**Updates**
- If the log is unchanged, INDEX isn't written, except to finish an update that was cut off between
  the two copies of the summary. But a log that ended in 4,096 zeros always takes the right to
  replace INDEX. The zeros are known by their checksum, and a shorter log never counts.
- Building a missing INDEX brings no message, and nor does converting one of the old layout.
- An update also starts again, and says so, if INDEX was built without a `--lone-cr` that's now
  given. A damaged index keeps its choice about lone CRs if the ninth byte, which holds that, is
  still there.
- The message about starting again is one line, and comes before the scan. So if several updates
  find the fault at once, each may say so though only one scans.
- A rotation that comes during an update's scan of the whole log is left for the next update.
- An update waits for as long as another is writing to INDEX, and says so on standard error after
  ten seconds. Indexing doesn't wait, so if it overlaps another scan of the whole log, the last to
  finish wins, along with its choice about lone CRs.
- If memory runs out while an update is writing and its standard error is stuck, it waits about a
  second, and then exits with 102 and no message.

**Saving INDEX**
- An existing INDEX is replaced only if it starts as a line index does and isn't the log. That means
  `LINEIDX1` or `LINEIDX2` and then a byte of 0 or 1, or nothing more. Even an empty file is left
  alone, since it may be a log. A file that arrives between the last look at INDEX and the rename
  can still be lost.
- An update in place shows under all of INDEX's hard links. Indexing, or starting again, replaces
  just the name that was given.
- A run that's killed while it indexes the whole log may leave its hidden draft beside INDEX. The
  next run to index the whole log removes it, unless the killed run overlapped another that was
  indexing. Then it can stay for good.
- Everyone can read a log only if its owner, its group and others all may, so mode 604 is private.
  Only the mode counts, and not the log's ACL or the folders above it.
