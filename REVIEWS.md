# Reviews

## 2027-01-07, of cd2c39e
Two bugs were found, neither in the scan or in `--finished` itself. Everything below was seen with
the built tool, on Linux with ext4.

### Bugs
**1. For a log that's written through a memory map, `--update` misses new lines, and wrong lines are
printed with exit code 0.** Some loggers make the file large first, and then fill it in this way.

    import mmap, os, time
    f = open('m.log', 'w+b'); f.truncate(1 << 20); m = mmap.mmap(f.fileno(), 0)
    m.write(b'one\ntwo\n'); os.system('lineindex m.log m.idx --update --finished')
    time.sleep(1); m.write(b'three\nfour\n'); m.flush(); m.close(); f.close()

These were run 40 seconds after that Python script had ended:

| `lineindex m.log m.idx` with | Right answer | What it did |
|-|-|-|
| `--update --finished --last 1` | `four`, or an error | Printed `two`, with no message, and exited with 0 |
| `--update --lines 3` | `three`, or an error | Printed `three`, `four` and a megabyte of zeros as one line |

Indexing afresh finds four finished lines. Rule 5 of NOTES.md promises the right lines or an error,
except for the edits that README.md lists, and this isn't one: the log didn't grow, and nobody put
its time back. It does pass NOTES.md's test for a log that matches, so the two rules disagree.

**2. If a run is killed while another is indexing, its unfinished index is never removed.**

    seq 3000000 > log
    lineindex log idx --update --chunk-size 2 & sleep 0.2
    lineindex log idx --update --chunk-size 1 & sleep 0.5; kill $!; wait
    lineindex log idx; lineindex log idx; ls -A

Only `log` and `idx` should be left. NOTES.md lets runs overlap, and says that a killed run's hidden
file "is removed the next time that the whole log is indexed". But `.idx.<hex>-2.saving~` is still
there. The small chunks only slow the runs down: with the default size and a log of 1.9 GB, it left
351 MB. Killing three runs left two files. A run that's killed by itself is cleaned up after.

### Gaps, for the owner to decide
README.md or NOTES.md names each of these, but each could hurt a user.
- **README.md's loop loses lines at a rotation, and says nothing.** It read three lines, and then
  the log was replaced by one that grew to five. It printed only the new lines 4 and 5. The loop
  hides the tool's message about starting again, and the exit code is that of "no new lines".
- **A longer log that has the same 4,096 bytes where the old one ended passes for it,** even with
  `--update`. Index `started pid 12345` and 2,000 `retry` lines, and then write `started`, `config`,
  `ok` and 3,000 of them: line 1 prints as three lines. README.md names only writing over the log,
  but deleting it and making a new one did the same, since the new file got the old inode.
- **An edit that keeps the length, with an append, gives wrong lines.** README.md's example does
  what it says. So did making the edit and the append with two runs of `sed -i`, which replaces the
  file. Another log with the same size, time and last 4,096 bytes is also accepted.
- **Some damage to an index gives wrong lines with exit code 0.** With ten offsets copied over ten
  others, line 15 of `seq 100` printed as `55`. With the bit for lone CRs flipped, line 2 of
  `a\rb\nc\n` printed as `c` under `--lone-cr`. With an old index's size lowered by 256, a last line
  of repeated bytes was cut short, with a false warning that the log had grown.
- **With `--lone-cr --finished`, a log that ends in a CR for good never gives its last line.**
  `a\rb\r` prints only `a\r`, with no message, so a follower never gets the last record.

### What else was tried, with no fault found
- 53,000 random runs against a separate model, comparing output, exit codes, warnings and saved
  offsets. They mixed all the options, chunks from one byte up, and appends that split a CR LF.
- Four followers beside a live writer, two indexers, a printer and 11,000 kills aimed at updates,
  with and without `--lone-cr`. Each follower got every byte once. Also 40 first updates at once.
- 200 million lines, 300 MB of CRs, a 5 GB log in 3 GB chunks, and the largest numbers in options.
- Rotating the log, or changing a link to it, during an update; signals; and a lock that's held.
- INDEX as a folder, a device, a bad link, or the log or a text under another spelling; long and
  non-UTF-8 names; and times before 1970 or far in the future.
- Closed, full and non-blocking output, printing into the log itself, and indexing an index.

Power cuts and file permissions weren't tried.

### What's called proved
In a scratch copy, `stet prove` still passed with four slips made at once: `--finished` turned
around, the log's size halved, growth taken for no change, and the update's lock made a shared one.
So README.md now says that those jobs are only tested.
