# Reviews
What has been fixed since a review is left out.

## 2027-01-07, of cd2c39e
No bug was found in the scan or in `--finished` itself. Everything below was seen with the built
tool, on Linux with ext4.

### Bugs
**If a run is killed while another is indexing, its unfinished index is never removed.**

    seq 3000000 > log
    lineindex log idx --update --chunk-size 2 & sleep 0.2
    lineindex log idx --update --chunk-size 1 & sleep 0.5; kill $!; wait
    lineindex log idx; lineindex log idx; ls -A

Only `log` and `idx` should be left. NOTES.md lets runs overlap, and says that a killed run's hidden
file "is removed the next time that the whole log is indexed". But `.idx.<hex>-2.saving~` is still
there. The small chunks only slow the runs down: with the default size and a log of 1.9 GB, it left
351 MB. Killing three runs left two files. A run that's killed by itself is cleaned up after.

### Gaps, for the owner to decide
README.md or NOTES.md names each of these, but each could hurt a user.
- **A longer log that has the same 4,096 bytes where the old one ended passes for it,** even with
  `--update`. Index `started pid 12345` and 2,000 `retry` lines, and then write `started`, `config`,
  `ok` and 3,000 of them: line 1 prints as three lines. README.md names only writing over the log,
  but deleting it and making a new one did the same, since the new file got the old inode.
- **An edit that keeps the length, with an append, gives wrong lines.** README.md's example does
  what it says. So did making the edit and the append with two runs of `sed -i`, which replaces the
  file. Another log with the same size, time and last 4,096 bytes is also accepted.
- **Some damage to an index gives wrong lines with exit code 0.** With ten offsets copied over ten
  others, line 15 of `seq 100` printed as `55`. With the bit for lone CRs flipped, line 2 of
  `a\rb\nc\n` printed as `c` under `--lone-cr`. With an old index's size lowered by 256, a last line
  of repeated bytes was cut short, with a false warning that the log had grown.
- **With `--lone-cr --finished`, a log that ends in a CR for good never gives its last line.**
  `a\rb\r` prints only `a\r`, with no message, so a follower never gets the last record.

### What else was tried, with no fault found
- 53,000 random runs against a separate model, comparing output, exit codes, warnings and saved
  offsets. They mixed all the options, chunks from one byte up, and appends that split a CR LF.
- Four followers beside a live writer, two indexers, a printer and 11,000 kills aimed at updates,
  with and without `--lone-cr`. Each follower got every byte once. Also 40 first updates at once.
- 200 million lines, 300 MB of CRs, a 5 GB log in 3 GB chunks, and the largest numbers in options.
- Rotating the log, or changing a link to it, during an update; signals; and a lock that's held.
- INDEX as a folder, a device, a bad link, or the log or a text under another spelling; long and
  non-UTF-8 names; and times before 1970 or far in the future.
- Closed, full and non-blocking output, printing into the log itself, and indexing an index.

Power cuts and file permissions weren't tried.

### What's called proved
In a scratch copy, `stet prove` still passed with four slips made at once: `--finished` turned
around, the log's size halved, growth taken for no change, and the update's lock made a shared one.
So README.md now says that those jobs are only tested.

## 2027-01-07, second review, of 99b171f
This one looked where the review above didn't, in the same code. Everything below was seen with the
built tool, on Linux with ext4.

### Gaps, for the owner to decide
Each of these follows from something that README.md or NOTES.md says, but could hurt a user.
- **A log that was copied with its time is accepted, and then refused at its first append,** even
  after an `--update`. Index `seq 1000000`, copy both files with `cp -p`, and append to the copy
  while `--update --finished --lines 1:` prints it to a slow reader. All the lines come out, and
  then it exits with 1 and `it has changed since it was read`. The next update scans the whole log.
- **An index whose first sector is lost is never rebuilt.** README.md supposes that a cut-off write
  harms no other bytes, and every update in place writes to that sector. With its 512 bytes zeroed,
  both indexing and `--update` say `it exists and isn't a line index`, until someone deletes it.
- **Being able to read INDEX is enough to hold up its updates,** with `flock -s`.
- **The message for a wait of ten seconds is confusing.** It speaks of unlocking and of WASI, and
  says to remove a file that ends in `.saving~`, as the draft of a run that's still indexing does.

### What else was tried, with no fault found
- Power cuts, by replaying the traced writes of two small updates in a row, with each unsynced write
  lost, torn or garbled. All 2,132 indexes answered as before or as after, and then updated rightly.
  No real power cut was tried.
- About 1,500 runs with a system call made to fail, or a kill at one, while indexing, updating or
  starting again. None hung, printed a wrong byte, or harmed the log or the index. Two trifles: a
  few failures leave the hidden file until the next indexing, and a refusal of the very first memory
  exits with 101, where README.md says 102.
- Indexes saved by builds of four earlier commits, in both layouts, with `--finished` checked
  against a model. Without the flag, 4,200 runs gave the same output, exit code and index as the
  build from before the ticket.
- Unreadable and read-only logs, indexes and folders, a sticky folder, and odd umasks. Indexing
  again keeps INDEX's mode and owner.
- A sync that took five minutes, a read and a write that took two, and a pager left for eleven.
- Output to a socket, a terminal and a shared file, and 300 readers that left partway.
- One to three cores, few file descriptors, tmpfs, and a 4 GB log that wasn't in the page cache.
- Files named through /dev/stdin, /dev/fd, chains of links or `..`, a deleted log that's still open,
  a deleted working folder, names such as `*` and `$1`, and odd spellings of the options.
