#!/bin/sh
# Updates indexes with the built program, $PROGRAM: large ones, on a disk that fills up, and while
# other runs use them.
set -eu

# Fails unless idx has just the bytes that indexing the log afresh gives.
check_index() {
  "$PROGRAM" log fresh > /dev/null
  cmp fresh idx
}

# Runs the program with its output in the file `out`, and fails if it reads or writes over 200 KB.
# Linux adds a command's counts to its shell's.
run_cheaply() {
  sh -ec '"$PROGRAM" "$@" > out; cat /proc/$$/io > counts 2> /dev/null || :' sh "$@"
  awk '/^[rw]char/ && $2 > 200000 { print; exit 1 }' counts
}

# Millions of lines are added to one, and scanned on all cores.
printf 1 > log
test "$("$PROGRAM" log idx --update)" = '1 line'
seq 3000000 | tail -c +2 >> log
test "$("$PROGRAM" log idx --update)" = '3,000,000 lines'
check_index

# A few more take a few reads and writes, though the log and the index have over 20 MB each.
seq 3000001 3000003 >> log
run_cheaply log idx --update --last 2
seq 3000002 3000003 | cmp - out

# An unfinished line isn't read to leave it out. This one has 4 GiB, and is mostly a hole.
printf 'first\nsecond\n' > long
truncate -s 4294967296 long
printf some >> long  # With zeros at its end, an update would scan all of it.
test "$("$PROGRAM" long long.idx --finished)" = '2 lines'
printf more >> long
run_cheaply long long.idx --update --finished --last 1
test "$(cat out)" = second
echo >> long
test "$("$PROGRAM" long long.idx --update --finished)" = '3 lines'

# A write that fails partway leaves the index answering as it did.
seq 3000004 5000000 >> log
(ulimit -f 60000; "$PROGRAM" log idx --update 2> err || echo $? > code)
test "$(cat code)" = 1
test "$("$PROGRAM" log idx --last 1 2> err)" = 3000003

# So does a kill. With chunks of one byte, the scan takes seconds.
cp -p fresh idx
"$PROGRAM" log idx --update --chunk-size 1 > out &
updater=$!
while [ "$(wc -c < idx)" = "$(wc -c < fresh)" ]; do kill -0 "$updater"; done
kill -STOP "$updater"
test "$("$PROGRAM" log idx --last 1 2> err)" = 3000000  # Printing doesn't wait for the update.
kill -KILL "$updater"
wait "$updater" 2> err || :
test "$("$PROGRAM" log idx --last 1 2> err)" = 3000000
test "$("$PROGRAM" log idx --update)" = '5,000,000 lines'
check_index

# This log is mostly a hole. Its CR is the last byte below 4 GiB, and the LF comes later.
printf 'first\n' > sparse
truncate -s 4294967295 sparse
printf '\r' >> sparse
test "$("$PROGRAM" sparse sparse.idx --update --lone-cr)" = '2 lines'
printf '\nthird\rlast' >> sparse
test "$("$PROGRAM" sparse sparse.idx --update --lines 3:)" = "$(printf 'third\rlast')"

# This one is given its size first, and filled with no change to its time, as by one long write.
truncate -s 1G dump
touch -t 202001010000 dump
for count in 1000 5000000; do
  seq "$count" | dd of=dump bs=1M conv=notrunc 2> /dev/null
  touch -t 202001010000 dump
  test "$("$PROGRAM" dump dump.idx --update --finished --last 1 2>&1)" = "$count"
done

# Runs of each kind share one index, and those that update it add to the log first. Each line is its
# own number, and one writer at a time adds one.
seq 1000 > log
"$PROGRAM" log idx > out

add_line() { flock lock sh -c 'n=$(($(tail -n 1 log) + 1)); echo $n >> log; echo $n'; }

update_and_print() {
  added=$(add_line)
  test "$("$PROGRAM" log idx --update --lines "$added")" = "$added"
}

print_range() { test "$("$PROGRAM" log idx --lines 998:999)" = "$(seq 998 999)"; }
index_afresh() { "$PROGRAM" log idx > /dev/null; }

jobs=
for job in update_and_print update_and_print update_and_print print_range index_afresh; do
  (for _ in $(seq 100); do "$job"; done) 2>> complaints &
  jobs="$jobs $!"
done
failed=false
for job in $jobs; do wait "$job" || failed=true; done
cat complaints
test "$failed" = false
test ! -s complaints
test "$("$PROGRAM" log idx --update)" = '1,300 lines'
check_index
