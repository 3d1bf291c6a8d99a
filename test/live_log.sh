#!/bin/sh
# Changes a log while the built program, $PROGRAM, is in the middle of indexing or printing it.
set -eu

# Runs a command after the scan has begun, and leaves the indexer's exit code in $code. The scan
# takes seconds with chunks of one byte, and the unfinished index shows that it's under way. A
# second argument is an option for the indexer.
while_indexing() {
  seq 2000000 > log
  rm -rf saved
  mkdir saved
  "$PROGRAM" log saved/idx --chunk-size 1 ${2-} > out 2> err &
  indexer=$!
  while [ -z "$(ls -A saved)" ]; do kill -0 "$indexer"; done
  kill -STOP "$indexer"
  sh -c "$1"
  kill -CONT "$indexer"
  code=0
  wait "$indexer" || code=$?
}

while_indexing 'echo more >> log'
test "$code" = 0
test "$(cat out)" = '2,000,000 lines'
test "$("$PROGRAM" log saved/idx --lines 99999)" = 99999

# An update goes on to add what came during its scan.
while_indexing 'echo more >> log' --update
test "$code: $(cat out err)" = '0: 2,000,001 lines'

for rewrite in ': > log' 'seq 2 2400000 > log'; do
  while_indexing "$rewrite"
  test "$code" = 1
  grep -q changed err
  test -z "$(ls -A saved)"
done

# A file that takes the index's name meanwhile is left alone, whether it's the log or another.
for arrival in 'mv log saved/idx' 'cp log saved/idx'; do
  while_indexing "$arrival"
  seq 2000000 | cmp - saved/idx
  test "$code" = 1
  test "$(ls -A saved)" = idx
done

# Runs a command while a range is partly printed to a reader that has paused, as a pager does, and
# leaves the exit code in $code.
while_printing() {
  seq 2000000 > log
  "$PROGRAM" log idx > out
  rm -f pipe
  mkfifo pipe
  "$PROGRAM" log idx --lines "$1" > pipe 2> err &
  printer=$!
  { dd bs=1 count=1 2> /dev/null; sh -c "$2"; cat; } < pipe > out
  code=0
  wait "$printer" || code=$?
}

# The first range is printed by one core, and the second by several.
for last in 900000 1900000; do
  while_printing "1:$last" 'echo more >> log'
  test "$code" = 0
  seq "$last" | cmp - out

  for rewrite in ': > log' 'seq 2 2400000 > log'; do
    while_printing "1:$last" "$rewrite"
    test "$code" = 1
    grep -q changed err
  done
done
