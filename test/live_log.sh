#!/bin/sh
# Changes a log while the built program, $PROGRAM, is in the middle of indexing it.
set -eu

# Runs a command after the scan has begun, and leaves the indexer's exit code in $code. The scan
# takes seconds with chunks of one byte, and the unfinished index shows that it's under way.
while_indexing() {
  seq 2000000 > log
  rm -rf saved
  mkdir saved
  "$PROGRAM" log saved/idx --chunk-size 1 > out 2> err &
  indexer=$!
  while [ -z "$(ls -A saved)" ]; do kill -0 "$indexer"; done
  kill -STOP "$indexer"
  sh -c "$1"
  kill -CONT "$indexer"
  code=0
  wait "$indexer" || code=$?
}

while_indexing 'echo more >> log'
test "$code" = 0
test "$(cat out)" = '2,000,000 lines'
test "$("$PROGRAM" log saved/idx --lines 99999)" = 99999

for rewrite in ': > log' 'seq 2 2400000 > log'; do
  while_indexing "$rewrite"
  test "$code" = 1
  grep -q changed err
  test -z "$(ls -A saved)"
done
