#!/bin/sh
# Runs the built program, $PROGRAM, with output that can't be written.
set -eu

# All of this log is a range that's read on several cores.
seq 3000000 > log
"$PROGRAM" log idx > /dev/null

# A reader that leaves early brings no message.
{ "$PROGRAM" log idx --lines 1: 2> err || echo $? > code; } | head -n 1 > /dev/null
test "$(cat code err)" = 141

# A full disk is a failure like any other.
if [ -w /dev/full ]; then
  for arguments in 'log idx' --help 'log idx --lines 1:3' 'log idx --lines 1:'; do
    code=0
    "$PROGRAM" $arguments > /dev/full 2> err || code=$?
    test "$code: $(cat err)" = '1: lineindex: standard output: the disk is full'
  done
fi
