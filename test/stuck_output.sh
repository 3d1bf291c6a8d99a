#!/bin/sh
# Runs the built program, $PROGRAM, with nobody reading its output, beside another update.
set -eu

# This pipe is full, and stays open, as it does while a pager waits for a key.
mkfifo pipe
exec 3<> pipe
dd if=/dev/zero of=pipe bs=4096 oflag=nonblock 2> /dev/null || :

seq 100 > log
"$PROGRAM" log idx > /dev/null
seq 3 > log
"$PROGRAM" log idx --update >&3 2>&3 &
stuck=$!
trap 'kill -KILL "$stuck"' EXIT
sleep 1
if [ "$(timeout 20 "$PROGRAM" log idx --update --last 1 2> /dev/null)" != 3 ]; then
  echo 'the update was held up'
  exit 1
fi
