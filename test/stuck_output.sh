#!/bin/sh
# Runs the built program, $PROGRAM, with nobody reading its output, beside another update.
set -eu

# check CHANGE CODE MESSAGE COMMAND... indexes a log, makes the CHANGE, and runs the COMMAND into a
# full pipe, as a pager that's waiting for a key leaves it. Another update has to finish meanwhile.
# Once the pipe is read, the command has to exit with CODE, and MESSAGE has to be in what it says.
check() {
  change=$1 expected_code=$2 message=$3
  shift 3
  rm -f log idx pipe
  seq 100 > log
  "$PROGRAM" log idx > /dev/null
  sh -c "$change"
  mkfifo pipe
  exec 3<> pipe 4< pipe
  dd if=/dev/zero of=pipe bs=4096 oflag=nonblock 2> /dev/null || :
  "$@" >&3 2>&3 3>&- 4<&- &
  stuck=$!
  exec 3>&-
  sleep 2  # The command has to get stuck first, even on a busy machine.
  other=$(timeout 20 "$PROGRAM" log idx --update --last 1 2> /dev/null) || other='held up'
  tr -d '\0' <&4 > said
  code=0
  wait "$stuck" || code=$?
  if [ "$other: $code" = "$(tail -n 1 log): $expected_code" ] && grep -qF -- "$message" said; then
    return
  fi
  echo "$change; $*: the other update gave '$other'. This exited with $code: $(cat said)"
  exit 1
}

update() { "$PROGRAM" log idx --update "$@"; }
on_full_disk() { (ulimit -f 8; update); }

check 'seq 3 > log' 0 "doesn't match" update
check 'truncate -s 100 idx' 0 damaged update
check : 0 'without --lone-cr' update --lone-cr
check 'seq 3 >> log' 0 '103 lines' update
check 'seq 3 >> log' 0 100 update --lines 1:
check 'seq 3 >> log' 1 'no line 200' update --lines 200
check 'seq 3 >> log' 0 'has grown' "$PROGRAM" log idx --last 1
check 'seq 3 > log' 0 '3 lines' "$PROGRAM" log idx
check 'seq 9000 >> log' 1 'too large' on_full_disk

# A pager that stops partway through a range holds no update up either, even if its own run has
# updated the index. It still gets the right lines afterward.
seq 1000000 > log
"$PROGRAM" log idx > /dev/null
rm pipe
mkfifo pipe
for flag in '' --update; do
  echo more >> log
  "$PROGRAM" log idx $flag --lines 1:900000 > pipe &
  printer=$!
  {
    dd bs=1 count=1 2> /dev/null
    echo newest >> log
    test "$(timeout 60 "$PROGRAM" log idx --update --last 1)" = newest
    cat
  } < pipe > out
  wait "$printer"
  seq 900000 | cmp - out
done
