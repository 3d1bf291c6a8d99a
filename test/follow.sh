#!/bin/sh
# Follows a log with the built program, $PROGRAM, while it's written in pieces that cut its lines.
set -eu

# Adds the log's finished lines to the file $1, as fast as they come, until the writer is done. Any
# other arguments are passed on.
follow() {
  received=$1 next=1 is_last=false
  shift
  until "$is_last"; do
    if [ -e written ]; then is_last=true; fi
    if "$PROGRAM" log idx --update --finished --lines "$next:" "$@" \
        > "$received.new" 2> "$received.err"; then
      test ! -s "$received.err"
      test -z "$(tail -c 1 "$received.new")"  # It ends with an LF.
      cat "$received.new" >> "$received"
      next=$((next + $(wc -l < "$received.new")))
    else
      test ! -s "$received.new"
      grep -q 'finished line' "$received.err"
    fi
  done
}

awk 'BEGIN { for (n = 1; n <= 3000; n++) printf "{\"n\": %d}\r\n", n }' > expected

# Two scripts share the index. Most writes end in mid-line, and some between a CR and its LF.
for flag in '' --lone-cr; do
  rm -f idx written first second
  : > log
  follow first $flag &
  first=$!
  follow second $flag &
  second=$!
  size=$(wc -c < expected)
  for piece in $(seq 0 $((size / 97))); do
    dd if=expected bs=97 skip="$piece" count=1 2> /dev/null
  done >> log
  printf '{"n": "half"}\r' >> log
  touch written
  wait "$first"
  wait "$second"
  cmp expected first
  cmp expected second
done

# An unfinished line isn't read to leave it out. This one has 4 GiB, and is mostly a hole. Linux
# adds a command's counts to its shell's.
printf 'first\nsecond\n' > sparse
truncate -s 4294967296 sparse
printf some >> sparse  # With zeros at its end, an update would scan all of it.
test "$("$PROGRAM" sparse sparse.idx --finished)" = '2 lines'
printf more >> sparse
sh -c '"$PROGRAM" sparse sparse.idx --update --finished --last 1 > out &&
  cat /proc/$$/io > counts 2> /dev/null || :'
test "$(cat out)" = second
awk '/^[rw]char/ && $2 > 200000 { print; exit 1 }' counts
echo >> sparse
test "$("$PROGRAM" sparse sparse.idx --update --finished)" = '3 lines'
