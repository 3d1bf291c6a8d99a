#!/bin/sh
# Follows a log with the built program, $PROGRAM, while it's written in pieces that cut its lines.
set -eu

# Adds the log's finished lines to the file $1, as fast as they come, until the writer is done. Any
# other arguments are passed on.
follow() {
  received=$1 next=1 is_last=false
  shift
  until "$is_last"; do
    if [ -e written ]; then is_last=true; fi
    if "$PROGRAM" log idx --update --finished --lines "$next:" "$@" \
        > "$received.new" 2> "$received.err"; then
      test ! -s "$received.err"
      test -z "$(tail -c 1 "$received.new")"  # It ends with an LF.
      cat "$received.new" >> "$received"
      next=$((next + $(wc -l < "$received.new")))
    else
      test ! -s "$received.new"
      grep -q 'finished line' "$received.err"
    fi
  done
}

awk 'BEGIN { for (n = 1; n <= 3000; n++) printf "{\"n\": %d}\r\n", n }' > expected

# Most writes end in mid-line, and some between a CR and its LF.
#
# Two followers share the index, so that their updates race. README.md warns against that, because
# another run could hide a rotation or renumber the lines. Neither can happen here: the log only
# grows while they run, and both make the same choice about lone CRs.
for flag in '' --lone-cr; do
  rm -f idx written first second
  : > log
  follow first $flag &
  first=$!
  follow second $flag &
  second=$!
  size=$(wc -c < expected)
  for piece in $(seq 0 $((size / 97))); do
    dd if=expected bs=97 skip="$piece" count=1 2> /dev/null
  done >> log
  printf '{"n": "half"}\r' >> log
  touch written
  wait "$first"
  wait "$second"
  cmp expected first
  cmp expected second
done
