#!/bin/sh
# Runs the built program, $PROGRAM, on millions of lines and on a file of over 4 GiB.
set -eu
export LC_ALL=C

# Prints an index's offsets, one on each line.
offsets() {
  od -An -v -w8 -t u8 -j 128 "$1" | tr -d ' '
}

# The offsets are the ones that grep finds, and the chunk size changes no byte of the index.
awk 'BEGIN { for (n = 1; n <= 3000000; n++) printf "%d%*s%s", n, n * 7 % 31, "", n % 3 ? "\r\n" : "\n" }' > log
test "$("$PROGRAM" log idx)" = '3,000,000 lines'
grep -ab '' log | cut -d: -f1 > expected
offsets idx | cmp - expected
for size in 4099 1M 1G; do
  "$PROGRAM" log other --chunk-size "$size" > /dev/null
  cmp idx other
done

# A write that fails partway, while the cores are scanning, leaves the old index and nothing else.
mkdir limited
cp idx limited/idx
(ulimit -f 8192; "$PROGRAM" log limited/idx --lone-cr 2> err || echo $? > code)
test "$(cat code)" = 1
test "$(ls -A limited)" = idx
cmp idx limited/idx

sed -n '2000000,2100000p' log > expected
"$PROGRAM" log idx --lines 2000000:2100000 | cmp - expected
"$PROGRAM" log idx --lines 1: | cmp - log

# A range this long is read on several cores. In a file, it goes between what others write there.
{ echo before; sed -n '7,2900000p' log; echo after; } > expected
{ echo before; "$PROGRAM" log idx --lines 7:2900000; echo after; } > out
cmp expected out

# Every line ends with a CR or a CR LF.
tr '\n' '\r' < log | sed 's/\r\r/\r\n/g' > with_cr
test "$("$PROGRAM" with_cr other --lone-cr)" = '3,000,000 lines'
offsets idx > expected
offsets other | cmp - expected

# This file is mostly a hole, so it takes no room. Its CR LF lies across the 4 GiB mark.
printf 'first\n' > sparse
truncate -s 4294967295 sparse
printf '\r\nthird\nlast' >> sparse
test "$("$PROGRAM" sparse idx --lone-cr)" = '4 lines'
test "$(offsets idx | tr '\n' ' ')" = '0 6 4294967297 4294967303 '
test "$("$PROGRAM" sparse idx --lines 3)" = third
