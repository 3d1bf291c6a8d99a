#!/bin/sh
# Tries the built program, $PROGRAM, on small files. It runs in an empty folder.
set -eu

printf 'one\r\ntwo\rthree\nfour' > log
test "$("$PROGRAM" log idx)" = '3 lines'
test "$("$PROGRAM" --chunk-size 4 --lone-cr log idx)" = '4 lines'

printf 'two\rthree\n' > expected
"$PROGRAM" --lines 2:3 log idx > out
cmp expected out
