#!/bin/sh
# Tries the built program, $PROGRAM, on small files. It runs in an empty folder.
set -eu

printf 'one\r\ntwo\rthree\nfour' > log
test "$("$PROGRAM" log)" = '3 lines'
test "$("$PROGRAM" log --lone-cr)" = '4 lines'
