#!/bin/sh
# Tries the built program, $PROGRAM, on what needs a real disk: logs that change, pipes and links.
# It runs in an empty folder.
set -eu
. "$(dirname "$0")/expect.sh"

run() { "$PROGRAM" "$@"; }

printf 'one\r\ntwo\rthree\nfour' > log
expect 0 '3 lines\n' '' log idx
expect 0 '4 lines\n' '' --chunk-size 4 --lone-cr log idx
expect 0 'two\rthree\n' '' --lines 2:3 log idx

# A log that has grown is shown as it was, with a warning if the range reaches its old end.
printf 'teen\nfifteen\n' >> log
expect 0 'two\r' '' log idx --lines 2
expect 0 'three\n' '' log idx --lines 3
expect 0 'four' 'has grown' log idx --lines 4
expect 0 'three\nfour' 'has grown' log idx --lines 3:
expect 1 '' 'has grown' log idx --lines 5
expect 0 '5 lines\n' '' log idx --lone-cr
expect 0 'fourteen\nfifteen\n' '' log idx --lines 4:

# These changes are far from the end of the log, where the checksum can't see them.
seq 10000 > log
touch -t 202001010000 log
expect 0 '10,000 lines\n' '' log idx
cp -p log copy
expect 0 '9000\n' '' copy idx --lines 9000
printf '1 2' | dd of=log conv=notrunc 2> /dev/null
expect 1 '' "doesn't match" log idx --lines 9000
echo 10001 | cat log - > edited
mv edited log
expect 1 '' "doesn't match" log idx --lines 9000

# This one keeps the size and the time, and is at the first byte that the checksum covers.
seq 10000 > log
touch -t 202001010000 log
expect 0 '10,000 lines\n' '' log idx
printf x | dd of=log bs=1 seek=$(($(wc -c < log) - 4096)) conv=notrunc 2> /dev/null
touch -t 202001010000 log
expect 1 '' "doesn't match" log idx --lines 1

# These are the bytes that a version with the old layout saved for this log, with --lone-cr.
printf 'one\ntwo\rthree\r\nfour' > old.log
TZ=UTC touch -t 202001010000 old.log
base64 -d > old.idx << END
TElORUlEWDEBAAAAAAAAABMAAAAAAAAAAOELXgAAAAAAAAAAAAAAAAJAmAAAAAAA
E07orwAAAAAAAAAAAAAAAAQAAAAAAAAACAAAAAAAAAAPAAAAAAAAAAQAAAAAAAAA
TElORV9FTkQ=
END
expect 0 'two\rthree\r\n' '' old.log old.idx --lines 2:3
expect 0 'four' '' old.log old.idx --last 1
expect 0 '4 lines\n' '' old.log old.idx --update

mkfifo pipe
mkdir folder
ln -s log link
expect 1 '' 'regular file' pipe idx
expect 1 '' 'regular file' folder idx
expect 1 '' 'regular file' pipe idx --lines 1
expect 1 '' 'left alone' log pipe
expect 1 '' "isn't a line index" log pipe --lines 1
expect 1 '' 'the log itself' log link
expect 1 '' 'regular file' pipe idx --update
expect 1 '' 'left alone' log pipe --update
expect 1 '' 'left alone' log folder --update
expect 1 '' 'the log itself' log link --update
if [ -r /proc/version ]; then expect 1 '' 'regular file' /proc/version idx; fi

# An update goes through a link to an index, as indexing does, even before the index exists.
ln -s folder/idx idx_link
expect 0 '10,000 lines\n' '' log idx_link --update
echo more >> log
expect 0 'more\n' '' log idx_link --update --last 1
expect 0 'more\n' '' log folder/idx --last 1

# A log that's rotated by copying and truncating keeps its inode.
echo new > log
expect 0 'new\n' 'from the start' log idx_link --update --last 5
