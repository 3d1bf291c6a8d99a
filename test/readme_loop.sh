#!/bin/sh
# Runs README.md's loop for following a log, just as it's shown there, with the built program,
# $PROGRAM.
set -eu
. "$(dirname "$0")/expect.sh"

sed -n '/^    next=1$/,/^    done$/s/^    //p' "$(dirname "$0")/../README.md" > loop
test -s loop

# This stands in for the loop's `sleep`. It runs the next line of the file `steps`, and ends the
# loop when there are none left.
mkdir bin
cat > bin/sleep << 'END'
#!/bin/sh
step=$(head -n 1 steps)
sed -i 1d steps
test -n "$step" && sh -ec "$step" > /dev/null 2>&1
END
chmod +x bin/sleep

# run STEP... runs the loop, with one STEP before each round.
run() {
  printf '%s\n' "$@" > steps
  rm -rf tmp
  mkdir tmp
  ln -s "$PROGRAM" tmp/lineindex
  PATH="$PWD/bin:$PATH" sh loop || return
  test ! -s steps || return 99  # It mustn't stop early as if all were well.
}

expect 0 'one\ntwo\nthree\n' '' ': > tmp/app.log' 'printf "one\ntw" >> tmp/app.log' : \
  'printf "o\nthree\nfo" >> tmp/app.log' :
expect 1 '1\n' 'no such file' 'seq 1 > tmp/app.log' 'rm tmp/app.log'

# Other runs that change the choice about lone CRs don't renumber the loop's lines.
for other in 'tmp/lineindex tmp/app.log tmp/app.idx --lone-cr' \
    'tmp/lineindex tmp/app.log tmp/app.idx --update --lone-cr'; do
  expect 0 'one\n10%%\r100%%\nthree\nfour\n' '' \
    'printf "one\n10%%\r100%%\nthree\n" > tmp/app.log' "$other; echo four >> tmp/app.log"
done

# However the log is rotated, however long the new one is, and whoever sees it first, the loop
# prints the old log's lines and no others, and says why it stops. The last of the others is one
# round of a second copy of the loop.
for rotation in 'mv tmp/app.log tmp/app.log.1' 'rm tmp/app.log' ': > tmp/app.log'; do
  for last in 10 11 13 14 15; do
    for other in : 'tmp/lineindex tmp/app.log tmp/app.idx' \
        'tmp/lineindex tmp/app.log tmp/app.idx --update' 'echo : > steps; sh loop; echo : > steps'
    do
      expect 1 '1\n2\n3\n' 'from the start' 'seq 3 > tmp/app.log' \
        "$rotation; seq 11 $last >> tmp/app.log; $other"
    done
  done
done
