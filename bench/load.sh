#!/bin/bash
# Times builds of the tool on a 10 GB log, in turns: bench/load.sh FOLDER PROGRAM...
# The logs are made in FOLDER, which needs 22 GB, and are kept there for the next run.
set -eu
folder=$1
shift
TIMEFORMAT='%R s, with %U + %S s of CPU'

# Prints 92 million lines that end in $1. A fifth are short or blank, and one in 500 is several KB.
make_log() {
  awk -v ending="$1" 'BEGIN {
    while (length(text) < 8000) text = text "GET /orders/" int(rand() * 1e6) " took 12 ms "
    for (n = 0; n < 1000000; n++) {
      kind = int(rand() * 500)
      if (kind == 0) size = 2000 + rand() * 6000
      else if (kind <= 25) size = 0
      else if (kind <= 100) size = 15 + rand() * 45
      else size = 50 + rand() * 131
      printf "%s%s", substr(text, 1, int(size)), ending
    }
  }' > "$folder/piece"
  for _ in $(seq 92); do cat "$folder/piece"; done
  rm "$folder/piece"
}

index_lf() { "$1" "$folder/lf.log" "$folder/idx"; }
index_crlf() { "$1" "$folder/crlf.log" "$folder/idx" --lone-cr; }
print_range() { "$1" "$folder/lf.log" "$folder/idx" --lines "$2"; }
print_ten_million() { print_range "$1" 40000001:50000000; }
pipe_ten_million() { print_ten_million "$1" | cat; }

print_pages() {
  for ((first = 1; first < 90000000; first += 90000)); do
    print_range "$1" "$first:$((first + 99))"
  done
}

[ -f "$folder/lf.log" ] || make_log '\n' > "$folder/lf.log"
[ -f "$folder/crlf.log" ] || make_log '\r\n' > "$folder/crlf.log"

for job in index_crlf index_lf print_pages print_ten_million pipe_ten_million; do
  "$job" "$1" > /dev/null  # This brings the log into the page cache.
  for _ in 1 2 3; do
    for program in "$@"; do
      printf '%s, %s: ' "$job" "$program"
      { time "$job" "$program" > /dev/null; } 2>&1
    done
  done
done

# These come last, since they add to the log. It's cut back to its size afterward.
update_unchanged() {
  for _ in $(seq 1000); do "$1" "$folder/lf.log" "$folder/idx" --update --last 100; done
}

update_grown() {
  for _ in $(seq 1000); do
    printf 'a few\nmore\nlines\n' >> "$folder/lf.log"
    "$1" "$folder/lf.log" "$folder/idx" --update --last 100
  done
}

update_finished() {
  for _ in $(seq 1000); do
    printf ' a line\nanother\nand half' >> "$folder/lf.log"
    "$1" "$folder/lf.log" "$folder/idx" --update --finished --last 100
  done
}

size=$(wc -c < "$folder/lf.log")
trap 'truncate -s "$size" "$folder/lf.log"' EXIT
for job in update_unchanged update_grown update_finished; do
  for program in "$@"; do
    index_lf "$program" > /dev/null
    printf '%s, %s: ' "$job" "$program"
    { time "$job" "$program" > /dev/null; } 2>&1
  done
done
