#!/bin/sh
# Kills the built program in the middle of searches and inserts, and checks the table each time.
set -eu

lines() {
  awk -v first="$1" -v last="$2" 'BEGIN {
    srand(first)
    for (id = first; id <= last; id++) printf "%d,%.2f,item\n", id, rand() * 1000
  }'
}

# Runs a command until it ends or is killed, and sets `code` to its exit code.
run_briefly() {
  code=0
  timeout -s KILL "$(printf '0.%03d' "$round")" "$PROGRAM" "$@" > /dev/null 2>&1 || code=$?
  [ "$code" = 0 ] || [ "$code" = 137 ]
  "$PROGRAM" check shop > /dev/null
}

"$PROGRAM" create shop --batch-pages 16
lines 1 200000 > inserted
"$PROGRAM" insert shop inserted

for round in $(seq 1 40); do
  low=$((round * 379 % 990))
  run_briefly search shop "$low" $((low + 10))

  lines $((round * 1000000)) $((round * 1000000 + 4999)) > more
  run_briefly insert shop more
  count=$("$PROGRAM" search shop 0 1000 --count --budget 0 2> /dev/null)
  if [ "$code" = 0 ] || [ "$count" -ne "$(wc -l < inserted)" ]; then cat more >> inserted; fi
done

"$PROGRAM" search shop 0 1000 | sort > found
sort inserted | cmp - found
