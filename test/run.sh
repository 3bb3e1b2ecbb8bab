#!/bin/sh
# Runs the built program on a million records, and compares its answers with awk's.
set -eu

lines() {
  awk -v first="$1" -v last="$2" 'BEGIN {
    srand(first)
    for (id = first; id <= last; id++) printf "%d,%.2f,item %d\n", id, rand() * 1000, id
  }'
}

expect_search() {
  "$PROGRAM" search shop "$1" "$2" --budget "$3" > found
  awk -F, -v low="$1" -v high="$2" '$2 >= low && $2 <= high' inserted | sort > expected
  sort found | cmp - expected
}

"$PROGRAM" create shop
lines 1 1000000 > inserted
"$PROGRAM" insert shop inserted
expect_search 500 510 0
expect_search 500 510 1M
expect_search 19.99 25 1G
expect_search 700 701 4M

lines 1000001 1020000 | tee -a inserted | "$PROGRAM" insert shop
expect_search 19.99 25 0
expect_search 0 1000 16M

# A long pipe's records are merged from many runs, and a bad last line undoes them all.
lines 2000001 2200000 > more
if { cat more; echo bad; } | "$PROGRAM" insert shop 2> error; then exit 1; fi
grep -q 'line 200001' error
tee -a inserted < more | "$PROGRAM" insert shop
expect_search 495 515 16M
[ "$("$PROGRAM" search shop 495 515 --count)" -eq "$(wc -l < expected)" ]
"$PROGRAM" check shop

# Output that's lost is a failure like any other, unless the records are already in.
echo 1,1,last | "$PROGRAM" insert shop > /dev/full
code=0
"$PROGRAM" check shop > /dev/full || code=$?
[ "$code" = 1 ]
