#!/usr/bin/env python3
"""Runs --cheapest on five million records, and compares its lines with those of a plain sort."""
import os
import re
import subprocess
import time

PROGRAM = os.environ["PROGRAM"]


def shell(script):
    done = subprocess.run(script, shell=True, capture_output=True, text=True)
    assert done.returncode == 0, (script, done.stdout, done.stderr)
    return done


def insert_numbered(first, last):
    # Each price has 50 records, among which some share an id, and some their name too.
    line = r'{ printf "%d,%.2f,item %d\n", $1 % 7 * 4, $1 * 7919 % 100000 / 100, $1 % 3 }'
    shell(f"""seq {first} {last} | awk '{line}' | "$PROGRAM" insert shop""")


def search(arguments):
    """Leaves the lines in a file, and returns the numbers of records found and of pages read."""
    cost = shell(f'"$PROGRAM" search shop {arguments} > found').stderr.replace(",", "")
    return [int(number) for number in re.match(r"found (\d+) records? read (\d+)", cost).groups()]


def sort_found():
    shell("LC_ALL=C sort -t, -k2,2n -k1,1n -k3 found > sorted")


def expect_first(arguments, count, total):
    start = time.monotonic()
    found, pages = search(f"{arguments} --cheapest {count}")
    assert time.monotonic() - start < 30
    assert found == min(count, total)
    shell(f"head -n {count} sorted | cmp - found")
    return pages


shell('"$PROGRAM" create shop')
insert_numbered(0, 4_999_999)
search("0 1000 --budget 0")
sort_found()
for count in [1, 1_000_001, 1_000_000_000]:
    expect_first("0 1000 --budget 0", count, 5_000_000)

# The same records in 1,501 pieces. Most come after the searches, which then have less to split.
shell('rm -r shop && "$PROGRAM" create shop')
insert_numbered(0, 99_999)
for step in range(750):
    low = step * 379 % 750 * 132 + 66
    search(f"{low / 100:.2f} {(low + 65) / 100:.2f} --count")
insert_numbered(100_000, 4_999_999)
expect_first("0 1000", 1_000_000_000, 5_000_000)

search("200 500 --cheapest 20")
total, all_pages = search("200 500")
sort_found()
assert expect_first("200 500", 20, total) < all_pages / 10
os.remove("shop/extremes")
assert expect_first("200 500", 20, total) < all_pages / 10
