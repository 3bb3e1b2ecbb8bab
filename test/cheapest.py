#!/usr/bin/env python3
"""Runs --cheapest on five million records, and compares its lines with those of a plain sort."""
import os
import re
import time

from helpers import create_in_1501_pieces, insert_numbered, run, shell

# Each price has 50 records, among which some share an id, and some their name too.
FIELDS = {"id": "$1 % 7 * 4", "name": '"item " $1 % 3'}


def search(arguments):
    """Leaves the lines in a file, and returns the numbers of records found and of pages read."""
    cost = shell(f'"$PROGRAM" search shop {arguments} > found').stderr.replace(",", "")
    return [int(number) for number in re.match(r"found (\d+) records? read (\d+)", cost).groups()]


def sort_found():
    shell("LC_ALL=C sort -t, -k2,2n -k1,1n -k3 found > sorted")


def expect_first(arguments, count, total):
    start = time.monotonic()
    found, pages = search(f"{arguments} --cheapest {count}")
    assert time.monotonic() - start < 30
    assert found == min(count, total)
    shell(f"head -n {count} sorted | cmp - found")
    return pages


run("create shop")
insert_numbered(0, 4_999_999, **FIELDS)
search("0 1000 --budget 0")
sort_found()
for count in [1, 1_000_001, 1_000_000_000]:
    expect_first("0 1000 --budget 0", count, 5_000_000)

# The same records, in pieces.
shell("rm -r shop")
create_in_1501_pieces(**FIELDS)
expect_first("0 1000", 1_000_000_000, 5_000_000)

search("200 500 --cheapest 20")
total, all_pages = search("200 500")
sort_found()
assert expect_first("200 500", 20, total) < all_pages / 10
os.remove("shop/extremes")
assert expect_first("200 500", 20, total) < all_pages / 10
