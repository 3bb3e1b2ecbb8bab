#!/usr/bin/env python3
"""Measures what --cheapest adds to the memory of $PROGRAM, on tables that make it work hardest.

It works in the current folder, and needs about 2 GB there, and GNU time.
"""
import os
import subprocess
import time

PROGRAM = os.environ["PROGRAM"]

# The room for a name, the number of records, and awk's id, cents and name for record i. The number r
# is scattered from 0 to 99,999, and n has 4,074 letters.
TABLES = {
    "scattered": (46, 5_000_000, "i, r, substr(n, 1, 28)"),
    "dearest first": (46, 5_000_000, "i, 5000000 - i, substr(n, 1, 46)"),
    "identical": (46, 5_000_000, "1, 1, substr(n, 1, 28)"),
    "only names differ": (46, 5_000_000, "1, 1, substr(n, 1, 23) r"),
    "no names": (0, 5_000_000, 'i, r, ""'),
    "longer when dearer": (100, 5_000_000, "i, r, substr(n, 1, r / 1000)"),
    "shorter when dearer": (100, 5_000_000, "i, r, substr(n, 1, 100 - r / 1000)"),
    "longest names": (4074, 100_000, "i, r, n"),
}


def fill(name_bytes, count, fields):
    program = f"""
        function put(id, cents, name) {{ printf "%d,%.2f,%s\\n", id, cents / 100, name }}
        BEGIN {{
            while (length(n) < 4074) n = n "n"
            for (i = 0; i < {count}; i++) {{ r = i * 7919 % 100000; put({fields}) }}
        }}"""
    script = f"""rm -rf wide && "$PROGRAM" create wide --name-bytes {name_bytes} &&
        awk '{program}' | "$PROGRAM" insert wide"""
    subprocess.run(script, shell=True, check=True, stdout=subprocess.DEVNULL)


def measure(*options):
    """Returns a search's most memory in MB, and its seconds."""
    search = [PROGRAM, "search", "wide", "0", "99999", "--budget", "0", *options]
    start = time.monotonic()
    done = subprocess.run(
        ["time", "-f", "%M", *search], stdout=subprocess.DEVNULL, stderr=subprocess.PIPE, check=True
    )
    return int(done.stderr.split()[-1]) * 1024 / 1e6, time.monotonic() - start


for label, table in TABLES.items():
    fill(*table)
    plain, _ = measure()
    runs = [measure("--cheapest", str(count)) for count in [20, 349_999, 1_234_567, 10**9]]
    added, seconds = max(run[0] for run in runs) - plain, max(run[1] for run in runs)
    print(f"{label:20}{added:6.1f} MB{seconds:6.1f} s", flush=True)
    assert added <= 64
