#!/usr/bin/env python3
"""Runs real updates: on five million records, piped from a search, and killed part of the way."""
import os
import random
import re
import shutil
import subprocess
import time
from subprocess import DEVNULL, PIPE

from helpers import PROGRAM, amount, create_in_1501_pieces, run, shell


def boundaries():
    return re.findall(r"^ *(\d+\.\d\d) ", run("pieces shop").stdout, re.MULTILINE)


def update_counting_writes(feed):
    """Returns the update's report, and the bytes that the kernel says it wrote."""
    with open("feed", "w") as file:
        file.write(feed)
    with subprocess.Popen([PROGRAM, "update", "shop", "feed"], stdout=PIPE, text=True) as update:
        report = update.stdout.read()
        os.waitid(os.P_PID, update.pid, os.WEXITED | os.WNOWAIT)
        with open(f"/proc/{update.pid}/io") as counts:
            written = int(re.search(r"wchar: (\d+)", counts.read())[1])
    assert update.returncode == 0
    return report, written


def test_feeds_are_cheap_on_five_million_records_in_1500_pieces():
    create_in_1501_pieces(id="$1", name='"item"')
    before, size = boundaries(), os.path.getsize("shop/records")
    assert len(before) == 1501

    # The cheapest records are the worst case: their slots cross every piece, and then cross back.
    report, written = update_counting_writes("".join(f"price,{n}00000,0.01\n" for n in range(10)))
    assert report == "0 added, 10 changed, 0 deleted, 0 not found\n"
    assert written < size / 5, written
    assert run("search shop 0 0 --count --budget 0").stdout == "40\n"

    start = time.monotonic()
    feed = "".join(f"price,{n},{amount(100_000 + n % 977)}\n" for n in range(1, 5_000_000, 10))
    assert run("update shop", feed).stdout == "0 added, 500,000 changed, 0 deleted, 0 not found\n"
    assert time.monotonic() - start < 60
    assert run("search shop 1000 2000 --count --budget 0").stdout == "500000\n"
    assert run("search shop 0 999.99 --count --budget 0").stdout == "4500000\n"
    assert run("check shop").stdout == "ok: 5,000,000 records\n"
    assert boundaries() == before and os.path.getsize("shop/records") == size


def fill_shop(options=""):
    rng = random.Random(0)
    prices = {number: rng.randrange(100_000) for number in range(100_000)}
    run(f"create shop {options}")
    run("insert shop", "".join(f"{number},{amount(cents)},a\n" for number, cents in prices.items()))
    for low in range(0, 1000, 50):
        run(f"search shop {low} {low + 9} --count")
    return prices


def saved_lines(budget="0"):
    return sorted(run(f"search shop 0 9999 --budget {budget}").stdout.splitlines())


def lines_of(prices):
    return sorted(f"{number},{amount(cents)},a" for number, cents in prices.items())


def test_a_search_can_be_piped_into_an_update():
    prices = fill_shop()
    shell('''"$PROGRAM" search shop 0 499.99 | awk -F, '{ print "delete," $1 }' |
        "$PROGRAM" update shop --wait 0''')
    assert saved_lines() == lines_of({n: cents for n, cents in prices.items() if cents >= 50_000})


def test_a_killed_update_is_whole_or_absent():
    prices, rng = fill_shop("--batch-pages 16"), random.Random(1)
    for turn in range(30):
        after = dict(prices)
        with open("feed", "w") as feed:
            for number in rng.sample(range(110_000), 3000):
                if rng.random() < 0.2:
                    after.pop(number, None)
                    feed.write(f"delete,{number}\n")
                else:
                    after[number] = rng.randrange(100_000)
                    feed.write(f"set,{number},{amount(after[number])},a\n")

        arguments = [PROGRAM, "update", "shop", "feed"]
        with subprocess.Popen(arguments, stdout=DEVNULL, stderr=DEVNULL) as update:
            time.sleep(turn * turn / 2000)
            update.kill()
        assert update.returncode in [0, -9]
        found = saved_lines()
        if update.returncode == 0 or found != lines_of(prices):
            prices = after
        assert found == lines_of(prices) == saved_lines(rng.choice(["100K", "1M", "1G"]))
        assert run("check shop").stdout == f"ok: {len(prices):,} records\n"


def main():
    for name, test in globals().items():
        if name.startswith("test_"):
            test()
            shutil.rmtree("shop")


main()
