#!/usr/bin/env python3
"""Times $PROGRAM on a large retailer's day, and checks each search's count.

It works in the current folder, and keeps its inputs there for the next run.
"""
import bisect
import math
import os
import random
import shutil
import time

PROGRAM = os.environ["PROGRAM"]
INSERTS = [5_000_000, 1, 1_000, 500_000]
SEARCHES = 2_000
WORDS = "organic cotton steel garden kitchen wireless deluxe compact travel family".split()


def draw_cents(rng):
    cents = int(rng.lognormvariate(math.log(2500), 1.1))
    return cents // 100 * 100 + 99 if rng.random() < 0.7 else cents


def amount(cents):
    return f"{cents // 100}.{cents % 100:02}"


def write_input(count):
    rng = random.Random(count)
    with open("unfinished", "w") as out:
        for _ in range(count):
            name = " ".join(rng.choices(WORDS, k=3))
            number = rng.randrange(10**9)
            out.write(f"{number},{amount(draw_cents(rng))},{name} {number % 10**7}\n")
    os.rename("unfinished", f"{count}.csv")


def draw_ranges():
    rng = random.Random(0)
    middles = [draw_cents(rng) for _ in range(SEARCHES)]
    return [(round(cents * 0.99), round(cents * 1.01)) for cents in middles]


def run(*arguments, output=os.devnull):
    """Returns the seconds that a command took."""
    streams = [
        (os.POSIX_SPAWN_OPEN, 1, output, os.O_WRONLY | os.O_CREAT | os.O_APPEND, 0o644),
        (os.POSIX_SPAWN_OPEN, 2, os.devnull, os.O_WRONLY, 0),
    ]
    start = time.perf_counter()
    child = os.posix_spawn(PROGRAM, [PROGRAM, *arguments], os.environ, file_actions=streams)
    assert os.waitpid(child, 0)[1] == 0, arguments
    return time.perf_counter() - start


def check_counts(ranges):
    with open(f"{INSERTS[0]}.csv") as lines:
        prices = sorted(int(line.split(",")[1].replace(".", "")) for line in lines)
    expected = [bisect.bisect(prices, high) - bisect.bisect(prices, low - 1) for low, high in ranges]
    with open("counts") as counts:
        assert [int(line) for line in counts] == expected


def main():
    for count in INSERTS:
        if not os.path.exists(f"{count}.csv"):
            write_input(count)
    shutil.rmtree("shop", ignore_errors=True)
    open("counts", "w").close()
    os.sync()

    run("create", "shop")
    times = {"first insert": run("insert", "shop", f"{INSERTS[0]}.csv")}
    ranges = draw_ranges()
    for at, (low, high) in enumerate(ranges):
        search = ["search", "shop", amount(low), amount(high)]
        seconds = run(*search, "--count", output="counts") if at % 2 else run(*search)
        group = "searches 1-200" if at < 200 else "later counts" if at % 2 else "later prints"
        times[group] = times.get(group, 0) + seconds
    for count in INSERTS[1:]:
        times[f"insert {count:,}"] = run("insert", "shop", f"{count}.csv")

    for label, seconds in [*times.items(), ("the day", sum(times.values()))]:
        print(f"{label:16}{seconds:8.3f} s", flush=True)
    run("check", "shop")
    check_counts(ranges[1::2])


main()
