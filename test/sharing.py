#!/usr/bin/env python3
"""Runs real commands side by side, on the million records of README.md."""
import fcntl
import os
import shutil
import subprocess
import time
from contextlib import contextmanager, suppress
from functools import partial
from subprocess import DEVNULL, PIPE

import helpers
from helpers import PROGRAM, amount, repeating, shell

run = partial(helpers.run, timeout=30)  # A command that hangs is the fault that's looked for here.

RECORDS = [(number, number * 7919 % 100_000) for number in range(1, 1_000_001)]
WRITERS = ["insert shop one", "update shop missing"]
READERS = [
    "search shop 5 5 --count",
    "search shop 5 5 --budget 0",
    "pieces shop",
    "costs shop",
    "check shop",
]


def lines_between(low, high):
    return [
        f"{number},{amount(cents)},item {number}\n"
        for number, cents in RECORDS
        if low * 100 <= cents <= high * 100
    ]


@contextmanager
def started(command, stdout=PIPE, stderr=DEVNULL):
    """Kills the command at the end of the block, if it's still running."""
    arguments = [PROGRAM, *command.split()]
    with subprocess.Popen(arguments, stdout=stdout, stderr=stderr, text=True) as process:
        try:
            yield process
        finally:
            process.kill()


@contextmanager
def unread_answer():
    """Leaves all but a line of a long answer unread until the end of the block."""
    with started("search shop 0 10") as search:
        first = search.stdout.readline()
        yield
        assert sorted([first, *search.stdout]) == sorted(lines_between(0, 10))
        assert search.wait() == 0


@contextmanager
def stuck_printing(command):
    """Runs a command whose output and errors go to a pipe that's already full."""
    reader, writer = os.pipe()
    os.write(writer, bytes(fcntl.fcntl(writer, fcntl.F_GETPIPE_SZ)))
    with started(command, stdout=writer, stderr=writer) as process:
        time.sleep(0.3)
        yield
        assert process.poll() is None, command
    os.close(reader)
    os.close(writer)


@contextmanager
def under_load(commands):
    """Has each command running over and over, from a while before the block until its end."""
    with repeating([lambda _, command=command: run(command) for command in commands]):
        time.sleep(0.3)
        yield


def test_no_command_keeps_a_reader_out_while_it_prints():
    for command in [*WRITERS, "search shop 0 10", "search shop 0 10 --budget 0", *READERS]:
        with stuck_printing(command):
            for reader in READERS:
                run(f"{reader} --wait 10")


def test_only_a_long_answer_keeps_an_insert_out_while_it_prints():
    # This makes the list of pieces too long for any buffer.
    for step in range(1, 1000):
        run(f"search shop {step * 379 % 1000} {step * 379 % 1000}.49 --count")
    assert len(run("pieces shop").stdout) > 1 << 16

    for command in [*WRITERS, *READERS]:
        with stuck_printing(command):
            run("insert shop one --wait 10")


def test_a_search_goes_ahead_of_an_unread_answer():
    with unread_answer():
        assert run("search shop 5 5 --count --wait 5").stdout == "10\n"
        assert run("search shop 5 5 --count --budget 0 --wait 5").stdout == "10\n"


def test_a_search_that_gets_no_turn_answers_and_writes_nothing():
    with unread_answer():
        before = run("pieces shop --wait 0").stdout
        for wait in [0, 1, 86400]:
            done = run(f"search shop 500 510 --wait {wait}")
            assert sorted(done.stdout.splitlines(True)) == sorted(lines_between(500, 510))
            assert done.stderr.endswith("wrote 0 B\n")
        assert run("pieces shop --wait 0").stdout == before


def test_an_insert_or_an_update_is_busy_while_an_answer_stays_unread():
    with unread_answer():
        for wait in [0, 1]:
            for command in ["insert shop one", "update shop"]:
                done = run(f"{command} --wait {wait}", input="delete,1\n", code=1)
                assert done.stdout == "" and "busy" in done.stderr
    assert run("check shop").stdout == "ok: 1,000,000 records\n"


def test_a_search_can_be_piped_into_an_insert():
    with started("search shop 0 100") as search:
        subprocess.run([PROGRAM, "insert", "shop", "--wait", "0"], stdin=search.stdout, check=True)
    assert run("check shop").stdout == "ok: 1,100,010 records\n"


def test_overlapping_searches_let_an_insert_in():
    with under_load(["search shop 0 500 --budget 0"] * 4):
        for _ in range(5):
            run("insert shop one --wait 5")


def test_overlapping_searches_sort_the_table():
    lows = [100, 200, 300, 400]
    searches = [f"search shop {low} {low + 550}" for low in lows]
    with under_load(["search shop 0 500 --budget 0"] * 2), under_load(searches):
        deadline = time.monotonic() + 30
        while "in 9 pieces" not in run("pieces shop").stdout:
            assert time.monotonic() < deadline


def is_busy(command):
    return subprocess.run([PROGRAM, *command.split()], capture_output=True).returncode == 1


def test_a_killed_command_holds_nobody_up():
    with started("search shop 0 10") as search:
        search.stdout.readline()
        with started("search shop 20 30"), started("insert shop one") as insert:
            while not is_busy("pieces shop --wait 0"):
                assert insert.poll() is None
        run("pieces shop --wait 0")
    run("insert shop one --wait 0")
    assert run("check shop --wait 0").stdout == "ok: 1,000,001 records\n"


def wait_until_open(process, path):
    """Waits for a command to join the line, for which it opens the file a second time."""
    files, wanted = f"/proc/{process.pid}/fd", os.path.realpath(path)
    while process.poll() is None:
        with suppress(FileNotFoundError):
            if [os.readlink(f"{files}/{n}") for n in os.listdir(files)].count(wanted) == 2:
                return


def test_commands_that_wait_through_a_switch_keep_to_the_old_table():
    for switch in ["ln -sfn new live", "mv shop old; mv new shop", "rm -r shop; mv new shop"]:
        run("create new")
        run("insert new", input="".join(lines_between(0, 400)))
        os.symlink("shop", "live")
        with unread_answer():
            with started("search live 200 300 --count") as search:
                wait_until_open(search, "shop/records")
                insert = subprocess.Popen([PROGRAM, "insert", "live", "one"], stdout=DEVNULL)
                wait_until_open(insert, "shop/records")
                shell(switch)
                answer = (search.stdout.read(), search.wait())
        assert run("check live").stdout == "ok: 400,010 records\n"
        if switch.startswith("rm"):
            assert answer in [("", 1), ("100010\n", 0)] and insert.wait() == 1
        else:
            assert answer == ("100010\n", 0) and insert.wait() == 0
            old = "old" if switch.startswith("mv") else "shop"
            assert run(f"check {old}").stdout == "ok: 1,000,001 records\n"
        shell("rm -rf live old new shop; cp -r fresh shop")


def main():
    with open("one", "w") as file:
        file.write("0,2000.00,new\n")
    with open("missing", "w") as file:
        file.write("delete,2000000\n")
    run("create fresh")
    run("insert fresh", input="".join(lines_between(0, 1000)))
    for name, test in globals().items():
        if name.startswith("test_"):
            shutil.copytree("fresh", "shop")
            test()
            run("check shop --wait 0")
            shutil.rmtree("shop")


main()
