#!/usr/bin/env python3
"""Backs up a table that's in use, and restores it."""
import itertools
import os
import random
import shutil
import subprocess
import threading
from concurrent.futures import ThreadPoolExecutor
from contextlib import contextmanager

PROGRAM = os.environ["PROGRAM"]
BACK_UP = "cp -r shop backup"
LINES = [f"{number},{number * 7919 % 100_000 / 100:.2f},item" for number in range(1_000_000)]


def run(command, lines=()):
    text = "".join(f"{line}\n" for line in lines)
    done = subprocess.run([PROGRAM, *command.split()], input=text, capture_output=True, text=True)
    assert done.returncode == 0, (command, done.returncode, done.stderr)
    return done.stdout


def shell(script):
    return subprocess.run(script, shell=True, capture_output=True).returncode


def expect_lines(folder, lines):
    assert run(f"check {folder}") == f"ok: {len(lines):,} records\n"
    assert sorted(run(f"search {folder} 0 9999 --budget 0").splitlines()) == sorted(lines)


@contextmanager
def repeating(actions):
    """Gives each action 1, 2, 3 and so on, in a loop of its own, until the end of the block."""
    is_over = threading.Event()

    def repeat(action):
        for turn in itertools.takewhile(lambda _: not is_over.is_set(), itertools.count(1)):
            action(turn)

    with ThreadPoolExecutor(len(actions)) as pool:
        loops = pool.map(repeat, actions)
        try:
            yield
        finally:
            is_over.set()
        list(loops)


def search(_):
    low = random.randrange(99_000) / 100
    run(f"search shop {low:.2f} {low + 5:.2f} --count")


def test_a_backup_beside_searches_has_every_record():
    with repeating([search] * 3):
        for turn in range(3):
            assert shell(BACK_UP) == 0
            os.rename("backup", f"backup{turn}")
    for turn in range(3):
        expect_lines(f"backup{turn}", LINES)


def main():
    for name, test in globals().items():
        if name.startswith("test_"):
            os.mkdir(name)
            os.chdir(name)
            run("create shop")
            run("insert shop", LINES)
            test()
            os.chdir("..")
            shutil.rmtree(name)


main()
