#!/usr/bin/env python3
"""Backs up a table that's in use, and restores it, by the commands that README.md shows."""
import os
import queue
import random
import re
import shutil

from helpers import PROGRAM, README, repeating, run, shell

BACK_UP, RESTORE = re.findall(r"\n\n(    mkdir .*?)\n\n", README, re.DOTALL)
LINES = [f"{number},{number * 7919 % 100_000 / 100:.2f},item" for number in range(1_000_000)]


def text_of(lines):
    return "".join(f"{line}\n" for line in lines)


def expect_lines(folder, lines):
    assert run(f"check {folder}").stdout == f"ok: {len(lines):,} records\n"
    assert sorted(run(f"search {folder} 0 9999 --budget 0").stdout.splitlines()) == sorted(lines)


def search(_):
    low = random.randrange(99_000) / 100
    run(f"search shop {low:.2f} {low + 5:.2f} --count")


def test_a_backup_beside_searches_has_every_record():
    with repeating([search] * 3):
        for turn in range(3):
            shell(BACK_UP)
            os.rename("backup", f"backup{turn}")
    for turn in range(3):
        expect_lines(f"backup{turn}", LINES)


def change(turn):
    """Adds a hundred records, and then reprices a hundred from all over the table."""
    run("insert shop", text_of(f"{10**6 + turn},{at * 9}.00,new" for at in range(100)))
    run("update shop", text_of(f"price,{at * 9973},{1000 + turn}" for at in range(100)))


def lines_after(insert_count, update_count):
    lines = list(LINES)
    for at in range(100 if update_count else 0):
        lines[at * 9973] = f"{at * 9973},{1000 + update_count}.00,item"
    turns = range(1, insert_count + 1)
    return lines + [f"{10**6 + turn},{at * 9}.00,new" for turn in turns for at in range(100)]


def test_a_backup_beside_inserts_and_updates_is_the_table_at_one_moment():
    finished, backups = queue.Queue(), []

    def write(turn):
        change(turn)
        finished.put(turn)

    with repeating([search, search, write]):
        for at in range(4):
            backups.append((f"backup{at}", finished.get(timeout=60)))
            shell(BACK_UP)
            os.rename("backup", f"backup{at}")

    for folder, earliest in backups:
        count = int(run(f"search {folder} 0 9999 --count --budget 0").stdout)
        inserts = (count - len(LINES)) // 100
        repriced = run(f"search {folder} 1000 9999 --cheapest 1 --budget 0").stdout.split(",")[1]
        updates = round(float(repriced)) - 1000
        assert earliest <= updates <= inserts <= updates + 1
        expect_lines(folder, lines_after(inserts, updates))


def test_a_restored_table_has_the_backups_records():
    os.rename("shop", "linked")
    os.symlink("linked", "shop")
    shell(BACK_UP)
    change(1)
    shell(BACK_UP, succeeds=False)  # It doesn't go over the first.
    shell(RESTORE)
    expect_lines("shop", LINES)
    assert run("check old").stdout == "ok: 1,000,100 records\n"


def main():
    for name, test in globals().items():
        if name.startswith("test_"):
            os.mkdir(name)
            os.chdir(name)
            os.symlink(PROGRAM, "cracker")
            run("create shop")
            run("insert shop", text_of(LINES))
            test()
            os.chdir("..")
            shutil.rmtree(name)


main()
