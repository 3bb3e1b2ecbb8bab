"""What the Python scripts here share. Each of them runs the built program in an empty folder."""
import itertools
import os
import pathlib
import subprocess
import threading
from concurrent.futures import ThreadPoolExecutor
from contextlib import contextmanager

PROGRAM = os.environ["PROGRAM"]
README = (pathlib.Path(__file__).resolve().parent.parent / "README.md").read_text()


def run(command, input="", code=0, timeout=None):
    """Runs the program with these arguments, and expects this exit code."""
    done = subprocess.run(
        [PROGRAM, *command.split()], input=input, capture_output=True, text=True, timeout=timeout
    )
    assert done.returncode == code, (command, done.returncode, done.stderr)
    return done


def shell(script, succeeds=True):
    done = subprocess.run(script, shell=True, capture_output=True, text=True)
    assert (done.returncode == 0) == succeeds, (script, done.stdout, done.stderr)
    return done


def amount(cents):
    return f"{cents // 100}.{cents % 100:02}"


@contextmanager
def repeating(actions):
    """Gives each action 1, 2, 3 and so on, in a loop of its own, until the end of the block."""
    is_over = threading.Event()

    def repeat(action):
        for turn in itertools.takewhile(lambda _: not is_over.is_set(), itertools.count(1)):
            action(turn)

    with ThreadPoolExecutor(len(actions)) as pool:
        loops = pool.map(repeat, actions)
        try:
            yield
        finally:
            is_over.set()
        list(loops)


def insert_numbered(first, last, id, name):
    """Gives the table `shop` a record for each number. Each 100,000 of them have every price under
    1000 once. The id and the name are awk's expressions, in which $1 is the number."""
    line = f'{{ printf "%d,%.2f,%s\\n", {id}, $1 * 7919 % 100000 / 100, {name} }}'
    shell(f"""seq {first} {last} | awk '{line}' | "$PROGRAM" insert shop""")


def create_in_1501_pieces(id, name):
    """Makes `shop` with five million numbered records. Most come after the searches, which then
    have less to split."""
    run("create shop")
    insert_numbered(0, 99_999, id, name)
    for step in range(750):
        low = step * 379 % 750 * 132 + 66
        run(f"search shop {amount(low)} {amount(low + 65)} --count")
    insert_numbered(100_000, 4_999_999, id, name)
