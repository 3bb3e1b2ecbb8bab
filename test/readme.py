#!/usr/bin/env python3
"""Runs the examples in README.md, and expects the output that it shows for each."""
import os
import re
import textwrap

from helpers import PROGRAM, README, shell

examples = README[: README.index("## Backing up and restoring")]
blocks = [textwrap.dedent(block) for block in re.findall(r"\n\n((?:    .*\n)+)", examples)]
assert len(blocks) == 6

os.symlink(PROGRAM, "cracker")
for commands, output in zip(blocks[::2], blocks[1::2]):
    printed = shell(commands).stdout
    assert printed == output, (commands, printed)
