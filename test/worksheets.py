#!/usr/bin/env python3
"""Has the built program print a worksheet for each example, and the longest that it can."""
import os
import re
import subprocess
from pathlib import Path


def worksheet(name, pattern):
    """Returns the rows of the steps, having checked that they add up to what's bought."""
    Path(name).write_text(pattern)
    command = [os.environ["PROGRAM"], name, "sheet", "--worksheet"]
    *_, guides, steps, purchases = subprocess.check_output(command, text=True).split("\n\n")
    cuts = [(int(n), int(cm)) for n, cm in re.findall(r"(\d+) x (\d+) cm", guides + steps)]
    total = sum(n * cm for n, cm in cuts)
    bought = f"Total {sum(n for n, _ in cuts)} {total // 100}.{total % 100:02} m"
    assert purchases.splitlines()[-1].split() == bought.split(), purchases
    return steps.splitlines()[1:]


examples = sorted(Path(__file__).resolve().parent.parent.glob("examples/*.temari"))
assert examples
for example in examples:
    assert worksheet(example.name, example.read_text())

# This has as many steps as a ball can, on the largest ball, and buys more than 2^64 microns.
LONGEST = """
circumference 922337203685477.5807cm
division C8
thread 10000000cm
bite 10000000000000cm
tail 100000000000000cm
needleful 922337203685477.5807cm
band a
  shape square
  around 8-way
  toward 6-way
  start 100000000000000cm
  rounds 1666
  colors red white*9
"""

assert len(worksheet("longest.temari", LONGEST)) == 1666

# Nothing is made for a round that's longer than the needleful.
Path("short.temari").write_text("needleful 11cm\n" + examples[0].read_text())
command = [os.environ["PROGRAM"], "short.temari", "short", "--worksheet"]
run = subprocess.run(command, capture_output=True, text=True)
assert (run.returncode, run.stdout) == (1, "") and "'needleful'" in run.stderr, run
assert not Path("short").exists()
