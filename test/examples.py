#!/usr/bin/env python3
"""Runs the built program on each example, and on very large balls, and parses its pictures."""
import os
import subprocess
from pathlib import Path
from textwrap import indent
from xml.etree import ElementTree

PICTURES = ["equator.svg", "layers.svg", "north.svg", "south.svg", "tilted.svg"]

# A ball as big as a beach ball, in fine thread, with about five million underpasses.
LARGE = """
circumference 100cm
division C10
thread 0.5mm

band a
  shape decagon
  around 10-way
  limit 6-way
  colors red*5 white*3
  weave a

band b
  shape hexagon
  around 6-way
  limit 10-way
  colors blue*4 gold
  weave a
  under b
  together

band c
  shape diamond
  around 4-way
  colors green*3 pink
  under a b
"""


def draw(pattern):
    folder = Path(pattern.stem)
    report = subprocess.check_output([os.environ["PROGRAM"], pattern, folder], text=True)
    assert sorted(os.listdir(folder)) == PICTURES
    for name in PICTURES:
        svg = ElementTree.parse(folder / name)
        paths = [path.get("d") for path in svg.iter("{http://www.w3.org/2000/svg}path")]
        assert len(paths) > 100, name
        assert set("".join(paths)) <= set("MLQHZ0123456789-., "), name
    return report


project = Path(__file__).resolve().parent.parent
examples = sorted(project.glob("examples/*.temari"))
assert examples
for example in examples:
    draw(example)

# README.md shows this pattern and its report.
linked = project / "examples/linked.temari"
for shown in linked.read_text(), draw(linked):
    assert indent(shown, "    ") in (project / "README.md").read_text(encoding="utf-8"), shown

Path("large.temari").write_text(LARGE)
rows = [line.split() for line in draw(Path("large.temari")).splitlines()]

# These decagons reach the 6-way points at an apothem of 36 degrees, which is 200 threads.
assert rows[3][:6] == ["a", "decagon", "12", "x", "10-way", "200"], rows[3]

# This has exactly as many polygons as a ball may have.
FULL = """
circumference 30cm
division C10
thread 0.02mm
band a
  shape triangle
  around 6-way
  toward 10-way
  start 7.41mm
  rounds 99999
  colors red
"""

Path("full.temari").write_text(FULL)
assert draw(Path("full.temari")) == """\
C10 ball, 300 mm around, in 0.02 mm thread

Band  Shape        Centers    Last round  Limit       Gap     Thread
a     triangle  20 x 6-way  500 of 99999  10-way  0.01 mm  1188.86 m

No threads cross.

Color         Thread
goldenrod     4.50 m
red        1188.86 m
Total      1193.36 m
"""

# A border takes the place of the last round that fits, so the ball is no larger.
Path("bordered.temari").write_text(FULL + "border gold\n")
rows = [line.split() for line in draw(Path("bordered.temari")).splitlines()]
assert rows[3][5:8] == ["500", "of", "100000"], rows[3]
assert [row[0] for row in rows[-3:]] == ["red", "gold", "Total"] and rows[-1][1] == "1193.36", rows

# One more round is refused, before even the folder is made.
Path("over.temari").write_text(FULL.replace("7.41mm", "7.39mm"))
run = subprocess.run([os.environ["PROGRAM"], "over.temari", "over"], capture_output=True, text=True)
assert (run.returncode, run.stdout) == (1, "") and "10020 polygons" in run.stderr, run
assert not Path("over").exists()
