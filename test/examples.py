#!/usr/bin/env python3
"""Runs the built program on each example, and on a very large ball, and parses its pictures."""
import os
import subprocess
from pathlib import Path
from xml.etree import ElementTree

PICTURES = ["equator.svg", "layers.svg", "north.svg", "south.svg", "tilted.svg"]

# A ball as big as a beach ball, in fine thread, with about five million underpasses.
LARGE = """
circumference 100cm
division C10
thread 0.5mm

band a
  shape decagon
  around 10-way
  limit 6-way
  colors red*5 white*3
  weave a

band b
  shape hexagon
  around 6-way
  limit 10-way
  colors blue*4 gold
  weave a
  under b
  together

band c
  shape diamond
  around 4-way
  colors green*3 pink
  under a b
"""


def draw(pattern):
    folder = Path(pattern.stem)
    report = subprocess.check_output([os.environ["PROGRAM"], pattern, folder], text=True)
    assert sorted(os.listdir(folder)) == PICTURES
    for name in PICTURES:
        svg = ElementTree.parse(folder / name)
        paths = [path.get("d") for path in svg.iter("{http://www.w3.org/2000/svg}path")]
        assert len(paths) > 100, name
        assert set("".join(paths)) <= set("MLQHZ0123456789-., "), name
    return report


examples = sorted(Path(__file__).resolve().parent.parent.glob("examples/*.temari"))
assert examples
for example in examples:
    draw(example)

Path("large.temari").write_text(LARGE)
rows = [line.split() for line in draw(Path("large.temari")).splitlines()]

# These decagons reach the 6-way points at an apothem of 36 degrees, which is 200 threads.
assert rows[3][:6] == ["a", "decagon", "12", "x", "10-way", "200"], rows[3]
