#!/usr/bin/env python3
"""Checks that the meter's and the scale's figures can be read, whatever is behind them.

A page test can't see the window's pixels, so this takes screenshots of case 5. A figure is legible
if it's light, and the whole edge of its box is one dark color, which nothing shows through or crosses.
"""
import re, subprocess, sys

sys.dont_write_bytecode = True
from png import read_png

ROOMS = ["hall", "bathroom", "bedroom", "study", "kitchen", "sitting room"]

# In the sitting room, these put the meter's figure on each thing that could hide it.
AIMS = {"advice": (200, 24), "plan": (4, 440), "label": (20, 205), "surface": (815, 490), "top": (5, 1)}

# Each view is a name, and the steps that lead to it from the one before.
VIEWS = [(room.replace(" ", "-"), f'tab.click("Go to the {room}")') for room in ROOMS] + [
    (name, f'tab.point_at(css(".viewfinder canvas"), {x}.0, {y}.0)') for name, (x, y) in AIMS.items()
]

OPEN = """tab = open_blank_tab(); tab.set_frame_rate(4); tab.set_reduced_motion(true);
tab.store(:local, "house-in-heat", `{"open":5}`); tab.visit("/"); var boxes = List<Text>();"""

LOOK = """STEPS; wait(500ms); tab.screenshot("figures-NAME");
for box in tab.bounding_boxes(css(".meter b, .scale text")) {
boxes.push("<NAME {box.x.to_fixed(1)} {box.y.to_fixed(1)} {box.width.to_fixed(1)} {box.height.to_fixed(1)}>") };"""


def is_legible(color_at, x, y, width, height):
    across, down = range(round(x) - 1, round(x + width) + 1), range(round(y), round(y + height))
    edge = {color_at(i, j) for i in across for j in (down[0], down[-1])}
    edge |= {color_at(i, j) for i in (across[0], across[-1]) for j in down}
    lightest = max(min(color_at(i, j)) for i in across for j in down)
    return len(edge) == 1 and max(edge.pop()) < 50 and lightest > 180


steps = OPEN + "".join(LOOK.replace("STEPS", how).replace("NAME", name) for name, how in VIEWS)
printed = subprocess.run(
    ["stet", "eval", "-v", "site/src/app.stet"],
    input=steps.replace("\n", " ") + ' boxes.join("")', stdout=subprocess.PIPE, text=True, check=True,
).stdout

failures = []
for name, _ in VIEWS:
    boxes = {tuple(map(float, it.split())) for it in re.findall(f"<{name} ([-0-9. ]+)>", printed)}
    assert len(boxes) == 7, f"{name} should have the meter's figure and the scale's six:\n{printed}"
    color_at = read_png(open(f"tmp/screenshots/figures-{name}.png", "rb").read(), right=850, bottom=580)
    failures += [f"{name}: can't read the figure at {box}" for box in sorted(boxes) if not is_legible(color_at, *box)]

sys.exit("\n".join(failures) or 0)
