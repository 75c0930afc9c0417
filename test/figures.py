#!/usr/bin/env python3
"""Checks that the meter's and the scale's figures can be read, whatever is behind them.

A page test can't see the window's pixels, so this looks at case 5 in Chromium. A figure is legible
if it's light, and the whole edge of its box is one dark color, which nothing shows through or crosses.
"""
import sys

sys.dont_write_bytecode = True
from chromium import open_tab

ROOMS = ["hall", "bathroom", "bedroom", "study", "kitchen", "sitting room"]

# In the sitting room, these put the meter's figure on each thing that could hide it. They're
# in pixels from the picture's corner.
AIMS = {"advice": (200, 24), "plan": (4, 440), "label": (20, 205), "surface": (815, 490), "top": (5, 1)}

failures = []


def is_legible(tab, x, y, width, height):
    left, top, right, bottom = round(x) - 1, round(y), round(x + width), round(y + height) - 1
    pixels = tab.pixels((left, top, right - left + 1, bottom - top + 1))
    edge = {color for (i, j), color in pixels.items() if i in (left, right) or j in (top, bottom)}
    lightest = max(map(min, pixels.values()))
    return len(edge) == 1 and max(edge.pop()) < 50 and lightest > 180


def check_figures(tab, view):
    boxes = tab.boxes(".meter b, .scale text")
    assert len(boxes) == 7, f"{view} should have the meter's figure and the scale's six"
    failures.extend(f"{view}: can't read the figure at {box}" for box in boxes if not is_legible(tab, *box))


with open_tab() as tab:
    tab.call("Emulation.setScrollbarsHidden", hidden=True)
    tab.open({"open": 5}, 1280, 800, media={"prefers-reduced-motion": "reduce"})
    for room in ROOMS:
        tab.click_at(*tab.middle(f"[aria-label='Go to the {room}']"))
        tab.wait_for_picture()
        check_figures(tab, room)

    [(left, top, width, _)] = tab.boxes(".viewfinder canvas")
    assert width == 820, f"the aims are for a picture that's 820 pixels wide, and not {width}"
    for name, (x, y) in AIMS.items():
        tab.point_at(left + x, top + y)
        check_figures(tab, name)

sys.exit("\n".join(failures) or 0)
