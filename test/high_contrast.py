#!/usr/bin/env python3
"""Checks that the page's marks show under forced colors, in a light theme and a dark one.

A mark shows where hiding it changes the pixels by a contrast of at least 3 to 1.
"""
import json, sys

sys.dont_write_bytecode = True
from chromium import open_tab

TEN = "dial radio basin piano toy_chest towel biscuit_jar cabinet armchair window_seat".split()

failures = []


def open_case(tab, theme, number, things, height=800):
    media = {"forced-colors": "active", "prefers-color-scheme": theme, "prefers-reduced-motion": "reduce"}
    tab.open({"open": number, "notebooks": [[number, {"things": things}]]}, 1280, height, media=media)


def each_match(tab, selector, script):
    tab.value(f"document.querySelectorAll({json.dumps(selector)}).forEach(it => {script})")


def brightness(color):
    linear = [it / 3294.6 if it <= 10 else ((it / 255 + 0.055) / 1.055) ** 2.4 for it in color]
    return 0.2126 * linear[0] + 0.7152 * linear[1] + 0.0722 * linear[2] + 0.05


def contrasting(one, other):
    return {place for place in one if not 1 / 3 < brightness(one[place]) / brightness(other[place]) < 3}


def marks(tab, selector):
    """For each match, the places where it shows."""
    boxes = [(x - 4, y - 4, width + 8, height + 8) for x, y, width, height in tab.boxes(selector)]
    shown = [tab.pixels(box) for box in boxes]
    each_match(tab, selector, "it.style.opacity = 0")
    hidden = [tab.pixels(box) for box in boxes]
    each_match(tab, selector, "it.style.opacity = ''")
    return list(map(contrasting, shown, hidden))


def expect(is_true, failure):
    if not is_true:
        failures.append(f"{theme}: {failure}")


def expect_marks(tab, selector, pixels, count=None, where=""):
    sizes = [len(it) for it in marks(tab, selector)]
    expect(sizes and min(sizes) >= pixels and count in (None, len(sizes)), f"{selector} shows in {sizes} pixels {where}")


def check_case_1(tab):
    open_case(tab, theme, 1, TEN)
    tab.point_at(600, 400)
    expect(tab.value("getComputedStyle(document.elementFromPoint(600, 400)).cursor") != "none", "there's no pointer")
    each_match(tab, ".meter p", "it.style.display = 'none'")
    expect_marks(tab, ".meter", 40, count=1)
    each_match(tab, ".ring span", "it.style.display = 'none'")
    expect_marks(tab, ".ring", 150, count=1)

    # She faces east, so her mark has to reach further that way.
    (x, y), [you] = tab.middle(".you"), marks(tab, ".you")
    expect((round(x), round(y)) in you, "the plan has no dot")
    expect(sum(i > x + 8 for i, _ in you) >= 60 > sum(i < x - 8 for i, _ in you), "the plan doesn't show which way she faces")

    open_case(tab, theme, 1, TEN, height=1400)
    expect_marks(tab, ".bar", 20, count=10)
    expect_marks(tab, ".bang", 30, count=10)


with open_tab() as tab:
    for theme in "light", "dark":
        check_case_1(tab)

sys.exit("\n".join(failures) or 0)
