#!/usr/bin/env python3
"""Checks that the page's marks show under forced colors, in a light theme and a dark one.

A mark shows where hiding it changes the pixels by a contrast of at least 3 to 1.
"""
import itertools, json, sys

sys.dont_write_bytecode = True
from chromium import open_tab

TEN = "dial radio basin piano toy_chest towel biscuit_jar cabinet armchair window_seat".split()
EVERYTHING = TEN + """door_handle kitchen_tap fridge kitchen_chair bath_tap bed wardrobe sofa record_player
    bookshelf tape_deck desk_chair""".split()
ROOMS = ["hall", "kitchen", "bathroom", "bedroom", "study", "sitting room"]

failures = []


def open_case(tab, theme, number, things, height=800):
    media = {"forced-colors": "active", "prefers-color-scheme": theme, "prefers-reduced-motion": "reduce"}
    tab.open({"open": number, "notebooks": [[number, {"things": things}]]}, 1280, height, media=media)


def each_match(tab, selector, script):
    tab.value(f"document.querySelectorAll({json.dumps(selector)}).forEach(it => {script})")

    # A screenshot waits neither for a dialog to fade in nor for the change to be drawn.
    tab.wait_for("!document.getAnimations().length")
    tab.settle()


def brightness(color):
    linear = [it / 3294.6 if it <= 10 else ((it / 255 + 0.055) / 1.055) ** 2.4 for it in color]
    return 0.2126 * linear[0] + 0.7152 * linear[1] + 0.0722 * linear[2] + 0.05


def contrasting(one, other):
    return {place for place in one if not 1 / 3 < brightness(one[place]) / brightness(other[place]) < 3}


def marks(tab, selector):
    """For each match, the places where it shows."""
    boxes = [(x - 4, y - 4, width + 8, height + 8) for x, y, width, height in tab.boxes(selector)]
    shown = [tab.pixels(box) for box in boxes]
    each_match(tab, selector, "it.style.opacity = 0")
    hidden = [tab.pixels(box) for box in boxes]
    each_match(tab, selector, "it.style.opacity = ''")
    return list(map(contrasting, shown, hidden))


def expect(is_true, failure):
    if not is_true:
        failures.append(f"{theme}: {failure}")


def expect_marks(tab, selector, pixels, count=None, where=""):
    sizes = [len(it) for it in marks(tab, selector)]
    expect(sizes and min(sizes) >= pixels and count in (None, len(sizes)), f"{selector} shows in {sizes} pixels {where}")


def check_case_1(tab):
    open_case(tab, theme, 1, TEN)
    tab.point_at(600, 400)
    expect(tab.value("getComputedStyle(document.elementFromPoint(600, 400)).cursor") != "none", "there's no pointer")
    each_match(tab, ".meter p", "it.style.display = 'none'")
    expect_marks(tab, ".meter", 40, count=1)
    each_match(tab, ".ring span", "it.style.display = 'none'")
    expect_marks(tab, ".ring", 150, count=1)

    # She faces east, so her mark has to reach further that way.
    (x, y), [you] = tab.middle(".you"), marks(tab, ".you")
    expect((round(x), round(y)) in you, "the plan has no dot")
    expect(sum(i > x + 8 for i, _ in you) >= 60 > sum(i < x - 8 for i, _ in you), "the plan doesn't show which way she faces")

    open_case(tab, theme, 1, TEN, height=1400)
    expect_marks(tab, ".bar", 20, count=10)
    expect_marks(tab, ".bang", 30, count=10)


def expect_words(tab, selector, inset=0):
    for x, y, width, height in tab.boxes(selector):
        shades = list(map(brightness, tab.pixels((x + inset, y + inset, width - 2 * inset, height - 2 * inset)).values()))
        expect(max(shades) / min(shades) >= 4.5, f"{selector} can't be read at {x}, {y}")


def check_every_background(tab):
    open_case(tab, theme, 1, TEN)
    each_match(tab, ".meter p", "it.style.display = 'none'")

    # These are on the radiator, which is white hot, on the pipe and on the cold window.
    for x, y in (460, 295), (600, 450), (545, 170):
        tab.point_at(x, y)
        expect_marks(tab, ".meter", 40, count=1, where=f"at {x}, {y}")

    each_match(tab, ".you", "it.style.opacity = 0")
    expect_words(tab, ".plan button", inset=6)
    expect_words(tab, ".curves text")
    each_match(tab, ".you", "it.style.opacity = ''")
    for room in ROOMS:
        each_match(tab, f"[aria-label='Go to the {room}']", "it.click()")
        tab.wait_for_picture()
        each_match(tab, ".ring span, .advice, .surface, .scale, .meter", "it.style.display = 'none'")
        expect_marks(tab, ".you", 100, count=1, where=f"in the {room}")
        each_match(tab, ".plan-holder", "it.style.visibility = 'hidden'")
        expect_marks(tab, ".ring", 150, where=f"in the {room}")
        each_match(tab, ".plan-holder", "it.style.visibility = ''")


def check_kinds_of_bar(tab):
    """The kinds have to differ in shape, since a theme may have no more than two colors."""
    open_case(tab, theme, 2, EVERYTHING, height=1700)
    expect_marks(tab, ".bar", 20)
    expect(tab.boxes(".is-skewed .bar") and tab.boxes(".is-cat .bar"), "case 2 has no skewed bar, or none of the cat's")

    open_case(tab, theme, 2, ["radio"])
    shapes = {}
    for is_skewed, is_cat in itertools.product(["false", "true"], repeat=2):
        each_match(tab, ".reading", f"it.classList.toggle('is-skewed', {is_skewed}) + it.classList.toggle('is-cat', {is_cat})")
        [shapes[f"skewed={is_skewed} cat={is_cat}"]] = marks(tab, ".bar")

    for one, other in itertools.combinations(shapes, 2):
        expect(len(shapes[one] ^ shapes[other]) >= 20, f"a bar with {one} looks like one with {other}")


def check_chooser(tab):
    open_case(tab, theme, 1, ["dial", "radio"])
    for selector in ".square[aria-label^=\"Gran's square before\"]", "li:first-child .choice", ".square:not(.is-empty)":
        each_match(tab, selector, "it.click()")

    expect(tab.boxes(".choice[aria-current=true]"), "no row is marked as the square's")
    expect_marks(tab, ".choice .bar", 20, count=2)
    expect_marks(tab, ".choice .bang", 30, count=2)


with open_tab() as tab:
    for theme in "light", "dark":
        check_case_1(tab)
        check_every_background(tab)
        check_kinds_of_bar(tab)
        check_chooser(tab)

sys.exit("\n".join(failures) or 0)
