#!/usr/bin/env python3
"""Checks that a double tap which closes a dialog does nothing more, however slow the page is."""
import sys, time

sys.dont_write_bytecode = True
from chromium import open_tab

SAVED = {"open": 1, "notebooks": [[number, {"things": ["radio"]}] for number in [649, *range(700, 709)]]}


def open_list(tab):
    tab.open(SAVED, 360, 740, is_touch=True)
    tab.tap(*tab.middle(".case-name"))
    tab.wait_for("document.querySelector('.row-link')")
    time.sleep(0.6)


def stall(tab):
    tab.send("Runtime.evaluate", expression="{ const end = Date.now() + 1000; while (Date.now() < end); }")
    time.sleep(0.1)


def double_tap(tab, x, y, stalls=None):
    if stalls == "before":
        stall(tab)
    first = time.time()
    tab.tap(x, y, at=first)
    time.sleep(0.1)
    if stalls == "between":
        stall(tab)
    time.sleep(0.1)
    tab.tap(x, y, at=first + 0.2)
    tab.wait_for("!document.querySelector('dialog')")
    time.sleep(0.5)
    tab.settle()


def things_read(tab):
    saved = tab.saved()
    return saved["open"], dict(saved["notebooks"])[saved["open"]]["things"]


with open_tab() as tab:
    # Case 649 takes the longest to invent, and its row is over the dial's ring.
    open_list(tab)
    tab.call("Emulation.setCPUThrottlingRate", rate=4)
    double_tap(tab, 132, 216)
    assert things_read(tab) == (649, ["radio"]), things_read(tab)

    # A page that stalls before the taps hears both fingers land before either click. One that stalls
    # between them hears the second a whole second late.
    for stalls in "before", "between":
        for under in ".ring", "[aria-label='Go to the kitchen']", ".viewfinder":
            open_list(tab)
            place = tab.position()
            double_tap(tab, *tab.middle(under), stalls)
            notes = sorted([it, notebook["things"], notebook.get("quirks", [])] for it, notebook in tab.saved()["notebooks"])
            assert notes == [[it, ["radio"], []] for it, _ in SAVED["notebooks"]], (stalls, under, notes)
            assert tab.position() == place, (stalls, under)

    # A later tap counts, however late the page hears it.
    open_list(tab)
    first = time.time()
    tab.tap(132, 216, at=first)
    tab.wait_for("!document.querySelector('dialog')")
    stall(tab)
    time.sleep(0.5)
    tab.tap(132, 216, at=first + 0.6)
    tab.wait_for("document.querySelectorAll('.reading').length == 2")
