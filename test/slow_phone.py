#!/usr/bin/env python3
"""Checks that a double tap which closes a dialog does nothing more, however slow the page is."""
import sys, time

sys.dont_write_bytecode = True
from chromium import open_tab

SAVED = {"open": 1, "notebooks": [[number, {"things": ["radio"]}] for number in [649, *range(700, 709)]]}


def open_list(tab):
    tab.open(SAVED, 360, 740, is_touch=True)
    tab.tap(*tab.middle(".case-name"))
    tab.wait_for("document.querySelector('.row-link')")
    time.sleep(0.6)


def double_tap(tab, x, y):
    first = time.time()
    tab.tap(x, y, at=first)
    time.sleep(0.2)
    tab.tap(x, y, at=first + 0.2)
    tab.wait_for("!document.querySelector('dialog')")
    time.sleep(0.5)
    tab.settle()


def things_read(tab):
    saved = tab.saved()
    return saved["open"], dict(saved["notebooks"])[saved["open"]]["things"]


with open_tab() as tab:
    # Case 649 takes the longest to invent, and its row is over the dial's ring.
    open_list(tab)
    tab.call("Emulation.setCPUThrottlingRate", rate=4)
    double_tap(tab, 132, 216)
    assert things_read(tab) == (649, ["radio"]), things_read(tab)
