#!/usr/bin/env python3
"""Checks two things that a page test can't send: the right button at a chosen spot, and a lost focus."""
import sys, time

sys.dont_write_bytecode = True
from chromium import open_tab

PIPE, FLOOR = (605, 450), (500, 520)


def open_house(tab):
    tab.open({"open": 1}, 1280, 800, media={"prefers-reduced-motion": "reduce"})


def quirks_logged(tab):
    return tab.value("document.querySelector('#quirks small').textContent")


def check_right_button(tab):
    open_house(tab)
    start = tab.position()
    for place in PIPE, FLOOR:
        tab.click_at(*place, button="right")
        assert (quirks_logged(tab), tab.position()) == ("0 of 3", start), f"the right button acted at {place}"

    tab.click_at(*PIPE)
    assert (quirks_logged(tab), tab.position()) == ("1 of 3", start), "the left button didn't log the pipe"
    tab.click_at(*FLOOR)
    assert tab.position() != start, "the left button didn't walk her"


def check_losing_the_focus(tab):
    open_house(tab)
    start = tab.position()

    # She turns and doesn't walk in one of these, so that no wall can be what stops her.
    for key, code in ("w", "KeyW"), ("ArrowLeft", "ArrowLeft"):
        tab.call("Input.dispatchKeyEvent", type="keyDown", key=key, code=code)
        tab.wait_for(f"document.querySelector('.you').style.cssText != '{start}'")
        tab.value("window.dispatchEvent(new Event('blur'))")
        tab.settle()
        start = tab.position()
        time.sleep(0.5)
        tab.settle()
        assert tab.position() == start, f"{code} still moves her"


with open_tab() as tab:
    check_right_button(tab)
    check_losing_the_focus(tab)
