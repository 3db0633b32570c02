#!/usr/bin/env python3
"""A stroke that's interrupted costs nothing, and the page says when the browser refuses it something.

A page test can't take the window's focus, pinch, or have a copy or a removal refused. So this drives
Chromium itself.
"""
import math, os, sys

sys.dont_write_bytecode = True
from chromium import serve
from tab import RINGS, expect, new_tab

YEAR_1 = ["Meadow 42", "Year 1 of 7"]


def draw_through(tab, interruption):
    """Draws a true ring with the mouse, and lets go after the interruption."""
    box = tab.run("return one('#meadow').getBoundingClientRect().toJSON()")

    def mouse(type, degrees):
        x, y = 658 + 111 * math.cos(math.radians(degrees)), 354 + 111 * math.sin(math.radians(degrees))
        place = {"x": box["x"] + x * box["width"] / 1000, "y": box["y"] + y * box["height"] / 1000}
        tab.browser.call("Input.dispatchMouseEvent", type=type, button="left", clickCount=1, **place)

    mouse("mousePressed", 0)
    for degrees in range(6, 361, 6):
        mouse("mouseMoved", degrees)
    interruption()
    tab.wait_for_paint()
    mouse("mouseReleased", 360)
    tab.wait_for_paint()


def losing_the_focus_takes_a_stroke_back_in_silence(tab):
    draw_through(tab, lambda: tab.run("dispatchEvent(new FocusEvent('blur'))"))
    expect((tab.game(), tab.texts(".refusal")), (YEAR_1, []), "after losing the focus")
    draw_through(tab, lambda: None)
    expect(tab.game(), ["Meadow 42", "100", "100"], "with no interruption")


def a_pinch_takes_a_stroke_back_and_says_why(tab):
    draw_through(tab, lambda: tab.browser.call("Emulation.setPageScaleFactor", pageScaleFactor=1.5))
    moved = "The meadow moved while you were drawing. That cost nothing, so try again."
    expect((tab.game(), tab.texts(".refusal")), (YEAR_1, [moved]), "after a pinch")


def a_refused_copy_and_a_refused_removal_are_reported(tab):
    tab.play(RINGS[42])
    tab.press("See your meadow")
    tab.run("navigator.clipboard.writeText = () => Promise.reject(new DOMException('', 'NotAllowedError'))")
    tab.press("Copy result")
    expect(tab.texts(".toast span"), ["This browser wouldn’t copy it."], "after Copy result")
    tab.press("Dismiss")

    tab.run("Storage.prototype.removeItem = () => { throw new DOMException('', 'SecurityError') }")
    tab.press("Journal")
    tab.run("one('.entries .icon').click()")
    tab.press("Forget")
    expect(tab.texts(".toast span"), ["This browser wouldn’t forget it."], "after Forget")
    expect(tab.texts(".entry :is(b, strong)"), ["Meadow 42", "700"], "in the journal")


def main():
    site = serve(os.environ["SITE"], seconds=240)
    for case in [
        losing_the_focus_takes_a_stroke_back_in_silence, a_pinch_takes_a_stroke_back_and_says_why,
        a_refused_copy_and_a_refused_removal_are_reported,
    ]:
        with new_tab(site, keeps_old_pages=False) as tab:
            case(tab)


main()
