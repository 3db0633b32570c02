#!/usr/bin/env python3
"""A true stroke gets full marks, however the browser reports the pointer's positions.

A browser sends a busy page just one event for several moves of the pointer. A page test can't cause
that, since each of its steps waits for the page. So this drives Chromium itself.
"""
import math, os, sys

sys.dont_write_bytecode = True
from chromium import new_browser, serve

# Ring 3 in the first year of meadow 42, in the meadow's units.
CENTER_X, CENTER_Y, RADIUS = 658, 354, 111

# The stroke only reaches 270 degrees with its last move.
DEGREES, MOVES = 272, 120


def score_of_stroke(browser, address, frames):
    browser.call("Page.navigate", url=address)
    box = browser.wait_for("document.querySelector('#meadow.ready')?.getBoundingClientRect().toJSON()")

    def at(move):
        angle = math.radians(DEGREES * move / MOVES)
        x, y = CENTER_X + RADIUS * math.cos(angle), CENTER_Y + RADIUS * math.sin(angle)
        return {"x": box["x"] + x * box["width"] / 1000, "y": box["y"] + y * box["height"] / 1000}

    press = {"button": "left", "clickCount": 1}
    browser.call("Input.dispatchMouseEvent", type="mousePressed", **press, **at(0))
    for move in range(1, MOVES):
        # A move is answered once the page has had it, so those that aren't waited for share a frame.
        ends_frame = move % (MOVES // frames) == 0
        deliver = browser.call if ends_frame else browser.send
        deliver("Input.dispatchMouseEvent", type="mouseMoved", button="left", **at(move))

    # The last position comes only with the release, as that of a finger may.
    browser.call("Input.dispatchMouseEvent", type="mouseReleased", **press, **at(MOVES))
    return browser.wait_for("document.querySelector('.years b, .refusal')?.textContent")


def main():
    address = serve(os.environ["SITE"], seconds=240)
    scores = {}
    for frames in [120, 30, 8, 1]:
        with new_browser() as browser:
            scores[frames] = score_of_stroke(browser, f"{address}?meadow=42", frames)
    if set(scores.values()) != {"100"}:
        sys.exit(f"a true stroke's score, by the number of frames: {scores}")


main()
