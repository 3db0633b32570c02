#!/usr/bin/env python3
"""Back and Forward show the game that the tab keeps.

A browser freezes a page that's left, and Back wakes it with its vars as they were. In a page test,
Back loads the page afresh. So this drives Chromium itself.
"""
import os, sys

sys.dont_write_bytecode = True
from chromium import serve
from tab import RINGS, expect, new_tab


def later_years_outlast_back(tab):
    tab.play(RINGS[42][:2])
    tab.open("")
    tab.play(RINGS[42][2:6])
    tab.press("Let a year pass")
    year_7 = ["Meadow 42"] + 6 * ["100"] + ["Year 7 of 7"]
    tab.go(-1)
    expect(tab.game(), year_7, "after Back")
    tab.tap(914, 642)
    tab.reload()
    expect(tab.game(), year_7, "after a tap and a reload")
    tab.go(1)
    expect(tab.game(), year_7, "after Forward")


def a_game_is_entered_once(tab):
    tab.play(RINGS[42][:6])
    tab.open("")
    tab.play(RINGS[42][6:])
    tab.press("See your meadow")
    tab.go(-1)
    tab.play(RINGS[42][6:])
    expect(tab.journal(), ["Meadow 42", "700"], "in the journal")
    expect(tab.game(), ["Meadow 42"] + 7 * ["100"] + ["700"], "after Back")


def a_year_that_was_drawn_again_is_painted_again(tab):
    tab.play(RINGS[42][:1])
    exact = tab.picture()
    tab.open("")
    tab.play(RINGS[42][1:])
    tab.press("See your meadow")
    tab.press("Replay")
    tab.draw(132, 506, 585)
    large = tab.picture()
    tab.go(-1)
    expect([tab.picture() == it for it in [exact, large]], [False, True], "after Back")


def main():
    site = serve(os.environ["SITE"], seconds=400)
    for case in [later_years_outlast_back, a_game_is_entered_once, a_year_that_was_drawn_again_is_painted_again]:
        with new_tab(site) as tab:
            case(tab)


main()
