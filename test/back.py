#!/usr/bin/env python3
"""Back and Forward show the game that the tab keeps.

A browser freezes a page that's left, and Back wakes it with its vars as they were. In a page test,
Back loads the page afresh. So this drives Chromium itself.
"""
import os, sys

sys.dont_write_bytecode = True
from chromium import serve
from tab import RINGS, about, expect, new_tab


def later_years_outlast_back(tab):
    tab.play(RINGS[42][:2])
    tab.open("")
    tab.play(RINGS[42][2:6])
    tab.press("Let a year pass")
    year_7 = ["Meadow 42"] + 6 * ["100"] + ["Year 7 of 7"]
    tab.go(-1)
    expect(tab.game(), year_7, "after Back")
    tab.tap(914, 642)
    tab.reload()
    expect(tab.game(), year_7, "after a tap and a reload")
    tab.go(1)
    expect(tab.game(), year_7, "after Forward")


def later_years_outlast_back_across_another_site(tab):
    tab.play(RINGS[42][:2])
    tab.leave_site()
    tab.open("?meadow=42")
    tab.play(RINGS[42][2:6])
    tab.go(-1)
    tab.go(-1)
    expect(tab.game(), ["Meadow 42"] + 7 * ["100"], "after Back twice")


def a_game_is_entered_once(tab):
    tab.play(RINGS[42][:6])
    tab.open("")
    tab.play(RINGS[42][6:])
    tab.press("See your meadow")
    tab.go(-1)
    tab.play(RINGS[42][6:])
    expect(tab.journal(), ["Meadow 42", "700"], "in the journal")
    expect(tab.game(), ["Meadow 42"] + 7 * ["100"] + ["700"], "after Back")


def a_year_that_was_drawn_again_is_painted_again(tab):
    tab.play(RINGS[42][:1])
    exact = tab.picture()
    tab.open("")
    tab.play(RINGS[42][1:])
    tab.press("See your meadow")
    tab.press("Replay")
    tab.draw(132, 506, 585)
    large = tab.picture()
    tab.go(-1)
    expect([tab.picture() == it for it in [exact, large]], [False, True], "after Back")


def back_asks_about_the_linked_game(tab):
    tab.play(RINGS[42][:6])
    tab.open("?meadow=7")
    tab.press("Stay")
    tab.open("?meadow=7")
    tab.press("Leave")
    tab.play(RINGS[7][:1])
    for steps in [-1, -1, 1]:
        tab.go(steps)
        expect((tab.query(), tab.question()), ("?meadow=42", about(7)), "after Back or Forward")
    tab.press("Stay")
    expect((tab.query(), tab.game()), ("?meadow=7", ["Meadow 7", "100", "100"]), "after staying")


def back_within_one_page_asks_too(tab):
    tab.open("?meadow=42#moss")
    tab.press("New meadow")
    elsewhere = tab.game()
    tab.go(-1)
    expect(tab.game(), ["Meadow 42", "Year 1 of 7"], "with nothing at stake")
    tab.go(1)
    expect(tab.game(), elsewhere, "with nothing at stake")
    tab.go(-1)
    tab.play(RINGS[42][:1])
    for steps, question in [(1, about(42)), (-1, []), (1, about(42))]:
        tab.go(steps)
        expect((tab.question(), tab.game()), (question, ["Meadow 42", "100", "100"]), "with a year at stake")

    # One question gives way to the next, and neither is answered.
    tab.open("?meadow=7")
    tab.open("?meadow=7#moss")
    expect((tab.query(), tab.question()), ("?meadow=7", about(42)), "at a fragment")
    tab.go(-1)
    expect((tab.query(), tab.question()), ("?meadow=7", about(42)), "after Back from a fragment")
    tab.press("Leave")
    expect(tab.game(), ["Meadow 7", "Year 1 of 7"], "after leaving")


def a_question_from_before_gives_way(tab):
    tab.play(RINGS[42][:1])
    tab.press("New meadow")
    tab.open("?meadow=7")
    tab.press("Leave")
    tab.play(RINGS[7][:1])
    tab.go(-1)
    expect(tab.question(), about(7), "after Back")
    tab.press("Stay")
    expect((tab.question(), tab.game()), ([], ["Meadow 7", "100", "100"]), "after staying")


def main():
    site = serve(os.environ["SITE"], seconds=400)
    for case in [later_years_outlast_back, later_years_outlast_back_across_another_site]:
        with new_tab(site, keeps_old_pages=False) as tab:
            case(tab)
    for case in [
        later_years_outlast_back, a_game_is_entered_once, a_year_that_was_drawn_again_is_painted_again,
        back_asks_about_the_linked_game, back_within_one_page_asks_too, a_question_from_before_gives_way,
    ]:
        with new_tab(site, keeps_old_pages=True) as tab:
            case(tab)


main()
