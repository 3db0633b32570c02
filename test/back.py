#!/usr/bin/env python3
"""Back and Forward show the game that the tab keeps.

A browser freezes a page that's left, and Back wakes it with its vars as they were. In a page test,
Back loads the page afresh. So this drives Chromium itself.
"""
import dataclasses, functools, os, random, sys

sys.dont_write_bytecode = True
from chromium import new_browser, serve
from tab import RINGS, STRAYS, Tab, expect


def later_years_outlast_back(tab):
    tab.play(RINGS[42][:2])
    tab.open("")
    tab.play(RINGS[42][2:6])
    tab.press("Let a year pass")
    year_7 = ["Meadow 42"] + 6 * ["100"] + ["Year 7 of 7"]
    tab.go(-1)
    expect(tab.game(), year_7, "after Back")
    tab.tap(914, 642)
    tab.reload()
    expect(tab.game(), year_7, "after a tap and a reload")
    tab.go(1)
    expect(tab.game(), year_7, "after Forward")


def a_game_is_entered_once(tab):
    tab.play(RINGS[42][:6])
    tab.open("")
    tab.play(RINGS[42][6:])
    tab.press("See your meadow")
    tab.go(-1)
    tab.play(RINGS[42][6:])
    expect(tab.journal(), ["Meadow 42", "700"], "in the journal")
    expect(tab.game(), ["Meadow 42"] + 7 * ["100"] + ["700"], "after Back")


def a_year_that_was_drawn_again_is_painted_again(tab):
    tab.play(RINGS[42][:1])
    exact = tab.picture()
    tab.open("")
    tab.play(RINGS[42][1:])
    tab.press("See your meadow")
    tab.press("Replay")
    tab.draw(132, 506, 585)
    large = tab.picture()
    tab.go(-1)
    expect([tab.picture() == it for it in [exact, large]], [False, True], "after Back")


@dataclasses.dataclass
class Game:
    """What a player would say of the game that the tab keeps, whichever page they played it in."""
    meadow: int
    scored: int = 0
    is_reviewing: bool = False
    has_pick: bool = False

    def shown(self):
        last = "100" if self.is_reviewing else f"Year {self.scored + 1} of 7" if self.scored < 7 else "700"
        return [f"Meadow {self.meadow}"] + self.scored * ["100"] + ["Basket: 1 of 8"] * self.has_pick + [last]


def make_move(tab, game, chance):
    """Makes a move that the game allows, and returns the game that follows."""
    if game.is_reviewing:
        tab.press("Let a year pass" if game.scored < 7 else "See your meadow")
        return Game(game.meadow, game.scored)
    if game.scored == 7:
        tab.press("Replay")
        return Game(game.meadow)
    if chance.random() < 0.7:
        tab.draw(*RINGS[game.meadow][game.scored])
        return Game(game.meadow, game.scored + 1, is_reviewing=True)
    tab.press("Put back") if game.has_pick else tab.tap(*STRAYS[game.meadow][game.scored])
    return Game(game.meadow, game.scored, has_pick=not game.has_pick)


def travel(tab, chance):
    """Arrives at the page by some route, and returns its name."""
    route = chance.choice(["a link", "a link from another site", "a reload"] + 3 * ["Back"] + 2 * ["Forward"])
    steps = {"Back": -1, "Forward": 1}.get(route)
    if steps and tab.entry(steps):
        tab.go(steps)
        while not tab.is_on_site():
            tab.go(steps)
        return route
    if route == "a reload":
        tab.reload()
        return route
    if route == "a link from another site":
        tab.leave_site()
    query = chance.choice(["", "?meadow=42"])
    tab.open(query)
    return f"a link to /{query}"


def wander(tab, seed):
    """Whatever the route, there's one game, and the journal has it as often as it was finished."""
    chance, kept, finished, routes = random.Random(seed), Game(42, 1, is_reviewing=True), 0, []
    tab.play(RINGS[42][:1])
    for _ in range(20):
        routes.append(travel(tab, chance))
        when = f"with seed {seed}, after {', '.join(routes)}"
        expect(tab.game(), kept.shown(), when)
        for _ in range(chance.randrange(4)):
            kept = make_move(tab, kept, chance)
            finished += kept.scored == 7 and kept.is_reviewing
            expect(tab.game(), kept.shown(), f"{when} and a move")
    expect(tab.journal().count("700"), finished, f"with seed {seed}, in the journal")


def main():
    site = serve(os.environ["SITE"], seconds=400)
    walks = [functools.partial(wander, seed=seed) for seed in [1, 2]]
    cases = [later_years_outlast_back, a_game_is_entered_once, a_year_that_was_drawn_again_is_painted_again]
    for case in cases + walks:
        with new_browser() as browser:
            tab = Tab(browser, site)
            tab.open("?meadow=42")
            case(tab)
            if not tab.pages_brought_back:
                sys.exit(f"{case} shows nothing, since Chromium kept no page for Back")


main()
