#!/usr/bin/env python3
"""No link, reload, Back or Forward loses a scored year unless the player agrees, or enters a game twice.

This plays and travels at random, and compares the page with a plain model. Arguments are other seeds.
"""
import dataclasses, os, random, sys

sys.dont_write_bytecode = True
from chromium import serve
from tab import RINGS, STRAYS, about, expect, new_tab


@dataclasses.dataclass
class Game:
    """What a player would say of the game that the tab keeps, whichever page they played it in."""
    meadow: int
    scored: int = 0
    is_reviewing: bool = False
    has_pick: bool = False

    def is_unfinished(self):
        return 0 < self.scored < 7 or self.is_reviewing

    def shown(self):
        last = "100" if self.is_reviewing else f"Year {self.scored + 1} of 7" if self.scored < 7 else "700"
        return [f"Meadow {self.meadow}"] + self.scored * ["100"] + ["Basket: 1 of 8"] * self.has_pick + [last]


def make_move(tab, game, chance):
    """Makes a move that the game allows, and returns the game that follows."""
    if game.is_reviewing:
        tab.press("Let a year pass" if game.scored < 7 else "See your meadow")
        return Game(game.meadow, game.scored)
    if game.scored == 7:
        tab.press("Replay")
        return Game(game.meadow)
    if chance.random() < 0.7:
        tab.draw(*RINGS[game.meadow][game.scored])
        return Game(game.meadow, game.scored + 1, is_reviewing=True)
    tab.press("Put back") if game.has_pick else tab.tap(*STRAYS[game.meadow][game.scored])
    return Game(game.meadow, game.scored, has_pick=not game.has_pick)


def travel(tab, chance, links):
    """Arrives at the page by some route, and returns its name."""
    route = chance.choice(links + ["a reload"] + 3 * ["Back"] + 2 * ["Forward"])
    steps = {"Back": -1, "Forward": 1}.get(route)
    if steps and tab.entry(steps):
        tab.go(steps)
        while not tab.is_on_site():
            tab.go(steps)
        return route
    if route == "a reload":
        tab.reload()
        return route
    if route == "a link from another site":
        tab.leave_site()
    query = chance.choice(["", "?meadow=42", "?meadow=7"])
    tab.open(query)
    return f"{route} to /{query}"


def try_to_play(tab, game):
    tab.press_enter_with_nothing_focused()
    if game.scored < 7:
        tab.tap(*STRAYS[game.meadow][game.scored])
        tab.draw(*RINGS[game.meadow][game.scored])


def wander(tab, seed, links):
    chance, kept, finished, story = random.Random(seed), Game(42, 1, is_reviewing=True), 0, []
    tab.play(RINGS[42][:1])

    def check(step, game, question=[]):
        story.append(step)
        expect((tab.question(), tab.game()), (question, game.shown()), f"with seed {seed}, after {', '.join(story)}")

    for _ in range(30):
        route = travel(tab, chance, links)
        linked = int(tab.query().partition("=")[2] or kept.meadow)
        game = kept if linked == kept.meadow else Game(linked)
        if linked != kept.meadow and kept.is_unfinished():
            try_to_play(tab, kept)
            check(route, kept, about(kept.meadow))
            answer = chance.choice(["no answer", "no answer", "Stay", "Stay", "Escape", "Escape", "Leave"])
            if answer == "no answer":
                continue
            tab.press_escape() if answer == "Escape" else tab.press(answer)
            kept = game = game if answer == "Leave" else kept
            check(answer, game)
            expect(tab.query(), f"?meadow={game.meadow}", f"with seed {seed}, after {answer}")
        else:
            check(route, game)
        for _ in range(chance.randrange(5)):
            kept = game = make_move(tab, game, chance)
            finished += game.scored == 7 and game.is_reviewing
            check("a move", game)

    tab.open("")
    expect(tab.journal().count("700"), finished, f"with seed {seed}, in the journal")


def main():
    site = serve(os.environ["SITE"], seconds=400)
    for seed in map(int, sys.argv[1:] or ["1"]):
        with new_tab(site, keeps_old_pages=False) as tab:
            wander(tab, seed, ["a link", "a link from another site"])

        # Chromium's old pages are only told what the tab has saved if it has stayed on the site.
        with new_tab(site, keeps_old_pages=True) as tab:
            wander(tab, seed, ["a link", "a link"])


main()
