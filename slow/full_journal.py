#!/usr/bin/env python3
"""The journal has room for its largest games, and outlasts the browser.

This plays 42 games in the built page, with a full basket each year, 2,000 positions in each stroke,
and strokes so long that their copies are as large as any can be. A page test would take hours to
move the pointer so often, and can't close the browser or fill its real storage.

Run `stet build` first. It takes about five minutes on an idle machine, and longer on a busy one.
It gives up after half an hour.
"""
import contextlib, itertools, math, os, pathlib, sys, tempfile, time

PROJECT = os.path.dirname(os.path.dirname(os.path.abspath(__file__)))
sys.path.insert(0, os.path.join(PROJECT, "test"))
sys.dont_write_bytecode = True
from chromium import Browser, serve
from tab import Tab, expect

FIGURES = ".ending :is(.verdict strong, td)"

# The last thing that's stored. It's there twice, since a file's own framing may cut one in two.
MARK = "NOTHING FOLLOWS"


def fill_basket(tab):
    """Taps all over the meadow until the basket is full."""
    for i in itertools.count():
        if tab.texts(".basket b") == ["Basket: 8 of 8"]:
            return
        tab.tap(100 + 800 * (i * 0.755 % 1), 100 + 800 * (i * 0.57 % 1))


def scribble(tab, turn):
    """Goes twelve times round a circle, which is somewhere else at each turn."""
    radius, out = 110 + turn * 37 % 130, 100 + turn * 61 % 170
    tab.draw(radius, 500 + out * math.cos(2.4 * turn), 500 + out * math.sin(2.4 * turn), laps=12, positions=2000)


def play(tab, first_turn):
    """Returns the ending's figures. A stroke that's refused is tried somewhere else."""
    for turn in itertools.count(first_turn):
        fill_basket(tab)
        scribble(tab, turn)
        tab.leave_any_review()
        if figures := tab.texts(FIGURES):
            return figures


def play_all(tab):
    """Returns what the journal should then hold, newest first."""
    games = []
    for number in range(1, 32):
        tab.open(f"?meadow={number}")
        games.append([f"Meadow {number}"] + play(tab, number))
    for turn in range(11):
        tab.press("Replay")
        games.append(["Meadow 31", "Replay"] + play(tab, turn))
    return (games[1:31] + games[32:])[::-1]


def play_with_no_room(tab):
    tab.open("?meadow=32")
    tab.run(f"localStorage.mark = '{2 * len(MARK) * '-'}'")  # This keeps room for the mark.
    tab.run("for (let size = 1 << 22; size >= 1; size >>= 1) try { localStorage[`filler-${size}`] = 'x'.repeat(size) } catch {}")
    play(tab, 0)
    expect(len(tab.texts(".left-out")), 1, "in the warnings of a game that had no room")


def read_journal(tab):
    tab.press("Journal")
    games = []
    for row in range(1, len(tab.texts(".entry")) + 1):
        name = tab.texts(f".entries li:nth-child({row}) :is(b, .badge)")
        tab.run(f"one('.entries li:nth-child({row}) .entry').click()")
        games.append(name + tab.texts(f".journal {FIGURES}"))
        tab.press("Back")
    return games


def stored_bytes(profile):
    # Chromium may replace a file while it's being read.
    with contextlib.suppress(FileNotFoundError):
        return b"".join(file.read_bytes() for file in sorted(pathlib.Path(profile).glob("*/Local Storage/*/*")))
    return b""


def quit_once_saved(tab, profile):
    """Quits the browser when all that the page has stored is on the disk.

    Chromium rations its writes, and these games come so fast that it holds about half of them back.
    It tries to write them as it quits, but doesn't wait for that, so a busy machine can lose them
    all. A bare page has the same trouble. Closing the tab starts the write while the browser is
    still there, and the mark shows when it's done, which a fixed pause couldn't.
    """
    tab.run(f"localStorage.mark = '{2 * MARK}'")
    tab.browser.call("Page.close")
    earlier, latest = None, stored_bytes(profile)
    while MARK.encode() not in latest or latest != earlier:
        time.sleep(1)
        earlier, latest = latest, stored_bytes(profile)
    tab.browser.quit()


def main():
    site = serve(os.path.join(PROJECT, "site", "tmp", "site"), seconds=1800)
    with tempfile.TemporaryDirectory(ignore_cleanup_errors=True) as profile:
        with contextlib.closing(Browser(profile)) as browser:
            tab = Tab(browser, site)
            played = play_all(tab)
            play_with_no_room(tab)
            quit_once_saved(tab, profile)
        with contextlib.closing(Browser(profile)) as browser:
            tab = Tab(browser, site)
            tab.open("?meadow=1")
            found = read_journal(tab)
    for row, (shown, wanted) in enumerate(itertools.zip_longest(found, played), 1):
        expect(shown, wanted, f"in row {row} of a journal that has {len(found)} of {len(played)} games")


main()
