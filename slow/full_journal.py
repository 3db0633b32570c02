#!/usr/bin/env python3
"""The journal has room for its largest games, and outlasts the browser.

This plays 42 games in the built page, with a full basket each year, 2,000 positions in each stroke,
and strokes so long that their copies are as large as any can be. A page test would take hours to
move the pointer so often, and can't close the browser or fill its real storage.

It takes about three minutes. Run `stet build` first.
"""
import os, sys, tempfile

PROJECT = os.path.dirname(os.path.dirname(os.path.abspath(__file__)))
sys.path.insert(0, os.path.join(PROJECT, "test"))
sys.dont_write_bytecode = True
from chromium import Browser, serve

HELPERS = """
const one = selector => document.querySelector(selector);
const texts = selector => [...document.querySelectorAll(selector)].map(it => it.textContent);
const settle = () => new Promise(done => setTimeout(done));
async function press(selector) { one(selector).click(); await settle(); }

// Taps all over the meadow until the basket is full.
async function fillBasket() {
  const canvas = one("#meadow"), box = canvas.getBoundingClientRect();
  for (let i = 0; !texts(".basket b").includes("Basket: 8 of 8"); i++) {
    const place = {
      bubbles: true, pointerId: 1, isPrimary: true,
      clientX: box.x + (0.1 + 0.8 * (i * 0.755 % 1)) * box.width,
      clientY: box.y + (0.1 + 0.8 * (i * 0.57 % 1)) * box.width,
    };
    for (const type of ["pointerdown", "pointerup"]) canvas.dispatchEvent(new PointerEvent(type, place));
    await settle();
  }
}

// Goes twelve times round a circle. The moves come in one event, as they do to a busy page.
async function scribble(turn) {
  const canvas = one("#meadow"), box = canvas.getBoundingClientRect();
  const radius = 110 + turn * 37 % 130, out = 100 + turn * 61 % 170;
  const x = 500 + out * Math.cos(2.4 * turn), y = 500 + out * Math.sin(2.4 * turn);
  const event = (type, i, more) => new PointerEvent(type, {
    bubbles: true, pointerId: 1, isPrimary: true, ...more,
    clientX: box.x + (x + radius * Math.cos(i * 0.0377)) * box.width / 1000,
    clientY: box.y + (y + radius * Math.sin(i * 0.0377)) * box.width / 1000,
  });
  const coalescedEvents = Array.from({length: 1998}, (_, i) => event("pointermove", i + 1));
  canvas.dispatchEvent(event("pointerdown", 0));
  canvas.dispatchEvent(event("pointermove", 1998, {coalescedEvents}));
  canvas.dispatchEvent(event("pointerup", 1999));
  await settle();
}

// A stroke that's refused is tried somewhere else.
async function play(turn) {
  while (!one(".ending")) await (one(".review") ? press(".onward") : fillBasket().then(() => scribble(turn++)));
  return texts(".ending :is(.verdict strong, td)");
}

async function readJournal() {
  await press("[aria-label=Journal]");
  const games = [];
  for (let row = 1; row <= texts(".entry").length; row++) {
    const name = texts(`.entries li:nth-child(${row}) :is(b, .badge)`).join(" ");
    await press(`.entries li:nth-child(${row}) .entry`);
    games.push([name, texts(".journal :is(.verdict strong, td)")]);
    await press("[aria-label=Back]");
  }
  return games;
}

function fillStorage() {
  for (let size = 1 << 22; size >= 1; size >>= 1) {
    try { localStorage.setItem(`filler-${size}`, "x".repeat(size)); } catch {}
  }
}
"""


def run(browser, code):
    expression = f"(async () => {{ {HELPERS} {code} }})()"
    answer = browser.call("Runtime.evaluate", expression=expression, awaitPromise=True, returnByValue=True)
    if "exceptionDetails" in answer:
        sys.exit(f"the page threw: {answer['exceptionDetails']}")
    return answer["result"].get("value")


def visit(browser, address, number):
    browser.call("Page.navigate", url=f"{address}?meadow={number}")
    browser.wait_for(f"document.querySelector('hgroup p')?.textContent == 'Meadow {number}'")


def play_all(browser, address):
    """Returns what the journal should then hold, newest first."""
    games = []
    for number in range(1, 32):
        visit(browser, address, number)
        games.append([f"Meadow {number}", run(browser, f"return play({number})")])
    for turn in range(11):
        figures = run(browser, f"await press('.choices :nth-child(2)'); return play({turn})")
        games.append(["Meadow 31 Replay", figures])

    visit(browser, address, 32)
    if not run(browser, "fillStorage(); await play(0); return !!one('.left-out')"):
        sys.exit("a game that had no room didn't say so")
    return (games[1:31] + games[32:])[::-1]


def main():
    address = serve(os.path.join(PROJECT, "site", "tmp", "site"), seconds=800)
    with tempfile.TemporaryDirectory(ignore_cleanup_errors=True) as profile:
        browser = Browser(profile)
        try:
            expected = play_all(browser, address)

            # This quits as a person would, which lets the browser finish its writes.
            browser.session = {}
            browser.send("Browser.close")
            browser.process.wait()
            browser = Browser(profile)
            visit(browser, address, 1)
            found = run(browser, "return readJournal()")
        finally:
            browser.close()
    if found != expected:
        sys.exit(f"the journal holds {found}, and not {expected}")


main()
