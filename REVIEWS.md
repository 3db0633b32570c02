# Reviews

## 2027-01-08, at f24471f

I drove the built page in Chromium, with a mouse and by emulated touch. Places are in the meadow's units, unless they're called pixels.

These all came out right:
- Twelve games in six meadows, with 754 taps, "Put back" and reloads, against a separate model of the picks, the refusals, the best fit and the score. The journal then had all 84 reviews as they first were.
- The basket in every year, on 16 screens. A picked mushroom's chime, which is gone.
- Two tabs in one meadow, an entry that's cut short, one with impossible picks, odd meadow numbers in a link, and strokes of 12,000 positions.

### Bugs, worst first

**1. The browser's Back button shows an older state of the game, and the next move there loses the later years.**
- Input: in one tab, open `/?meadow=42` and score years 1 and 2. Open `/`, as a bookmark would, which resumes that game, and score years 3 to 6. Press Back, tap (914, 642), and reload. Exact circles will do: radius 120 about (506, 585), 172 about (503, 416), 155 about (336, 648), 166 about (658, 354), 230 about (672, 547) and 208 about (338, 512).
- Right: Back shows year 7 with six scores. README.md says that a tab keeps the game that was last played in it "through a reload or a visit elsewhere", and that a reload loses no finished ring.
- Seen: Back shows year 3 with two scores. The tap picks a mushroom, and after the reload four scored years are gone, with no warning. Forward still shows the six until it's reloaded. Back also shows year 3 if you leave for another page, open the same link again, play on, and go back twice.
- In the same way, a game is entered twice. Score six years at `/?meadow=500`, finish at `/`, and press Back. Year 7 can be drawn again, and the journal gets a second entry, marked "Replay".

**2. A double tap on a button picks a mushroom that the player never aimed at.** Each begins in meadow 42, with year 1 scored by radius 120 about (506, 585). The two taps are 150 ms apart, on one pixel.

| Screen | Input | Picked |
|-|-|-|
| 320 by 568, touch | In year 2, scroll down 20 pixels and open the journal. Double-tap "Close the journal" at pixel (282, 56). | (920, 45) |
| 568 by 320, touch | Double-tap the middle of "Let a year pass". | (822, 816), in year 2 |
| 1280 by 900, mouse | In year 2, press "New meadow". Double-click "Stay" at pixel (712, 486). | (833, 544) |

- Right: nothing is picked. README.md says that closing the journal "returns you to your game as you left it", and that each year begins with an empty basket. "Stay" should leave the game alone.
- Seen: each gives "Basket: 1 of 8", and the pick is saved. In the second, the mushroom goes before it has come up, behind the "Year 2" screen. It happened at 667 by 375 and 700 by 600 too. With no mushroom in reach, the page says "Hold down and draw a whole ring, without letting go." "Put back" undoes the pick, if the player notices.

### For the owner to decide

- **One tap can cost a game.** Score six years in meadow 7, open `/?meadow=42` in that tab, and tap (450, 73). Back at `/?meadow=7`, it's year 1. README.md says that a pick counts as playing, but the page calls it free and gives no warning, while "New meadow" asks first.
- **A game that the browser won't save is lost in silence.** With the tab's storage full, two scored years were gone after a reload. The game can also fill it alone: with 20,000 positions in each stroke, a finished game came back in year 6. That takes about 20 seconds a stroke from a pointer that reports 1,000 times a second. The journal warns when it can't save, and the game doesn't.
- **Turning a phone sideways hides the meadow's foot.** From 320 by 568 to 568 by 320, 72 of its 320 pixels are off the screen until you scroll. The basket stays in sight. The last session noted this too.
- **A double tap on a mushroom can pick two.** On (491, 466) in year 1 of meadow 42, it takes (516, 465) as well. Each tap follows the ticket's rule.
- **The ticket and the spec clash.** The ticket lets a tap pick any mushroom, and the spec has each ring keep enough to determine its circle. The page keeps the spec's rule, so a refused pick gives away that the mushroom isn't a stray.
