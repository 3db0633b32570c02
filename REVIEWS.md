# Reviews

Five of these findings have since been fixed: Back, the double tap on a button, the tap that cost a game, the ending's false habit, and scrolling during a stroke. README.md gives the rest as they stand today, most of them under "Limits".

## 2027-01-08, at f24471f

I drove the built page in Chromium, with a mouse and by emulated touch. Places are in the meadow's units, unless they're called pixels.

These all came out right:
- Twelve games in six meadows, with 754 taps, "Put back" and reloads, against a separate model of the picks, the refusals, the best fit and the score. The journal then had all 84 reviews as they first were.
- The basket in every year, on 16 screens. A picked mushroom's chime, which is gone.
- Two tabs in one meadow, an entry that's cut short, one with impossible picks, odd meadow numbers in a link, and strokes of 12,000 positions.

### Bugs, worst first

**1. The browser's Back button shows an older state of the game, and the next move there loses the later years.**
- Input: in one tab, open `/?meadow=42` and score years 1 and 2. Open `/`, as a bookmark would, which resumes that game, and score years 3 to 6. Press Back, tap (914, 642), and reload. Exact circles will do: radius 120 about (506, 585), 172 about (503, 416), 155 about (336, 648), 166 about (658, 354), 230 about (672, 547) and 208 about (338, 512).
- Right: Back shows year 7 with six scores. README.md says that a tab keeps the game that was last played in it "through a reload or a visit elsewhere", and that a reload loses no finished ring.
- Seen: Back shows year 3 with two scores. The tap picks a mushroom, and after the reload four scored years are gone, with no warning. Forward still shows the six until it's reloaded. Back also shows year 3 if you leave for another page, open the same link again, play on, and go back twice.
- In the same way, a game is entered twice. Score six years at `/?meadow=500`, finish at `/`, and press Back. Year 7 can be drawn again, and the journal gets a second entry, marked "Replay".

**2. A double tap on a button picks a mushroom that the player never aimed at.** Each begins in meadow 42, with year 1 scored by radius 120 about (506, 585). The two taps are 150 ms apart, on one pixel.

| Screen | Input | Picked |
|-|-|-|
| 320 by 568, touch | In year 2, scroll down 20 pixels and open the journal. Double-tap "Close the journal" at pixel (282, 56). | (920, 45) |
| 568 by 320, touch | Double-tap the middle of "Let a year pass". | (822, 816), in year 2 |
| 1280 by 900, mouse | In year 2, press "New meadow". Double-click "Stay" at pixel (712, 486). | (833, 544) |

- Right: nothing is picked. README.md says that closing the journal "returns you to your game as you left it", and that each year begins with an empty basket. "Stay" should leave the game alone.
- Seen: each gives "Basket: 1 of 8", and the pick is saved. In the second, the mushroom goes before it has come up, behind the "Year 2" screen. It happened at 667 by 375 and 700 by 600 too. With no mushroom in reach, the page says "Hold down and draw a whole ring, without letting go." "Put back" undoes the pick, if the player notices.

### For the owner to decide

- **One tap can cost a game.** Score six years in meadow 7, open `/?meadow=42` in that tab, and tap (450, 73). Back at `/?meadow=7`, it's year 1. README.md says that a pick counts as playing, but the page calls it free and gives no warning, while "New meadow" asks first.
- **A game that the browser won't save is lost in silence.** With the tab's storage full, two scored years were gone after a reload. The game can also fill it alone: with 20,000 positions in each stroke, a finished game came back in year 6. That takes about 20 seconds a stroke from a pointer that reports 1,000 times a second. The journal warns when it can't save, and the game doesn't.
- **Turning a phone sideways hides the meadow's foot.** From 320 by 568 to 568 by 320, 72 of its 320 pixels are off the screen until you scroll. The basket stays in sight. The last session noted this too.
- **A double tap on a mushroom can pick two.** On (491, 466) in year 1 of meadow 42, it takes (516, 465) as well. Each tap follows the ticket's rule.
- **The ticket and the spec clash.** The ticket lets a tap pick any mushroom, and the spec has each ring keep enough to determine its circle. The page keeps the spec's rule, so a refused pick gives away that the mushroom isn't a stray.

## 2027-01-08, at d8d5fd8

A second look at the same code, where the first didn't go. I drove the built page in Chromium, with a mouse and an emulated pen and touch. The two bugs above still stand, since no code has changed. I found three small ones, and no other way to lose a saved game.

These all came out right:
- Games saved by three older builds (af86e31, 8577f59 and 78a5a69) resume with their scores. A tab of the last of those, left open, shares the journal with a new one.
- After Back, the best total and an open journal are up to date with what another tab did meanwhile.
- A double tap on an entry's bin never forgets it, on five phones. Holding Enter on "New meadow" doesn't leave. Escape goes back one step in the journal, even with nothing focused.
- Whole games with storage blocked, and in eleven time zones, some of them malformed. Reduced motion, and 100 visits to old reviews, which left nothing running.
- Strokes by pen, counterclockwise, three times round, zoomed in, and with a right click partway. Closed and open ones that end in a flick.
- In year 7 of 150 meadows, 2,700 circles through an arc's two ends, up to 20% too small or large, all went to their own rings. That was by `stet eval`. The costliest meadow to grow, 3938, opens in 1.5 seconds at a quarter of the speed.

### Bugs, worst first

**1. The ending names a habit that the player doesn't have, and the journal contradicts it.**
- Input: with an empty journal, play meadow 42 with exact circles: radius 108 about (506, 585), 189.2 about (503, 416), 139.5 about (336, 648), 182.6 about (658, 354), 207 about (672, 547), 228.8 about (338, 512) and 247 about (524, 720). Three are 10% small, three are 10% large, and the last is true.
- Right: the advice names neither way, since the rings lean neither way.
- Seen: the ending says "Mistaken radii cost you most: 60 points. Your rings run large." The journal, whose only game this is, says "Your rings run true to size".
- It needn't be a tie. Draw the last one 10% small too, which is case 4 of the journal's ticket. Progress says "Your rings run true to size", as that ticket asks, and choosing the game just below it says "Your rings run small."

**2. In high contrast, the journal's chart is blank.**
- Input: finish that game, and open the journal with `forced-colors: active`, which Windows' contrast themes set. I emulated it, both light and dark.
- Right: a bar for the 60 points lost. README.md says that the chart has each first play's four costs.
- Seen: the axes' labels and no bars, as if nothing was lost, with one game or with 30. The legend's four swatches are all one color, and so are a review's, though its diagram keeps its colors. The figures are still there.

**3. A circle that README.md says doesn't count is scored, depending on where it begins.**
- Input: in year 1 of meadow 42, draw radius 68 about (700, 354), which passes through the chanterelles' arc. Begin at (632, 354).
- Right: it's refused. README.md says that "a circle through the arc that's 38% too small or more" doesn't count.
- Seen: it uses up the year, and scores 23, with "38.8% too small". Begun at (768, 354), it's refused. From 40%, it's refused either way. The rule of 270° in one stretch is kept, so it may be the sentence that's wrong.

### For the owner to decide

- **Scrolling during a stroke spoils it, and it's still scored.** At 1366 by 625, the page can scroll 22 pixels. Turn the wheel halfway round radius 111 about (658, 354), and a true circle on the screen scores 54. At 1280 by 560, a scroll of 40 pixels makes it 0. Turning an emulated phone before lifting the finger gave 0 too.
- **A resting hand blocks the pen, in silence.** With a touch held on the meadow, a whole ring by pen is ignored. Lifting the hand then counts as a tap, and picked (854, 833), where it lay. A real tablet may reject the palm first.
- **Without HTTPS, a slow page charges its own corners to the player.** That same true circle scores 99 when it spans 30 frames, 96 over 15, and 87 over 8, mostly as shake. In a secure page, it's 100 each time. README.md names this gap only for travel.
- **A trembling tap isn't a tap.** At 390 by 844, press on (450, 73), and waver by one pixel 20 times. That adds up to 40 units, so nothing is picked, and the page says "That went 0% of the way around."
