// Plays the page as a person would, with positions given in the meadow's units.
import json
import test_tabs { BrowserTab, TestColor, css, in_row, open_blank_tab, wait }
import ./rules/entry { Entry }
import ./rules/game { Game }
import ./rules/hands { Hand }
import ./rules/record { Record }
import ./rules/ring { Ring }
import ./rules/sample_games { game_after }
import ./rules/sowing { MeadowNumber, sow }
import ./rules/vector { Vector }

// The game's three canvases, and two of those of a game in the journal.
pub const ground = css("main > .game .ground")
pub const canvas = css("#meadow")
pub const air = css("main > .game .air")
pub const old_ground = css(".journal .ground")
pub const old_canvas = css("#old-meadow")

pub const lenses = ["All errors", "Center", "Radius", "Oval", "Shake"]

// The screen is set before the page loads, since a tab that's resized keeps its scroll.
pub fn open_meadow(
  number: MeadowNumber = 42,
  screen: (Int, Int)? = none,
  is_touched: Bool = false,
) -> BrowserTab {
  tab = open_blank_tab()
  if is_touched { tab.add_touch_screen() }
  if screen is some((width, height)) { tab.resize(width, height) }
  visit(tab, "/?meadow={number}")
  tab
}

pub fn visit(tab: BrowserTab, address: Str) {
  tab.visit(address)
  thin_out_frames(tab)
}

pub fn reload(tab: BrowserTab) {
  tab.reload()
  thin_out_frames(tab)
}

// A wait runs every frame, so it's quicker with few. Each page that loads has to be told again.
fn thin_out_frames(tab: BrowserTab) { tab.set_frame_rate(4) }

pub fn ring_in(round: Int, id: Int) -> Ring { sow(42).meadow.seasons[round].rings[id] }

pub fn hand_on(round: Int, id: Int) -> Hand { Hand.on(ring_in(round, id).circle) }

// This is 400 wide and 100 tall, about the center of the first year's ring 3.
pub const long_oval = Hand { center: Vector { x: 658.0, y: 354.0 }, radius: 125.0, stretch: 0.6 }

pub fn pixels_per_unit(tab: BrowserTab) -> F64 { tab.bounding_box(canvas).width / 1000.0 }

// Drags the pointer along a hand's stroke, and keeps the button down.
pub fn hold_stroke(tab: BrowserTab, hand: Hand, steps: Size = 48) {
  scale = pixels_per_unit(tab)
  for i, point in hand.trace(steps: steps) {
    tab.point_at(canvas, point.x * scale, point.y * scale)
    if i == 0 { tab.pointer_down() }
  }
}

pub fn draw(tab: BrowserTab, hand: Hand, steps: Size = 48) {
  hold_stroke(tab, hand, steps: steps)
  tab.pointer_up()
}

pub fn press_at(tab: BrowserTab, x: Int, y: Int) {
  scale = pixels_per_unit(tab)
  tab.point_at(canvas, F64(x) * scale, F64(y) * scale)
  tab.pointer_down()
}

pub fn tap_at(tab: BrowserTab, x: Int, y: Int) {
  press_at(tab, x, y)
  tab.pointer_up()
}

// Makes it the game that the tab keeps. That's much quicker than drawing its strokes smoothly.
pub fn keep_game(tab: BrowserTab, number: MeadowNumber, game: Game) {
  tab.store(:session, "fairy-ring-game", json.encode(Record.of(number, game)))
}

// Opens the review of the last of these strokes.
pub fn load_review(tab: BrowserTab, hands: [Hand], number: MeadowNumber = 42) {
  keep_game(tab, number, game_after(hands, number: number))
  reload(tab)
}

pub fn scores(tab: BrowserTab) -> List<Text> { tab.texts(css(".years b")) }

// What the basket says while it's empty.
pub const hint = "Tap a mushroom to pick it. It’s free."

pub fn basket(tab: BrowserTab) -> Text { tab.texts(css(".basket :is(p, button)")).join(" | ") }

pub fn holding(count: Int) -> Text { "Basket: {count} of 8 | Put back" }

// What's painted over the ground at a point.
pub fn color_at(tab: BrowserTab, point: Vector) -> TestColor {
  scale = pixels_per_unit(tab)
  tab.color_at(canvas, point.x * scale, point.y * scale)
}

// Whether a mushroom is painted there, once they've all come up.
pub fn stands(tab: BrowserTab, x: Int, y: Int) -> Bool {
  wait(2s)
  color_at(tab, Vector { x: F64(x), y: F64(y) }).a == 255
}

// What a canvas shows at these places in the meadow. The ground tells where a close-up has got to.
pub fn colors_at(tab: BrowserTab, layer: Str, places: [Vector]) -> List<TestColor> {
  whole = tab.bounding_box(if layer == old_canvas { old_ground } else { ground })
  frame = tab.bounding_box(layer)
  corner = Vector { x: whole.x - frame.x, y: whole.y - frame.y }
  places.map(place => {
    pixel = corner + place * (whole.width / 1000.0)
    tab.color_at(layer, pixel.x, pixel.y)
  })
}

// No part of the one is further from the other's than `tolerance`, out of 255.
pub fn is_like(one: TestColor, other: TestColor, tolerance: Int = 2) -> Bool {
  gaps = [one.r - other.r, one.g - other.g, one.b - other.b, one.a - other.a]
  gaps.all(gap => gap.abs() <= tolerance)
}

// Chooses one of a review's five views, and waits for it to be painted.
pub fn choose(tab: BrowserTab, lens: Str) {
  tab.click(css("[role=tab]", showing: lens))
  wait(250ms)
}

// Opens a meadow in its seventh year, after the first six of these strokes.
pub fn load_last_year(tab: BrowserTab, number: MeadowNumber, hands: [Hand]) {
  var game = game_after(hands[..6], number: number)
  game.advance()
  keep_game(tab, number, game)
  visit(tab, "/?meadow={number}")
}

// Only the last stroke is drawn on the page. In 60 steps, it scores as a smooth one does.
pub fn finish_game(tab: BrowserTab, number: MeadowNumber, hands: [Hand], steps: Size = 60) {
  load_last_year(tab, number, hands)
  draw(tab, hands[6], steps: steps)
}

// Every entry that's in the browser's storage, newest first.
pub fn stored_games(tab: BrowserTab) -> List<Entry> {
  keys = tab.stored_keys(:local).filter(key => key.starts_with("fairy-ring-journal/"))
  keys.map(key => json.decode<Entry>(tab.stored(:local, key) else "")).sorted_by(it => -it.serial)
}

pub fn store_games(tab: BrowserTab, entries: [Entry]) {
  for entry in entries {
    tab.store(:local, "fairy-ring-journal/{entry.id}", json.encode(entry))
  }
}

// What the open journal lists.
pub fn rows(tab: BrowserTab) -> List<Text> { tab.texts(css(".entry")) }

pub fn forget(tab: BrowserTab, total: Int) {
  tab.click(in_row("{total}", css(".icon")))
  tab.click("Forget")
}
