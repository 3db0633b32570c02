import test_tabs { BrowserTab, css, role, wait }
import ./player {
  air, basket, canvas, color_at, draw, hand_on, hint, hold_stroke, holding, load_review,
  open_meadow, pixels_per_unit, press_at, reload, ring_in, scores, stands, tap_at,
}
import ./rules/grid { Spot }
import ./rules/hands { Hand, circle }
import ./rules/ring { Species }
import ./rules/sample_games { the_seven }
import ./rules/sowing { sow }
import ./rules/vector { Vector }

with test_tabs

test "each mushroom is painted in its place, and next year the finished ring's are gone" {
  tab = open_meadow()
  wait(2s)
  seasons = sow(42).meadow.seasons
  for spot in ring_in(0, 3).mushrooms + seasons[0].strays.map(stray => stray.spot) {
    expect color_at(tab, Vector.at(spot)).a == 255
  }

  draw(tab, hand_on(0, 3), steps: 12)
  tab.click("Let a year pass")
  wait(2s)
  for ring in seasons[1].rings {
    expect (color_at(tab, Vector.at(ring.mushrooms[0])).a == 255) == (ring.id != 3)
  }
}

// Names the kind whose cap is nearest in color to what's painted there.
fn kind_seen_at(tab: BrowserTab, spot: Spot) -> Species? {
  // This misses a cap's sheen, and a fly agaric's spots.
  seen = color_at(tab, Vector.at(spot) + Vector { x: 2.5, y: -1.0 })
  Species.all.min_by(species => {
    (r, g, b) = match species {
      :fly_agaric => (238, 84, 70)
      :champignon => (244, 230, 200)
      :blewit => (184, 146, 240)
      :chanterelle => (250, 184, 62)
      :roundhead => (104, 212, 226)
    }

    (Int(seen.r) - r).abs() + (Int(seen.g) - g).abs() + (Int(seen.b) - b).abs()
  })
}

test "each mushroom is painted as its own kind" {
  tab = open_meadow()
  wait(2s)
  season = sow(42).meadow.seasons[0]
  for ring in season.rings { expect kind_seen_at(tab, ring.mushrooms[0]) == ring.species }
  for stray in season.strays { expect kind_seen_at(tab, stray.spot) == stray.species }
}

test "a stroke of 269 degrees is refused, and one of 271 is scored" {
  set_time_limit(2m)
  tab = open_meadow()
  draw(tab, Hand { ..hand_on(0, 3), to: 269.0 }, steps: 36)
  expect tab.texts(role(:alert))
    == ["That went 74% of the way around. It takes 75% to count, so try again."]
  draw(tab, Hand { ..hand_on(0, 3), to: 271.0 }, steps: 36)
  expect scores(tab) == ["100"]
}

test "a ring that's traced exactly gets full marks, and then the meadow ages" {
  tab = open_meadow()
  draw(tab, hand_on(0, 3))
  expect scores(tab) == ["100"]
  tab.click("Let a year pass")
  expect tab.texts(css("h2")) == ["Year 2 of 7"]
  expect tab.name_of(canvas) == "A meadow with 8 broken rings of mushrooms"
}

test "a stroke that stops short is explained, and costs nothing" {
  set_time_limit(2m)
  tab = open_meadow()
  draw(tab, Hand { ..hand_on(0, 3), to: 255.0 })
  expect tab.texts(role(:alert))
    == ["That went 70% of the way around. It takes 75% to count, so try again."]
  expect scores(tab).is_empty()
  draw(tab, hand_on(0, 3))
  expect scores(tab) == ["100"] and not tab.is_visible(role(:alert))
}

test "a loop that marks the center is explained, and costs nothing" {
  tab = open_meadow()
  draw(tab, Hand { ..hand_on(0, 3), radius: 10.0 }, steps: 8)
  expect tab.texts(role(:alert))
    == ["That goes too near the center of the ring it fits best. Follow the arc’s own curve."]
  expect scores(tab).is_empty()
}

test "a loop beside the center is explained until Escape is pressed, and costs nothing" {
  set_time_limit(2m)
  tab = open_meadow()
  draw(tab, circle(60.0, 769.0, 354.0))
  expect tab.texts(role(:alert))
    == ["That loop misses the center of the ring it fits best. Follow the arc’s own curve."]
  expect tab.is_visible("Year 1 of 7")
  tab.press("escape")
  expect not tab.is_visible(role(:alert))
  draw(tab, circle(111.0, 658.0, 354.0))
  expect scores(tab) == ["100"]
}

test "a finished ring's flowers can't be drawn again, even after a reload" {
  set_time_limit(2m)
  tab = open_meadow()
  first = circle(111.0, 658.0, 354.0)
  draw(tab, first)
  tab.click("Let a year pass")
  reload(tab)
  draw(tab, first)
  expect tab.texts(role(:alert))
    == ["That ring has already gone to flower. Pick an arc of mushrooms."]
  wait(6s)
  expect not tab.is_visible(role(:alert))

  flower = first.trace()[0] * pixels_per_unit(tab)
  tab.finger_down(canvas, flower.x, flower.y)
  tab.finger_up()
  expect tab.texts(role(:alert)) == ["Hold down and draw a whole ring, without letting go."]
  draw(tab, circle(140.0, 506.0, 585.0))
  expect scores(tab) == ["100", "100"]
}

test "a click is told to hold down and draw" {
  tab = open_meadow()
  tab.right_click(canvas)
  expect not tab.is_visible(role(:alert))
  tab.click(canvas)
  expect tab.texts(role(:alert)) == ["Hold down and draw a whole ring, without letting go."]
}

test "on a phone, a refusal doesn't go on hiding the meadow" {
  tab = open_meadow()
  tab.resize(360, 640)
  tab.tap(canvas)
  expect tab.is_visible(css(".refusal"))
  wait(6s)
  expect not tab.is_visible(css(".refusal"))
}

test "every refusal is explained for five seconds, even right after another, and its line stays" {
  set_time_limit(2m)
  tab = open_meadow()
  exact = hand_on(0, 3)
  short = Hand { ..exact, to: 200.0 }
  for hand in [Hand { ..exact, radius: 1.0 }, Hand { ..exact, radius: 10.0 }, short, short] {
    draw(tab, hand, steps: 8)
    wait(4s)
    expect tab.is_visible(role(:alert))
  }

  wait(1.5s)
  expect not tab.is_visible(role(:alert))
  start = short.trace()[0] * pixels_per_unit(tab)
  expect tab.color_at(air, start.x, start.y).a > 0
}

test "a stroke shows as it's drawn, and lights the mushrooms that it touches" {
  tab = open_meadow()
  hold_stroke(tab, hand_on(0, 3), steps: 16)
  wait(500ms)
  scale = pixels_per_unit(tab)
  drawn = hand_on(0, 3).trace(steps: 16)[4] * scale
  expect tab.color_at(air, drawn.x, drawn.y).a > 200
  for id in [3, 0] {
    cap = Vector.at(ring_in(0, id).mushrooms[2]) * scale
    expect (tab.color_at(air, cap.x + 4.0, cap.y).a == 255) == (id == 3)
  }
}

test "Escape takes back a stroke that's under way" {
  tab = open_meadow()
  hold_stroke(tab, hand_on(0, 3))
  tab.press("escape")
  tab.pointer_up()
  expect scores(tab).is_empty() and not tab.is_visible(role(:alert))
}

test "a second stroke in the same year is ignored" {
  set_time_limit(2m)
  tab = open_meadow()
  draw(tab, hand_on(0, 3))
  draw(tab, Hand { ..hand_on(0, 4), stretch: 0.1 })
  expect scores(tab) == ["100"]
}

test "a second finger neither joins nor ends a stroke, and a phone call drops it" {
  set_time_limit(4m)
  is_interrupted = each(false, true)
  tab = open_meadow()
  scale = pixels_per_unit(tab)
  for i, point in hand_on(0, 3).trace(steps: 48) {
    if i == 0 { tab.finger_down(canvas, point.x * scale, point.y * scale) }
    tab.finger_move(canvas, point.x * scale, point.y * scale)
    if i == 10 {
      tab.finger_down(canvas, 20.0, 20.0, finger: 2)
      tab.finger_move(canvas, 90.0, 20.0, finger: 2)
      tab.finger_up(finger: 2)
    }
  }

  if is_interrupted {
    tab.cancel_touch()
    expect scores(tab).is_empty()
    draw(tab, hand_on(0, 4))
  } else {
    tab.finger_up()
  }

  expect scores(tab) == ["100"]
}

const moved = "The meadow moved while you were drawing. That cost nothing, so try again."

test "the wheel doesn't scroll the page during a stroke, and does afterwards" {
  set_time_limit(2m)
  tab = open_meadow(screen: (1366, 625))
  (before, scale) = (tab.bounding_box(canvas), pixels_per_unit(tab))
  for i, point in hand_on(0, 3).trace(steps: 48) {
    tab.point_at(canvas, point.x * scale, point.y * scale)
    if i == 0 { tab.pointer_down() }
    if i == 24 {
      tab.scroll_by(canvas, 0.0, 100.0)
      expect tab.bounding_box(canvas) == before
    }
  }

  tab.pointer_up()
  expect scores(tab) == ["100"]
  tab.click("Let a year pass")
  tab.scroll_by(canvas, 0.0, 100.0)
  expect tab.bounding_box(canvas).y < before.y
}

test "turning a phone before the finger is lifted takes the stroke back, and says why" {
  set_time_limit(2m)
  tab = open_meadow(screen: (390, 844), is_touched: true)
  scale = pixels_per_unit(tab)
  for i, point in hand_on(0, 3).trace(steps: 8) {
    if i == 0 { tab.finger_down(canvas, point.x * scale, point.y * scale) }
    tab.finger_move(canvas, point.x * scale, point.y * scale)
  }

  tab.resize(844, 390)
  tab.finger_up()
  expect scores(tab) == [] and tab.texts(role(:alert)) == [moved] and tab.is_visible("Year 1 of 7")
  draw(tab, hand_on(0, 3))
  expect scores(tab) == ["100"]
}

// What may happen while the pointer is down.
type Upset = wheel | key | resize(width: Int, height: Int) | resize_and_back

// Returns whether the meadow was ever seen to move.
fn upset(tab: BrowserTab, how: Upset) -> Bool {
  before = tab.bounding_box(canvas)
  match how {
    :wheel => tab.scroll_by(canvas, 0.0, 40.0)
    :key => tab.press("down")
    :resize(width, height) => tab.resize(width, height)
    :resize_and_back => tab.resize(1000, 500)
  }

  wait(500ms)
  has_moved = tab.bounding_box(canvas) != before
  if how is :resize_and_back { tab.resize(1366, 625) }
  has_moved
}

test "a stroke or a tap counts just when the meadow has held still, and otherwise the page says so" {
  set_time_limit(6m)
  (width, height, how, moves) = each(
    (1366, 625, Upset.key, true),
    (1366, 625, Upset.wheel, false),
    (1366, 625, Upset.resize(1364, 625), true),
    (1366, 625, Upset.resize(1366, 600), true),
    (1366, 625, Upset.resize_and_back, true),
    (320, 568, Upset.resize(320, 600), false),
    (320, 568, Upset.resize(568, 320), true),
  )
  is_tap = each(false, true)
  tab = open_meadow(screen: (width, height))
  if is_tap { press_at(tab, 450, 73) } else { hold_stroke(tab, hand_on(0, 3), steps: 8) }
  expect upset(tab, how) == moves
  tab.pointer_up()

  counted = tab.texts(css(".years b, .basket b"))
  if moves {
    expect counted == [] and tab.texts(role(:alert)) == [moved]
    reason = tab.bounding_box(role(:alert))
    expect reason.y >= 0.0
      and reason.y + reason.height <= F64(if how is :resize(_, tall) { tall } else { height })
  } else {
    expect counted == [if is_tap { "Basket: 1 of 8" } else { "85" }]
      and not tab.is_visible(role(:alert))
  }
}

// Taps a pixel of the window, where the target has to be uppermost.
fn tap_pixel(tab: BrowserTab, target: Str, pixel: Vector, is_touched: Bool) {
  box = tab.bounding_box(target)
  if is_touched {
    tab.finger_down(target, pixel.x - box.x, pixel.y - box.y)
    tab.finger_up()
  } else {
    tab.point_at(target, pixel.x - box.x, pixel.y - box.y)
    tab.pointer_down()
    tab.pointer_up()
  }
}

fn double_tap(tab: BrowserTab, button: Str, pixel: Vector, is_touched: Bool) {
  tap_pixel(tab, button, pixel, is_touched)
  wait(150ms)
  tap_pixel(tab, canvas, pixel, is_touched)
}

fn middle_of(tab: BrowserTab, target: Str) -> Vector {
  box = tab.bounding_box(target)
  Vector { x: box.x + box.width / 2.0, y: box.y + box.height / 2.0 }
}

fn pixel_of(tab: BrowserTab, x: Int, y: Int) -> Vector {
  box = tab.bounding_box(canvas)
  Vector { x: box.x, y: box.y } + Vector { x: F64(x), y: F64(y) } * pixels_per_unit(tab)
}

fn review_year_1(width: Int, height: Int, is_touched: Bool) -> BrowserTab {
  tab = open_meadow(screen: (width, height), is_touched: is_touched)
  load_review(tab, the_seven(42)[..1])
  tab
}

fn is_untouched(tab: BrowserTab) -> Bool {
  tab.is_visible("Year 2 of 7") and basket(tab) == hint and not tab.is_visible(role(:alert))
}

test "a double tap that lets a year pass picks nothing" {
  set_time_limit(2m)
  tab = review_year_1(568, 320, true)
  double_tap(tab, "Let a year pass", middle_of(tab, "Let a year pass"), true)
  expect is_untouched(tab)
}

test "a double tap that closes the journal picks nothing" {
  set_time_limit(2m)
  tab = review_year_1(320, 568, true)
  tab.press("enter")
  tab.scroll_by(canvas, 0.0, 20.0)

  // A step that aims at the button would first scroll all of it into sight.
  tab.fire_event("Journal", "click")
  wait(1s)
  double_tap(tab, "Close the journal", Vector { x: 282.0, y: 56.0 }, true)
  expect is_untouched(tab)
}

test "a double click on \"Stay\" picks nothing, and a click a second later does" {
  set_time_limit(2m)
  tab = review_year_1(1280, 900, false)
  tab.press("enter")
  tab.click("New meadow")
  wait(1s)
  double_tap(tab, "Stay", pixel_of(tab, 833, 544), false)
  expect is_untouched(tab)
  wait(1s)
  tap_at(tab, 833, 544)
  expect basket(tab) == holding(1) and not stands(tab, 833, 544)
}

test "a tap does nothing just when it's within half a second and 30 pixels of a button's press" {
  set_time_limit(6m)
  (delay, across, down, is_ignored) = each(
    (0ms, 0.0, 30.0, true),
    (490ms, -8.0, 28.0, true),
    (510ms, 0.0, 29.0, false),
    (150ms, -11.0, 28.0, false),
  )
  is_touched = each(false, true)
  tab = open_meadow(screen: (320, 568), is_touched: is_touched)

  // This button stays where it is, just above the meadow.
  box = tab.bounding_box("Mute")
  pressed = Vector { x: (box.x + 10.0).round(), y: (box.y + box.height - 2.0).round() }
  tap_pixel(tab, "Mute", pressed, is_touched)
  wait(delay)
  before = tab.screen()
  tap_pixel(tab, canvas, pressed + Vector { x: across, y: down }, is_touched)
  expect (tab.screen() == before) == is_ignored
}

// Presses "Stay" over (833, 544) in year 2.
fn stay(tab: BrowserTab, held_for: Duration = 0s) {
  tab.click("New meadow")
  (pixel, box) = (pixel_of(tab, 833, 544), tab.bounding_box("Stay"))
  tab.point_at("Stay", pixel.x - box.x, pixel.y - box.y)
  tab.pointer_down()
  wait(held_for)
  tab.pointer_up()
  wait(150ms)
}

test "a button's second tap leaves everything as it was, however slow either press is" {
  set_time_limit(4m)
  (first, second, is_moved) = each((1s, 0s, false), (0s, 1s, false), (0s, 0s, true))
  tab = review_year_1(1280, 900, false)
  tab.press("enter")
  short = Hand { ..the_seven(42)[1], to: 200.0 }
  draw(tab, short, steps: 8)
  wait(6s)
  before = tab.screen()

  stay(tab, held_for: first)
  press_at(tab, 833, 544)
  wait(second)
  if is_moved { tab.resize(1278, 900) }
  tab.pointer_up()
  wait(500ms)
  start = short.trace()[0] * pixels_per_unit(tab)
  expect tab.screen() == before and tab.color_at(air, start.x, start.y).a > 0
}

test "a real stroke counts, though it begins just where and when a button's second tap would" {
  set_time_limit(2m)
  tab = review_year_1(1280, 900, false)
  tab.press("enter")
  stay(tab)
  scale = pixels_per_unit(tab)
  press_at(tab, 833, 544)
  for point in the_seven(42)[1].trace(steps: 12) {
    tab.point_at(canvas, point.x * scale, point.y * scale)
  }

  tab.pointer_up()
  expect scores(tab).size == 2
}
