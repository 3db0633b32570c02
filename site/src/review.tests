import test_tabs { BoundingBox, BrowserTab, css, role, wait }
import ./player {
  canvas, choose, color_at, draw, ground, hand_on, load_review, long_oval, old_canvas, open_meadow,
  ring_in,
}
import ./rules/attempt { Attempt }
import ./rules/camera { Camera }
import ./rules/hands { Hand, circle }
import ./rules/vector { Vector }

with test_tabs

// This is 12% of a radius too high, 8% too large, and 1.05 / 0.95 as wide as it's tall.
fn faulty_hand() -> Hand {
  exact = hand_on(0, 7)
  center = exact.center - Vector { y: 0.12 * exact.radius }
  Hand { center, radius: 1.08 * exact.radius, stretch: 0.05 }
}

test "each kind of error is listed with its size and its cost" {
  set_time_limit(2m)
  tab = open_meadow()
  draw(tab, faulty_hand(), steps: 90)
  expect tab.texts(css(".verdict"))
    == ["75 A fair ring A ring of {ring_in(0, 7).mushrooms.size} wood blewits"]
  expect tab.texts(role(:tab)) == [
    "All errors Your eye lost 20, and your hand 5 −25",
    "Center 12.0% of a radius too high −12",
    "Radius 8.0% too large −8",
    "Oval 10.5% wider than tall −5",
    "Shake Perfectly steady 0",
  ]
}

test "the README's first year goes as it says" {
  set_time_limit(2m)
  tab = open_meadow()
  load_review(tab, [circle(111.0, 658.0, 354.0)])
  expect tab.texts(css(".verdict")) == ["100 Fairy-made A ring of 16 chanterelles"]
  load_review(tab, [circle(99.9, 669.1, 354.0)])
  expect tab.texts(css(".verdict")) == ["80 Fit for dancing A ring of 16 chanterelles"]
  expect tab.texts(role(:tab))[1..] == [
    "Center 10.0% of a radius to the right −10",
    "Radius 10.0% too small −10",
    "Oval Perfectly round 0",
    "Shake Perfectly steady 0",
  ]
}

test "each verdict is given from its least score to its greatest" {
  set_time_limit(6m)
  (percent, score, title) = each(
    (7.0, "93", "Fairy-made"),
    (8.0, "92", "Fit for dancing"),
    (20.0, "80", "Fit for dancing"),
    (21.0, "79", "A fair ring"),
    (35.0, "65", "A fair ring"),
    (36.0, "64", "A stumbling dance"),
    (60.0, "40", "A stumbling dance"),
    (61.0, "39", "Pixie-led"),
  )
  tab = open_meadow()
  draw(tab, circle(111.0 * (1.0 + percent / 100.0), 658.0, 354.0), steps: 60)
  expect tab.texts(css(".verdict :is(strong, h2)")) == [score, title]
}

test "a score of 0 has no line about sharing if its errors come to just 100" {
  // This is 10% off center and 15% too large, and two and a half times as wide as it's tall.
  exact = hand_on(0, 3)
  center = exact.center + Vector { x: 0.1 * exact.radius }
  tab = open_meadow()
  load_review(tab, [Hand { center, radius: 1.15 * exact.radius, stretch: 3.0 / 7.0 }])
  expect tab.texts(css(".cost")) == ["−100", "−10", "−15", "−75", "0"]
  expect tab.texts(css(".verdict strong")) == ["0"] and tab.count(css(".sharing")) == 0
}

fn close_up() -> Camera {
  Camera.close_on(Attempt(faulty_hand().stroke(), [ring_in(0, 7)]).outcome())
}

// Names the color that's a number of radii below the true center. This ring has no mushrooms there.
fn tint(tab: BrowserTab, radii: F64) -> Text {
  exact = hand_on(0, 7)
  camera = close_up()
  point = exact.center + Vector { y: radii * exact.radius }
  color = color_at(tab, (point - camera.corner) * camera.zoom())
  match (color.r, color.g, color.b) {
    (255, 210, 94) => "gold"
    (255, 253, 244) => "white"
    (r, _, b) if b > r + 50 => "blue"
    (r, _, b) if r > b + 50 => "orange"
    else => "dark"
  }
}

test "the diagram marks both centers, and shows each error where it lies" {
  tab = open_meadow()
  draw(tab, faulty_hand())
  wait(4s)
  expect [0.0, -0.12, 1.0].map(radii => tint(tab, radii)) == ["gold", "white", "gold"]

  // The ground moves with the close-up, to within two pixels.
  (whole, frame) = (tab.bounding_box(ground), tab.bounding_box(canvas))
  hidden = Vector { x: frame.x - whole.x, y: frame.y - whole.y }
  expect hidden.distance_to(close_up().corner * (frame.width / close_up().side)) < 2.0

  // At the bottom, the ring is moved in from 1 radius to 0.88, and then widened to 0.96.
  choose(tab, "Center")
  expect [0.85, 0.93, 0.95, 1.06].map(radii => tint(tab, radii)) == ["dark", "blue", "blue", "dark"]
  tab.press("down")
  wait(500ms)
  expect [0.85, 0.93, 0.98].map(radii => tint(tab, radii)) == ["dark", "orange", "dark"]
}

test "Enter goes on to the next year, whose review starts with all the errors" {
  tab = open_meadow()
  draw(tab, hand_on(0, 7), steps: 12)
  tab.press("enter")
  draw(tab, hand_on(1, 4), steps: 12)
  choose(tab, "Oval")
  expect tab.has_text(role(:tabpanel), "your stroke smoothed out")
  tab.click("Let a year pass")
  draw(tab, hand_on(2, 5), steps: 12)
  expect tab.has_text(role(:tabpanel), "Gold is the true ring")
}

test "Enter goes on after a look at one kind of error" {
  tab = open_meadow()
  draw(tab, hand_on(0, 7), steps: 8)
  choose(tab, "Oval")
  tab.press("enter")
  expect tab.texts(css("h2")) == ["Year 2 of 7"]
}

test "Enter goes on after a click anywhere in the review, or beside it" {
  set_time_limit(2m)
  tab = open_meadow()
  draw(tab, hand_on(0, 7), steps: 8)
  tab.click(css(each("#meadow", "h1", ".years", ".verdict", "[role=tabpanel]")))
  tab.press("enter")
  expect tab.texts(css("h2")) == ["Year 2 of 7"]
}

test "Enter on another button presses that, and leaves the review in place" {
  tab = open_meadow()
  draw(tab, hand_on(0, 7), steps: 8)
  tab.press_in("Mute", "enter")
  tab.press_in("New meadow", "enter")
  tab.press_in("Stay", "enter")
  expect tab.is_visible("Unmute") and tab.is_visible("Let a year pass")
}

// What every review has to show at once, and how many there are of each.
const essentials = [
  (".stage [role=img]", 1),
  (".verdict strong", 1),
  (".finding > div", 5),
  (".cost", 5),
  (".primary", 1),
]

// Names those that are missing, off the screen or covered.
pub fn out_of_sight(tab: BrowserTab, width: Int, height: Int, is_old: Bool = false) -> List<Text> {
  within = if is_old { ".journal" } else { "main" }
  var boxes = List<(Text, BoundingBox)>(), hidden = List<Text>()
  for (selector, count) in essentials {
    found = tab.bounding_boxes(css("{within} {selector}"))
      .filter(box => box.width > 0.0 and box.height > 0.0)
    if found.size != count { hidden.push("{selector} is missing") }
    for i, box in found { boxes.push(("{selector} {i + 1}", box)) }
  }

  for (name, box) in boxes {
    (right, bottom) = (box.x + box.width, box.y + box.height)
    if min(box.x, box.y).round() < 0.0 or right > F64(width) or bottom > F64(height) {
      hidden.push("{name} is off the screen")
    }

    if boxes.any(((other_name, other)) => other_name != name and other.overlaps(box)) {
      hidden.push("{name} overlaps another")
    }
  }

  hidden
}

test "on a small phone, a review shows every kind's cost, and the next meadow is as large as ever" {
  set_time_limit(2m)
  (width, height, side) = each((320, 568, 304.0), (800, 390, 336.0))
  tab = open_meadow()
  tab.resize(width, height)
  expect tab.bounding_box(css("#meadow")).width == side

  load_review(tab, [circle(122.1, 669.1, 354.0)])
  expect tab.texts(css(".verdict strong, .cost")) == ["80", "−20", "−10", "−10", "0", "0"]
  expect out_of_sight(tab, width, height) == []

  load_review(tab, [long_oval])
  expect tab.texts(css(".verdict strong, .cost")) == ["0", "−100", "0", "−8", "−92", "0"]
  expect out_of_sight(tab, width, height) == []

  tab.click("Let a year pass")
  expect tab.bounding_box(css("#meadow")).width == side
}

pub const wordiest_hand = Hand {
  center: Vector { x: 670.0, y: 366.0 },
  radius: 130.0,
  stretch: 0.5,
  tilt: 45.0,
  tremor: 0.1,
}

pub fn cramped_screens(tab: BrowserTab, is_old: Bool = false) -> List<Text> {
  var cramped = List<Text>()
  for width in [320, 360, 414, 568, 640, 752, 753, 1024] {
    for height in [320, 360, 390, 480, 568, 640, 641, 720, 721, 900] {
      if width < 568 and height < 568 { continue }
      tab.resize(width, height)
      fits = out_of_sight(tab, width, height, is_old: is_old).is_empty()
        and tab.bounding_box(if is_old { old_canvas } else { canvas }).width >= 160.0
        and not tab.overflows_horizontally(css("html, .journal"))
      if not fits { cramped.push("{width} by {height}") }
    }
  }

  cramped
}

test "the wordiest review fits any screen from a small phone's up, held either way" {
  set_time_limit(4m)

  // The buttons are larger on a touch screen.
  tab = open_meadow(is_touched: each(false, true))
  load_review(tab, [wordiest_hand])
  expect tab.is_visible("15.3% of a radius down and right") and tab.is_visible(css(".sharing"))
  expect cramped_screens(tab) == []
}

test "a review comes into sight, though the page was scrolled for the stroke" {
  set_time_limit(2m)
  (width, height) = each((320, 568), (800, 390))
  tab = open_meadow()
  tab.resize(width, height)
  tab.scroll_by(css("#meadow"), 0.0, 100.0)
  expect tab.bounding_box(css("#meadow")).y < -20.0
  draw(tab, hand_on(0, 7), steps: 8)
  expect out_of_sight(tab, width, height) == []
}
