import test_tabs { BrowserTab, css, role, wait }
import ./player {
  air, basket, canvas, choose, color_at, colors_at, draw, hand_on, hint, hold_stroke, holding,
  lenses, old_canvas, open_meadow, pixels_per_unit, press_at, reload, ring_in, scores, stands,
  tap_at,
}
import ./rules/grid { Spot }
import ./rules/hands { Hand, circle }
import ./rules/sample_games { the_seven, the_two }
import ./rules/sowing { sow }
import ./rules/vector { Vector }

with test_tabs

const hold_down = "Hold down and draw a whole ring, without letting go."

fn pick_the_two(tab: BrowserTab) {
  for spot in the_two { tap_at(tab, spot.x, spot.y) }
}

test "a tap within 30 units picks a mushroom, once, even after the meadow has settled" {
  tab = open_meadow()
  wait(5s)
  tap_at(tab, 450, 104)
  expect basket(tab) == hint and tab.texts(role(:alert)) == [hold_down] and stands(tab, 450, 73)
  tap_at(tab, 450, 102)
  expect basket(tab) == holding(1) and not tab.is_visible(role(:alert)) and not stands(tab, 450, 73)
  tap_at(tab, 450, 102)
  expect basket(tab) == holding(1) and tab.texts(role(:alert)) == [hold_down]
}

test "just the nearest is picked, and a reload keeps both the pick and its putting back" {
  set_time_limit(2m)
  tab = open_meadow()
  tap_at(tab, 208, 530)
  for is_reloaded in [false, true] {
    if is_reloaded { reload(tab) }
    expect not stands(tab, 197, 534) and stands(tab, 225, 514) and stands(tab, 228, 539)
    expect basket(tab) == holding(1)
  }

  tab.click("Put back")
  for is_reloaded in [false, true] {
    if is_reloaded { reload(tab) }
    expect stands(tab, 197, 534) and basket(tab) == hint
  }
}

test "a tap goes by where the pointer went down, and a tie there goes to the lower one" {
  tab = open_meadow()

  // This begins halfway between the two, and ends on the upper one.
  scale = pixels_per_unit(tab)
  tab.point_at(canvas, 503.5 * scale, 465.5 * scale)
  tab.pointer_down()
  tab.point_at(canvas, 516.0 * scale, 465.0 * scale)
  tab.pointer_up()
  expect not stands(tab, 491, 466) and stands(tab, 516, 465)
}

test "picks change which ring a stroke fits best, through a reload, unless they're put back" {
  set_time_limit(2m)
  champignons: List<Text> = ["19", "A ring of 16 champignons", "−81", "−59", "−22", "0", "0"]
  agarics: List<Text> = ["0", "A ring of 10 fly agarics", "−100", "−60", "−40", "0", "0"]
  (is_picked, is_put_back, review) =
    each((false, false, champignons), (true, false, agarics), (true, true, champignons))
  tab = open_meadow()
  if is_picked { pick_the_two(tab) }
  if is_put_back { tab.click("Put back") }
  draw(tab, circle(180.0, 480.0, 500.0), steps: 90)
  expect tab.texts(css(".verdict :is(strong, p), .cost")) == review
  reload(tab)
  expect tab.texts(css(".verdict :is(strong, p), .cost")) == review
}

test "a full basket takes no more, and the next year has an empty one and all of its strays" {
  set_time_limit(2m)
  tab = open_meadow()
  for (x, y) in [
    (627, 861), (837, 157), (888, 676), (197, 534), (149, 419), (854, 833), (450, 73), (375, 956),
  ] {
    tap_at(tab, x, y)
  }

  expect basket(tab) == holding(8)
  tap_at(tab, 491, 466)
  expect tab.texts(role(:alert)) == ["Your basket is full. Put them back to pick others."]
  expect basket(tab) == holding(8) and stands(tab, 491, 466)
  wait(4s)
  expect not tab.is_visible(role(:alert))

  draw(tab, circle(111.0, 658.0, 354.0))
  tab.click("Let a year pass")
  strays = sow(42).meadow.seasons[1].strays
  expect scores(tab) == ["100"] and basket(tab) == hint
  expect strays.count(stray => stands(tab, stray.spot.x, stray.spot.y)) == 12
  tap_at(tab, 865, 124)
  expect basket(tab) == holding(1) and not stands(tab, 865, 124)
}

test "a mushroom that its ring needs stays, and the page says why until the rest are put back" {
  set_time_limit(2m)
  tab = open_meadow()
  for spot in ring_in(0, 0).mushrooms[2..9] { tap_at(tab, spot.x, spot.y) }
  saved = tab.stored(:session, "fairy-ring-game")
  tap_at(tab, 491, 704)
  expect tab.texts(role(:alert))
    == ["That one has to stay. Its ring needs it to mark out its circle."]
  expect basket(tab) == holding(7) and stands(tab, 491, 704)
  expect tab.stored(:session, "fairy-ring-game") == saved
  tab.press_in("Put back", "enter")
  expect basket(tab) == hint and not tab.is_visible(role(:alert))
}

test "a refused stroke picks nothing, and nor does a press that's taken back" {
  tab = open_meadow()
  draw(tab, Hand { ..circle(120.0, 506.0, 585.0), from: -1.0, to: 179.0 }, steps: 24)
  expect tab.texts(role(:alert))
    == ["That went 50% of the way around. It takes 75% to count, so try again."]
  expect basket(tab) == hint and stands(tab, 626, 583)
  press_at(tab, 450, 73)
  tab.press("escape")
  tab.pointer_up()
  expect basket(tab) == hint and stands(tab, 450, 73)
}

test "a picked mushroom doesn't light up, though its neighbor does" {
  tab = open_meadow()
  tap_at(tab, 491, 466)
  hold_stroke(tab, Hand { ..hand_on(0, 0), from: 240.0, to: 300.0 }, steps: 6)
  wait(500ms)
  scale = pixels_per_unit(tab)
  lit = the_two.map(spot => {
    tab.color_at(air, F64(spot.x) * scale, F64(spot.y + 10) * scale).a == 255
  })

  expect lit == [false, true]
}

test "a second finger's tap picks nothing, and a new meadow has an empty basket" {
  tab = open_meadow()
  scale = pixels_per_unit(tab)
  tab.finger_down(canvas, 837.0 * scale, 157.0 * scale)
  tab.finger_down(canvas, 450.0 * scale, 73.0 * scale, finger: 2)
  tab.finger_up(finger: 2)
  tab.finger_up()
  expect basket(tab) == holding(1) and stands(tab, 450, 73) and not stands(tab, 837, 157)
  tab.click("New meadow")
  expect basket(tab) == hint
}

// Whether a review shows a fly agaric's red cap at each spot, in each of its five views.
fn red_caps(tab: BrowserTab, layer: Str, spots: [Spot]) -> List<List<Bool>> {
  // These are above the gold ring, and miss the caps' white spots.
  places = spots.map(spot => Vector.at(spot) + Vector { x: 1.5, y: -3.8 })
  lenses.map(lens => {
    choose(tab, lens)
    colors_at(tab, layer, places).map(color => color.a == 255 and color.r > 2 * color.g)
  })
}

test "a review shows and counts only the mushrooms that are left, and so does the journal's" {
  set_time_limit(6m)
  tab = open_meadow()
  tab.set_reduced_motion(true)
  pick_the_two(tab)
  draw(tab, circle(108.0, 506.0, 585.0), steps: 90)
  spots = the_two + [Spot { x: 465, y: 472 }]
  verdict = tab.texts(css(".verdict"))
  expect verdict == ["90 Fit for dancing A ring of 10 fly agarics"]
  expect tab.texts(role(:tab))[2] == "Radius 10.0% too small −10"
  expect red_caps(tab, canvas, spots).all(view => view == [false, false, true])

  saved = tab.stored(:session, "fairy-ring-game")
  tap_at(tab, 450, 73)
  expect tab.stored(:session, "fairy-ring-game") == saved and not tab.is_visible(role(:alert))
  expect basket(tab) == ""

  for hand in the_seven(42)[1..] {
    tab.press("enter")
    draw(tab, hand, steps: 12)
  }

  tab.click("Journal")
  tab.click(css(".entry"))
  tab.click("Year 1")
  expect tab.texts(css(".journal .verdict")) == verdict
  expect red_caps(tab, old_canvas, spots).all(view => view == [false, false, true])
}

// Whether there are this many parts of the basket, all on the screen with the meadow and not over
// it.
fn is_in_sight(tab: BrowserTab, width: Int, height: Int, parts: Int) -> Bool {
  (meadow, boxes) = (tab.bounding_box(canvas), tab.bounding_boxes(css(".basket :is(p, button)")))
  is_on_screen = (boxes + [meadow]).all(box => {
    min(box.x, box.y).round() >= 0.0
      and (box.x + box.width).round() <= F64(width)
      and (box.y + box.height).round() <= F64(height)
  })

  is_on_screen
    and boxes.count(box => box.width > 0.0 and not box.overlaps(meadow)) == parts
    and not tab.overflows_horizontally(css("html, .basket"))
}

test "a finger picks on a small phone held either way, and the basket is in sight" {
  (width, height, side) = each((320, 568, 304.0), (568, 320, 320.0))
  tab = open_meadow(screen: (width, height), is_touched: true)
  before = tab.bounding_box(canvas)
  tab.finger_down(canvas, 0.450 * side, 0.073 * side)
  tab.finger_up()
  expect basket(tab) == holding(1) and not stands(tab, 450, 73)
  expect tab.bounding_box(canvas) == before and before.width == side
  expect is_in_sight(tab, width, height, 2)
  tab.tap("Put back")
  expect stands(tab, 450, 73) and tab.bounding_box(canvas) == before
}

test "on any screen from a small phone's up, the basket is in sight and moves nothing" {
  set_time_limit(10m)
  is_touched = each(false, true)
  var cramped = List<Text>()
  for width in [320, 414, 568, 578, 752, 753, 1024] {
    for height in [320, 390, 480, 567, 568, 576, 577, 720, 900] {
      if width < 568 and height < 568 { continue }
      tab = open_meadow(screen: (width, height), is_touched: is_touched)
      before = tab.bounding_boxes(css("#meadow, .game"))
      has_hint = is_in_sight(tab, width, height, 1)
      tap_at(tab, 450, 73)
      is_still = tab.bounding_boxes(css("#meadow, .game")) == before
      if not (has_hint and is_still and is_in_sight(tab, width, height, 2)) {
        cramped.push("{width} by {height}")
      }

      tab.close()
    }
  }

  expect cramped == []
}
