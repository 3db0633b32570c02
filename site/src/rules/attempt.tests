import ./hands { Hand, circle, stroke_of }
import ./samples { sample_ring }

const steady = circle(200.0, 500.0, 500.0)
const flawless = Errors { center: 0, radius: 0, oval: 0, shake: 0 }

type Percent = Int where -15 <= it <= 15

// How many times as long as it's wide a shape is.
type Slimness = Int where 2 <= it <= 20

fn errors_by(hand: Hand) -> Errors {
  Attempt(hand.stroke(), [sample_ring(0, 500, 500, 200)]).errors
}

// The errors that a stroke would have, whether or not it goes far enough around to count.
fn errors_in(stroke: Stroke) -> Errors {
  errors_of(stroke, Oval.under(stroke), sample_ring(0, 500, 500, 200))
}

test "a true circle has no errors, even with a gap or an overlap" {
  expect errors_by(Hand { ..steady, to: each(280.0, 360.0, -360.0, 450.0) }) == flawless
}

test "a misplaced circle is only off center" {
  expect errors_by(Hand { ..steady, center: Vector { x: 518.0, y: 476.0 } })
    == Errors { ..flawless, center: 150 }
}

test "a circle that's too large or too small has only the wrong radius" {
  expect errors_by(Hand { ..steady, radius: each(176.0, 224.0) })
    == Errors { ..flawless, radius: 120 }
}

test "a smooth oval isn't called shaky, whichever way it leans" {
  // Its axes are 220 and 180, so it's 22.2% longer than it's wide.
  hand = Hand { ..steady, stretch: 0.1, tilt: each(0.0, 30.0, 90.0, 135.0) }
  expect errors_by(hand) == Errors { ..flawless, oval: 222 }
}

test "an oval that's seven times as long as it's wide is an oval, and isn't shaky" {
  // Its axes are 350 and 50.
  errors = errors_in(Hand { ..steady, stretch: 0.75 }.stroke())
  expect errors.center == 0 and errors.radius == 0
  expect F64(errors.oval).is_near(6000.0, 5.0) and errors.shake <= 1
}

test "a smooth oval of any length is measured truly" (slimness: Slimness, tilt: u8, has_gap: Bool) {
  stretch = F64(slimness - 1) / F64(slimness + 1)
  hand = Hand { ..steady, stretch, tilt: F64(tilt), to: if has_gap { 320.0 } else { 360.0 } }
  oval = Oval.under(hand.stroke())
  expect oval.center.distance_to(steady.center) < 0.5 and oval.radius().is_near(200.0, 0.5)
  expect (oval.long / oval.short).is_near(F64(slimness), 0.01)
}

test "a long loop of any shape is called long, and the right way" (
  slimness: Slimness,
  tilt: u8,
  waist: Percent,
) {
  // This is a box whose long sides are pushed in or out.
  (x, y) = (400.0, 400.0 / F64(slimness))
  middle = y * (1.0 + F64(waist) / 50.0)
  corners = [(x, y), (0.0, middle), (-x, y), (-x, -y), (0.0, -middle), (x, -y), (x, y)]
  angle = F64(tilt).to_radians()
  trace =
    corners.map(((along, aside)) => steady.center + Vector { x: along, y: aside }.turned(angle))
  oval = Oval.under(stroke_of(trace))
  expect (oval.long / oval.short / F64(slimness)).is_near(1.25, 0.75)
  expect (oval.tilt - angle).sin().abs() < 0.05
}

test "a shaky circle loses points only for its shake" {
  // The root mean square of a ripple of 3% is 3% / √2, or 2.1%. The ripple's outer bends are a
  // little longer than its inner ones, which adds 0.07% to the radius, too little to cost a point.
  expect errors_by(Hand { ..steady, tremor: 0.03 }) == Errors { ..flawless, radius: 1, shake: 21 }
}

test "mixed errors are told apart" (
  shift: Percent,
  growth: Percent,
  stretch: Percent,
  tilt: u8,
  has_gap: Bool,
) {
  hand = Hand {
    center: steady.center + Vector.polar(2.0 * F64(shift), 1.0),
    radius: 200.0 + 2.0 * F64(growth),
    stretch: F64(stretch.abs()) / 100.0,
    tilt: F64(tilt),
    tremor: 0.02,
    to: if has_gap { 320.0 } else { 360.0 },
  }

  errors = errors_by(hand)
  expect F64(errors.center).is_near(10.0 * F64(shift.abs()), 5.0)
  expect F64(errors.radius).is_near(10.0 * F64(growth.abs()), 5.0)
  expect F64(errors.oval).is_near(2000.0 * hand.stretch / (1.0 - hand.stretch), 8.0)
  expect errors.shake is 13..=15
}

test "the eye's errors are shares of the ring that was scored" {
  stroke = Hand { ..steady, stretch: 0.1 }.stroke()
  far = sample_ring(0, 100, 100, 60)
  (x, radius, center_error, radius_error) = each((516, 160, 100, 250), (450, 250, 200, 200))
  expect Attempt(stroke, [far, sample_ring(1, x, 500, radius)]).errors
    == Errors { center: u32(center_error), radius: u32(radius_error), oval: 222, shake: 0 }
}

test "no scribble that's far from the outline scores well" (corners: List<(i8, i8)>, size: u8) {
  scale = F64(size) / 50.0
  trace = corners.map(((x, y)) => steady.center + Vector { x: F64(x), y: F64(y) } * scale)
  stroke = Stroke.of(trace) else return
  share_off = stroke.mean(point => (point.distance_to(steady.center) / 200.0 - 1.0).abs())
  if share_off >= 0.25 { expect errors_in(stroke).score() < 80 }
}

test "any scribble has an oval that can be drawn" (corners: List<(i8, i8)>) {
  trace = corners.map(((x, y)) => steady.center + Vector { x: F64(x), y: F64(y) } * 5.0)
  stroke = Stroke.of(trace) else return
  oval = Oval.under(stroke)
  expect oval.center.length().is_finite() and oval.long.is_finite()
  expect 0.0 < oval.short <= oval.long
}

test "a sliver around the center doesn't count, and would score nothing" {
  corners = [(300.0, 498.0), (700.0, 498.0), (700.0, 502.0), (300.0, 502.0), (300.0, 498.0)]
  sliver = stroke_of(corners.map(((x, y)) => Vector { x, y }))
  expect Attempt(sliver, [sample_ring(0, 500, 500, 200)]) fails Refusal.near_center
  expect errors_in(sliver).score() == 0
}

// Each lap is as long as the points' spacing, so they're all in one place and the oval has no size.
test "a pointer that jitters around the center doesn't count, and would score nothing" {
  corners = [(499.5, 499.5), (500.75, 499.5), (500.75, 500.75), (499.5, 500.75)]
  jitter = stroke_of(List.filled_by(41, i => Vector { x: corners[i % 4].0, y: corners[i % 4].1 }))
  expect Attempt(jitter, [sample_ring(0, 500, 500, 200)]) fails Refusal.near_center
  expect errors_in(jitter).score() == 0 and Oval.under(jitter).center.length().is_finite()
}
