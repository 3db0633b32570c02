const circle = Circle { center: Spot { x: 500, y: 500 }, radius: 100 }

fn ring_through(places: [(Int, Int)], around: Circle = circle) -> Ring? {
  Ring.of(0, :blewit, around, places.map(((x, y)) => Spot { x, y }))
}

test "five mushrooms over a quarter of a circle make a ring" {
  expect ring_through([(600, 500), (596, 528), (580, 560), (560, 580), (500, 600)]) is not none
}

test "four mushrooms are too few, and so are none" {
  expect ring_through([(600, 500), (580, 560), (560, 580), (500, 600)]) is none
  expect ring_through([]) is none
}

test "five mushrooms that are nearly in a line don't determine a circle" {
  expect ring_through([(596, 472), (599, 486), (600, 500), (599, 514), (596, 528)]) is none
}

test "five mushrooms in two places don't determine a circle" {
  expect ring_through([(600, 500), (600, 500), (600, 500), (500, 600), (500, 600)]) is none
}

test "four mushrooms aren't enough with one of them listed twice" {
  var places: List<(Int, Int)> = [(600, 500), (580, 560), (560, 580), (500, 600)]
  again = copy places[each(0..4)]
  places.insert(each(0..=4), again)
  expect ring_through(places) is none
}

test "a ring can't have a mushroom that's off its outline" {
  expect ring_through([(600, 500), (599, 528), (580, 560), (560, 580), (500, 600)]) is none
}

test "a ring can't run off the meadow" {
  around = Circle { center: Spot { x: 50, y: 500 }, radius: 100 }
  expect ring_through([(150, 500), (146, 528), (130, 560), (110, 580), (50, 600)], around) is none
}

test "a ring can spare its sixth mushroom, and not its fifth" {
  ring = ring_through([(600, 500), (596, 528), (580, 560), (560, 580), (500, 600), (440, 580)])
    else panic("that isn't a ring")
  (second, third, stray) = (ring.mushrooms[1], ring.mushrooms[2], Spot { x: 9, y: 9 })
  expect ring.without([stray, second]).mushrooms.map(spot => spot.x) == [600, 580, 560, 500, 440]
  expect not ring.can_spare([second, third])
}

test "a ring can't spare the one mushroom that isn't nearly in line with the rest" {
  ring = ring_through([(596, 472), (599, 486), (600, 500), (599, 514), (596, 528), (500, 600)])
    else panic("that isn't a ring")
  expect ring.can_spare([Spot { x: 599, y: 486 }]) and not ring.can_spare([Spot { x: 500, y: 600 }])
}

test "any three that are left may fix the circle, and not just the ends and the middle" {
  // Without the last, the ends and the middle make a triangle of 160, and 500 is needed.
  ring = ring_through([
    (500, 400), (560, 420), (580, 440), (582, 443), (584, 446), (586, 449), (500, 600),
  ]) else panic("that isn't a ring")
  left = ring.without([Spot { x: 500, y: 600 }])
  expect left.mushrooms.size == 6 and not bends_enough(left.mushrooms, circle)
}
