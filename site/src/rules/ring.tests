const circle = Circle { center: Spot { x: 500, y: 500 }, radius: 100 }

fn ring_through(places: [(Int, Int)], around: Circle = circle) -> Ring? {
  Ring.of(0, :blewit, around, places.map(((x, y)) => Spot { x, y }))
}

test "five mushrooms over a quarter of a circle make a ring" {
  expect ring_through([(600, 500), (596, 528), (580, 560), (560, 580), (500, 600)]) is not none
}

test "four mushrooms are too few, and so are none" {
  expect ring_through([(600, 500), (580, 560), (560, 580), (500, 600)]) is none
  expect ring_through([]) is none
}

test "five mushrooms that are nearly in a line don't determine a circle" {
  expect ring_through([(596, 472), (599, 486), (600, 500), (599, 514), (596, 528)]) is none
}

test "five mushrooms in two places don't determine a circle" {
  expect ring_through([(600, 500), (600, 500), (600, 500), (500, 600), (500, 600)]) is none
}

test "four mushrooms aren't enough with one of them listed twice" {
  var places: List<(Int, Int)> = [(600, 500), (580, 560), (560, 580), (500, 600)]
  again = copy places[each(0..4)]
  places.insert(each(0..=4), again)
  expect ring_through(places) is none
}

test "a ring can't have a mushroom that's off its outline" {
  expect ring_through([(600, 500), (599, 528), (580, 560), (560, 580), (500, 600)]) is none
}

test "a ring can't run off the meadow" {
  around = Circle { center: Spot { x: 50, y: 500 }, radius: 100 }
  expect ring_through([(150, 500), (146, 528), (130, 560), (110, 580), (50, 600)], around) is none
}
