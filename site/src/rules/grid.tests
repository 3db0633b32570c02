const circle = Circle { center: Spot { x: 300, y: 400 }, radius: 100 }

test "an outline passes through the spots within one unit of it" {
  for x in 300..500 {
    expect circle.passes_through(Spot { x, y: 400 }) == (399 <= x <= 401)
  }

  expect circle.passes_through(Spot { x: 240, y: 320 })
}

test "an outline stays clear of the spots over 14 units inside or outside it" {
  for y in 400..600 {
    expect circle.stays_clear_of(Spot { x: 300, y }) == (y < 486 or y > 514)
  }
}

test "a circle is in the meadow unless it crosses an edge" {
  expect Circle { center: Spot { x: 100, y: 900 }, radius: 100 }.is_in_meadow()
  (x, y) = each((99, 500), (901, 500), (500, 99), (500, 901))
  expect not Circle { center: Spot { x, y }, radius: 100 }.is_in_meadow()
}

test "a triangle has the same area whichever way round it's given" {
  (a, b, c) = (Spot { x: 1, y: 1 }, Spot { x: 5, y: 2 }, Spot { x: 2, y: 4 })
  expect doubled_area(a, b, c) == 11 and doubled_area(a, c, b) == 11
  expect doubled_area(a, b, Spot { x: 9, y: 3 }) == 0
}
