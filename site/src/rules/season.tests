import ./samples { sample_ring, sample_rings }

test "rings may overlap, as long as no mushroom is where they cross" {
  var rings = sample_rings(100)
  rings[1] = sample_ring(1, 350, 130, 100)
  expect Season.of(rings, []) is none

  rings[1] = sample_ring(1, 150, 150, 100)
  expect Season.of(rings, []) is not none
}

test "a stray may stand inside a ring, but not on the missing part of its outline" {
  inside = Mushroom { spot: Spot { x: 120, y: 200 }, species: :blewit }
  on_outline = Mushroom { spot: Spot { x: 110, y: 200 }, species: :blewit }
  expect Season.of(sample_rings(100), [inside]) is not none
  expect Season.of(sample_rings(100), [inside, on_outline]) is none
}

test "two strays can't stand in one spot, even if their kinds differ" {
  stray = Mushroom { spot: Spot { x: 120, y: 200 }, species: :blewit }
  other = Mushroom { spot: Spot { x: 150, y: 200 }, species: :blewit }
  expect Season.of(sample_rings(100), [stray, other]) is not none
  expect Season.of(sample_rings(100), [stray, other, Mushroom { ..stray, species: :roundhead }])
    is none
}

test "a season has each ring once" {
  var rings = sample_rings(100)
  rings[8] = copy rings[7]
  expect Season.of(rings, []) is none
  rings.truncate(8)
  expect Season.of(rings, []) is none
}

test "picks come from the rings and the strays alike, as long as every ring can spare them" {
  var rings = sample_rings(100)
  rings[4] = sample_ring(4, 500, 500, 100, count: 6)
  strays = [120, 150].map(x => Mushroom { spot: Spot { x, y: 200 }, species: :blewit })
  season = Season.of(rings, strays) else panic("that isn't a season")
  expect season.without([strays[0].spot, rings[4].mushrooms[5]])
    == Season.of(sample_rings(100), [strays[1]])
  expect not season.can_spare([rings[8].mushrooms[2]])
}
