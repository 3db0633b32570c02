test "each kind of error has its own price" {
  errors = Errors { center: 124, radius: 55, oval: 80, shake: 21 }
  expect Fault.all.map(fault => errors.cost_of(fault)) == [12, 6, 4, 8]
  expect errors.score() == 70
}

expect Errors { center: 0, radius: 0, oval: 0, shake: 0 }.score() == 100
expect Errors { center: 700, radius: 700, oval: 0, shake: 0 }.score() == 0
