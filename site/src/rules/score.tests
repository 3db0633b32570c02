test "each kind of error has its own price" {
  errors = Errors { center: 124, radius: 55, oval: 80, shake: 21 }
  expect Fault.all.map(fault => errors.cost_of(fault)) == [12, 6, 4, 8]
  expect errors.score() == 70
}

expect Errors { center: 0, radius: 0, oval: 0, shake: 0 }.score() == 100
expect Errors { center: 700, radius: 700, oval: 0, shake: 0 }.score() == 0

type Price = Int where 0 <= it <= 400

fn priced(center: Price, radius: Price, oval: Price, shake: Price) -> Errors {
  Errors {
    center: u32(10 * center),
    radius: u32(10 * radius),
    oval: u32(20 * oval),
    shake: u32(5 * shake / 2),
  }
}

fn costs(errors: Errors) -> List<Int> { Fault.all.map(fault => errors.cost_of(fault)) }

test "prices that come to more than 100 share 100, and ties go in the order of the kinds" {
  expect costs(priced(60, 60, 60, 0)) == [34, 33, 33, 0]
  expect costs(priced(0, 60, 60, 60)) == [0, 34, 33, 33]
  expect costs(priced(0, 13, 150, 0)) == [0, 8, 92, 0]
  expect costs(priced(297, 313, 0, 0)) == [49, 51, 0, 0]
  expect costs(priced(1, 1, 1, 197)) == [1, 1, 0, 98]
  expect costs(priced(40, 30, 20, 11)) == [39, 30, 20, 11]
  expect priced(40, 30, 20, 11).are_costs_shared()
}

test "prices that come to just 100 aren't shared" {
  errors = priced(40, 30, 20, 10)
  expect costs(errors) == [40, 30, 20, 10] and errors.score() == 0
  expect not errors.are_costs_shared()
}

test "the largest errors share 100 too" {
  most = u32.max_value()
  expect costs(Errors { center: most, radius: most, oval: most, shake: most }) == [15, 15, 8, 62]
}
