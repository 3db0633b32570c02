// Turns the four kinds of error into points.
import json { Json }

pub const full_marks = 100

// Each kind of error costs `rate` points for every 10% of it. The rates make up for how each is
// measured: an oval that's 10% longer than wide is only 5% off its circle, and a shake of 2% shows.
pub table Fault | title: Str | rate: Int {
  center        | "Center"   | 10
  radius        | "Radius"   | 10
  oval          | "Oval"     | 5
  shake         | "Shake"    | 40
}

// The size of an error, in tenths of a percent.
pub type Permille = u32

pub data Errors { center: Permille, radius: Permille, oval: Permille, shake: Permille }
pub Errors is Json

pub fn Errors.size_of(self, fault: Fault) -> Permille {
  match fault {
    :center => @center
    :radius => @radius
    :oval => @oval
    :shake => @shake
  }
}

// What an error would cost if a ring had no end of points to lose, to the nearest point.
fn Errors.price_of(self, fault: Fault) -> Int {
  claim result >= 0
  claim if @size_of(fault) == 0 { result == 0 }

  // Each 1% costs 1 point for the center or the radius, ½ for an oval, and 4 for a shake.
  spec twentieths = match fault {
    :center => 2 * Int(@center)
    :radius => 2 * Int(@radius)
    :oval => Int(@oval)
    :shake => 8 * Int(@shake)
  }

  claim twentieths - 10 < 20 * result <= twentieths + 10

  (Int(@size_of(fault)) * fault.rate + 50) / 100
}

fn Errors.total_price(self) -> Int {
  claim result == @price_of(:center) + @price_of(:radius) + @price_of(:oval) + @price_of(:shake)

  Fault.all.sum(fault => @price_of(fault))
}

pub fn Errors.are_costs_shared(self) -> Bool {
  claim result == (@total_price() > 100)

  @total_price() > full_marks
}

// The points lost to one kind of error. If the prices come to more than a ring is worth, its points
// are shared in proportion and rounded down, and those left over go to the largest remainders.
pub fn Errors.cost_of(self, fault: Fault) -> Int {
  claim 0 <= result <= @price_of(fault)
  claim if @total_price() <= 100 {
    result == @price_of(fault)
  } else {
    (result * @total_price() - 100 * @price_of(fault)).abs() < @total_price()
  }

  if not @are_costs_shared() { return @price_of(fault) }

  left_over = full_marks - Fault.all.sum(other => @share_of(other).points)
  own = @share_of(fault)
  ahead = Fault.all.count(other => {
    remainder = @share_of(other).remainder
    remainder > own.remainder or (remainder == own.remainder and Int(other) < Int(fault))
  })

  // Each remainder is less than a point, so the points run out before the whole shares are reached.
  spec remainders = Fault.all.sum(other => @share_of(other).remainder)
  prove remainders == left_over * @total_price()
  prove if own.remainder == 0 { remainders <= ahead * @total_price() }
  prove if own.remainder == 0 { ahead >= left_over }

  if ahead < left_over { own.points + 1 } else { own.points }
}

data Share { points: Int, remainder: Int }

fn Errors.share_of(self, fault: Fault) -> Share {
  require @are_costs_shared()

  claim result.points * @total_price() + result.remainder == 100 * @price_of(fault)
  claim 0 <= result.remainder < @total_price() and result.points >= 0

  (scaled, total) = (full_marks * @price_of(fault), @total_price())
  Share { points: scaled / total, remainder: scaled % total }
}

pub fn Errors.score(self) -> Int {
  spec lost = @cost_of(:center) + @cost_of(:radius) + @cost_of(:oval) + @cost_of(:shake)
  claim 0 <= result <= 100
  claim if @total_price() <= 100 { result + @total_price() == 100 } else { result == 0 }

  // Nobody is told that they lost more than they did, or less.
  claim result + lost == 100

  // Rounding four shares down leaves at most three points over.
  if @are_costs_shared() {
    spec left_over = 100 - Fault.all.sum(fault => @share_of(fault).points)
    prove Fault.all.sum(fault => @share_of(fault).remainder) == left_over * @total_price()
    prove 0 <= left_over <= 3
  }

  max(0, full_marks - @total_price())
}

// No share is rounded up ahead of one with a larger remainder, or an earlier one with the same.
pub proof fn largest_remainders_round_up(errors: Errors, up: Fault, down: Fault) {
  spec total = errors.total_price()
  spec raised = 100 * errors.price_of(up)
  spec lowered = 100 * errors.price_of(down)

  require total > 100
  require errors.cost_of(up) > raised / total, errors.cost_of(down) == lowered / total

  claim raised % total >= lowered % total
  claim if raised % total == lowered % total { Int(up) < Int(down) }
}

// Nobody loses points by drawing better.
pub proof fn better_never_scores_less(better: Errors, worse: Errors) {
  require better.center <= worse.center, better.radius <= worse.radius
  require better.oval <= worse.oval, better.shake <= worse.shake

  claim better.score() >= worse.score()
}
