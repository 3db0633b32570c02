// Turns the four kinds of error into points.

pub const full_marks = 100

// Each kind of error costs `rate` points for every 10% of it. The rates make up for how each is
// measured: an oval that's 10% longer than wide is only 5% off its circle, and a shake of 2% shows.
pub table Fault | title: Str | rate: Int {
  center        | "Center"   | 10
  radius        | "Radius"   | 10
  oval          | "Oval"     | 5
  shake         | "Shake"    | 40
}

// The size of an error, in tenths of a percent.
pub type Permille = u32

pub data Errors { center: Permille, radius: Permille, oval: Permille, shake: Permille }

pub fn Errors.size_of(self, fault: Fault) -> Permille {
  match fault {
    :center => @center
    :radius => @radius
    :oval => @oval
    :shake => @shake
  }
}

// To the nearest point.
pub fn Errors.cost_of(self, fault: Fault) -> Int {
  claim result >= 0
  claim if @size_of(fault) == 0 { result == 0 }

  // Each 1% costs 1 point for the center or the radius, ½ for an oval, and 4 for a shake.
  spec twentieths = match fault {
    :center => 2 * Int(@center)
    :radius => 2 * Int(@radius)
    :oval => Int(@oval)
    :shake => 8 * Int(@shake)
  }

  claim twentieths - 10 < 20 * result <= twentieths + 10

  (Int(@size_of(fault)) * fault.rate + 50) / 100
}

pub fn Errors.score(self) -> Int {
  spec lost = @cost_of(:center) + @cost_of(:radius) + @cost_of(:oval) + @cost_of(:shake)
  claim 0 <= result <= 100

  // Nobody is told that they lost more than they did, or less.
  claim result + lost == 100

  max(0, full_marks - Fault.all.sum(fault => @cost_of(fault)))
}

// Nobody loses points by drawing better.
pub proof fn better_never_scores_less(better: Errors, worse: Errors) {
  require better.center <= worse.center, better.radius <= worse.radius
  require better.oval <= worse.oval, better.shake <= worse.shake

  claim better.score() >= worse.score()
}
