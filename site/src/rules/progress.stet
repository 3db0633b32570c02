// What the journal's first plays say about the player. Means are in tenths, as they're shown.
import ./entry { Entry }
import ./journal { Journal }
import ./lean { Lean, signed_radius_error }
import ./mean { is_mean, rounded_mean }
import ./score { Fault }

// The latest games are compared with as many before them.
const span = 5

pub table Trend | title: Str {
  better        | "better"
  worse         | "worse"
  same          | "the same"
}

// The games run newest first.
pub type Progress { pub readonly games: List<Entry> }
  claim @games.size > 0

pub fn Progress.of(journal: Journal) -> Progress? {
  claim (result is none) == journal.first_plays.is_empty()
  claim if result is some(progress) { identical(progress.games, journal.first_plays) }

  if journal.first_plays.is_empty() { none } else { Progress { games: journal.first_plays } }
}

pub fn Progress.latest(self) -> [Entry] { @games[..min(span, @games.size)] }

pub fn Progress.earlier(self) -> [Entry] {
  @games[min(span, @games.size)..min(2 * span, @games.size)]
}

// One kind's mean cost per game. There's no earlier one until there's a sixth game.
pub data Means { latest: Int, earlier: Int? }

pub fn Progress.means_of(self, fault: Fault) -> Means {
  spec size = @games.size
  claim is_mean(result.latest, 10 * cost_in(@games[..min(5, size)], fault), min(5, size))
  claim (result.earlier is none) == (size < 6)
  claim if result.earlier is some(earlier) {
    is_mean(earlier, 10 * cost_in(@games[5..min(10, size)], fault), min(10, size) - 5)
  }

  Means {
    latest: mean_cost(@latest(), fault),
    earlier: if @earlier().is_empty() { none } else { mean_cost(@earlier(), fault) },
  }
}

spec fn cost_in(games: [Entry], fault: Fault) -> Int { games.sum(game => game.cost_of(fault)) }

fn mean_cost(games: [Entry], fault: Fault) -> Int {
  rounded_mean(10 * games.sum(game => game.cost_of(fault)), games.size)
}

pub fn Means.trend(self) -> Trend? {
  earlier = try @earlier
  if @latest < earlier { :better } else if @latest > earlier { :worse } else { :same }
}

// The mean radius error of the latest games' rings, which is negative if they run small.
pub fn Progress.radius_bias(self) -> Int {
  spec rings = @games[..min(5, @games.size)].flat_map(game => game.rounds)
  claim is_mean(
    result,
    rings.sum(ring => (if ring.is_too_small { -1 } else { 1 }) * Int(ring.errors.radius)),
    rings.size,
  )

  rounds = @latest().flat_map(game => game.rounds)
  rounded_mean(rounds.sum(it => signed_radius_error(it.errors, it.is_too_small)), rounds.size)
}

pub fn Progress.on_radius(self) -> Text {
  bias = @radius_bias()
  match Lean.of(bias) {
    :true_to_size => "Your rings run true to size"
    :small => "Your rings run {in_tenths(-bias)}% small"
    :large => "Your rings run {in_tenths(bias)}% large"
  }
}

pub fn in_tenths(mean: Int) -> Text {
  require mean >= 0

  "{mean / 10}.{mean % 10}"
}
