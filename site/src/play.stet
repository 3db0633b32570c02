// The game that's being played, and the moves that the player can make in it.
import ./best
import ./chimes
import ./link
import ./rules/game { Game }
import ./rules/meadow { round_count }
import ./rules/record { Record }
import ./rules/refusal { Refusal }
import ./rules/score { Fault }
import ./rules/sight { Sight }
import ./rules/sowing { MeadowNumber, last_meadow, sow }
import ./rules/stroke { Stroke }
import ./rules/tap { Tap }
import ./rules/vector { Vector }
import ./saved_game
import ./shelf
import ./sketch

// A game `is_left_out` if it was finished, and the browser wouldn't save it in the journal.
data Sitting { game: Game, is_left_out: Bool = false }

live kept = saved_game.in_this_tab(on.outside_change: arrive_again())

pub var number = meadow_to_open() else random_number()
live land = sow(@number)
var sitting = sitting_from(@kept.record)

// The one kind of error that the review shows, or none for all of them.
pub var lens: Fault? = none

pub live game = @sitting.game
pub live is_left_out = @sitting.is_left_out
pub live sight = Sight.of(@number, @land.terrain, @game)

// While a link waits, nothing is played until the player has chosen between it and the game.
live links = link.watch(@number, @game.is_at_stake(), on.arrive: arrive_again())
pub live is_link_waiting = @links.waiting is not none
pub live can_draw = @game.phase == :drawing and not @is_link_waiting

// The rings being played are those of the meadow that the page names, and whose ground it paints.
tested claim @game.meadow == @land.meadow

fn meadow_to_open() -> MeadowNumber? { @kept.record?.meadow_to_open(link.meadow) else link.meadow }

fn random_number() -> MeadowNumber { 1 + Random.below(last_meadow) }

// Every game is set up here. It's the saved one, if that's in this meadow, and otherwise a new one.
fn sitting_from(saved: Record?) -> Sitting {
  match saved {
    some(record) if record.number == @number => Sitting {
      game: record.resume(@land.meadow),
      is_left_out: record.is_left_out,
    }
    else => Sitting { game: Game(@land.meadow) }
  }
}

fn change_game(number: MeadowNumber, saved: Record?) {
  @number = number
  @sitting = sitting_from(saved)
  @lens = none
  sketch.take_back_and_clear_refusal()
}

// Shows what a reload would.
fn arrive_again() { change_game(meadow_to_open() else @number, @kept.record) }

fn start_in(number: MeadowNumber) {
  change_game(number, none)
  save()
}

pub fn start_over() { start_in(@number) }

// Gives up the game for the link that's waiting.
pub fn follow_link() { start_in(@links.waiting else return) }

// Starts a game in any meadow but this one.
pub fn start_elsewhere() {
  var other = @number
  while other == @number { other = random_number() }
  start_in(other)
  link.point_at(other)
}

// Scores a stroke, or picks a mushroom for a tap, or else says why not.
pub fn submit(trace: [Vector]) {
  score_or_pick(trace) catch reason { sketch.refuse(reason, trace) }
}

fn score_or_pick(trace: [Vector]) {
  stroke = Stroke.of(trace) else return pick_at(trace[0])
  @sitting.game.submit(stroke)
  save()

  // Only the stroke that finishes a game enters it, so a game that's resumed never is.
  if @game.attempts.size == round_count and not shelf.enter(@number, @game) {
    @sitting.is_left_out = true
    save()
  }

  if @game.under_review() is some(attempt) { chimes.ring_for_score(attempt.errors.score()) }
}

fn pick_at(point: Vector) {
  @sitting.game.pick(Tap.at(point).target(@sight.standing) else fail Refusal.no_mushroom)
  save()
}

// A refusal goes too, since its reason may no longer be true.
pub fn put_back() {
  @sitting.game.put_back()
  sketch.take_back_and_clear_refusal()
  save()
}

pub fn look_at(fault: Fault?) { @lens = fault }

pub fn advance() {
  if @game.phase != :reviewing or @is_link_waiting { return }
  @sitting.game.advance()
  @lens = none
  save()
}

// This follows every move, since the page can be closed or reloaded at any moment.
fn save() {
  @kept.save(Record.of(@number, @game, is_left_out: @is_left_out))
  if @game.attempts.size == round_count { best.save_if_higher(@game.total()) }
}
