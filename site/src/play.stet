// The game that's being played, and all that the player can do to it.
import browser
import router
import storage
import ./chimes
import ./rules/game { Game }
import ./rules/judge { Refusal }
import ./rules/meadow { round_count }
import ./rules/record { Record }
import ./rules/score { Fault }
import ./rules/sight { Sight }
import ./rules/sowing { MeadowNumber, last_meadow, sow }
import ./rules/stroke { Stroke }
import ./rules/tap { Tap }
import ./rules/vector { Vector }
import ./shelf
import ./sketch

// Each tab has its own, so that games in two tabs can't overwrite each other. It changes while this
// page is frozen in the tab's history, if the game goes on in a later one.
live saved_game = storage.slot<Record?>(
  "fairy-ring-game",
  none,
  area: :session,
  shows_notice: false,
  on.outside_change: arrive_again(),
)

// Chromium can leave a frozen page with an old copy of the tab's storage, which it reads even after
// a reload. But it discards a frozen page that's sent a message, so every save sends one.
var other_pages = open_channel()

live linked = MeadowNumber.of(try router.query("meadow")?.to_int())

pub var number = first_number() else random_number()
pub live land = sow(@number)
pub var game = first_game()
pub live sight = Sight.of(@number, @land.terrain, @game)

// Whether this game was finished, and the browser wouldn't save it in the journal.
pub var is_left_out = was_left_out()

// Another meadow that the address names. Until the player has chosen between that one and the game
// that's at stake, nothing is played.
pub live invitation = if @linked != @number and @game.is_at_stake() { @linked } else { none }

// The rings being played are those of the meadow that the page names, and whose ground it paints.
tested claim @game.meadow == @land.meadow

// The one kind of error that the review shows, or none for all of them.
pub var lens: Fault? = none

live saved_best = storage.slot("fairy-ring-best", 0, shows_notice: false)

// The highest total so far. It counts this game's even if the browser wouldn't save that.
pub live best = max(@saved_best.value, @game.total())

fn open_channel() -> BroadcastChannel? {
  if not window.supports("BroadcastChannel") { return none }
  BroadcastChannel("fairy-ring-game") catch _ { none }
}

fn random_number() -> MeadowNumber { 1 + Random.below(last_meadow) }

fn first_number() -> MeadowNumber? {
  if @saved_game.value is some(record) { record.meadow_to_open(@linked) } else { @linked }
}

fn first_game() -> Game {
  match @saved_game.value {
    some(record) if record.number == @number => record.resume(@land.meadow)
    else => Game(@land.meadow)
  }
}

fn was_left_out() -> Bool {
  @saved_game.value is some(record) and record.number == @number and record.is_left_out
}

// Shows what a reload would.
fn arrive_again() {
  @number = first_number() else @number
  @game = first_game()
  @is_left_out = was_left_out()
  sketch.take_back_and_clear_refusal()
  @lens = none
}

// Back and Forward stay in this page if a fragment was added to its address, and the entries on
// either side can come to name different meadows.
task follow_address {
  loop {
    await Window.wait_for(["popstate"])
    if @linked != @number and not @game.is_at_stake() { arrive_again() }
  }
}

// This follows every change to the game, since the page can be closed or reloaded at any moment.
fn save() {
  @saved_game.set(Record.of(@number, @game, is_left_out: @is_left_out))
  if not @saved_game.has_failed and @other_pages is some(channel) { channel.post_message(none) }
  if @game.attempts.size == round_count {
    total = @game.total()
    @saved_best.change(it => it = max(it, total))
  }
}

pub live can_draw = @game.phase == :drawing and @invitation is none

// Scores a stroke, or picks a mushroom for a tap, or else says why not.
pub fn submit(trace: [Vector]) {
  {
    if Stroke.of(trace) is some(stroke) { score(stroke) } else { pick_at(trace[0]) }
  } catch reason {
    sketch.refuse(reason, trace)
  }
}

fn score(stroke: Stroke) {
  @game.submit(stroke)
  save()

  // Only the stroke that finishes a game enters it, so a game that's resumed never is.
  if @game.attempts.size == round_count and not shelf.enter(@number, @game) {
    @is_left_out = true
    save()
  }

  if @game.under_review() is some(attempt) { chimes.ring_for_score(attempt.errors.score()) }
}

fn pick_at(point: Vector) {
  @game.pick(Tap.at(point).target(@sight.standing) else fail Refusal.too_short)
  save()
}

// A refusal goes too, since its reason may no longer be true.
pub fn put_back() {
  @game.put_back()
  sketch.take_back_and_clear_refusal()
  save()
}

pub fn look_at(fault: Fault?) { @lens = fault }

pub fn advance() {
  if @game.phase != :reviewing or @invitation is not none { return }
  @game.advance()
  @lens = none
  save()
}

pub fn start_over() {
  @game = Game(@land.meadow)
  @is_left_out = false
  sketch.take_back_and_clear_refusal()
  @lens = none
  save()
}

// Starts a game in any meadow but this one.
pub fn start_elsewhere() {
  left = @number
  while @number == left { @number = random_number() }
  show_address()
  start_over()
}

pub fn accept_invitation() {
  @number = @invitation else return
  start_over()
}

pub fn show_address() { router.replace("?meadow={@number}") }
