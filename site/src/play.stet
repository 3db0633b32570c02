// The game that's being played, and all that the player can do to it.
import browser
import router
import storage
import ./chimes
import ./rules/game { Game }
import ./rules/judge { Refusal }
import ./rules/meadow { round_count }
import ./rules/record { Record }
import ./rules/score { Fault }
import ./rules/season { Mushroom }
import ./rules/sight { Sight }
import ./rules/sowing { MeadowNumber, last_meadow, sow }
import ./rules/stroke { Stroke }
import ./rules/tap { Tap }
import ./rules/vector { Vector }
import ./shelf

// A stroke touches a mushroom if it passes this close to the middle of its cap.
const touching = 13.0

// A stroke that's under way. It `is_echo` while it may be the second half of a double tap on a
// button, and does nothing unless it grows longer than a tap.
pub data Sketch { pointer: Int, trace: List<Vector>, is_echo: Bool }

// A stroke that was refused stays in sight until the next is begun.
pub data Refused { reason: Refusal, trace: List<Vector> }

// Each tab has its own, so that games in two tabs can't overwrite each other. It changes while this
// page is frozen in the tab's history, if the game goes on in a later one.
live saved_game = storage.slot<Record?>(
  "fairy-ring-game",
  none,
  area: :session,
  shows_notice: false,
  on.outside_change: arrive_again(),
)

// Chromium can leave a frozen page with an old copy of the tab's storage, which it reads even after
// a reload. But it discards a frozen page that's sent a message, so every save sends one.
var other_pages = open_channel()

live linked = MeadowNumber.of(try router.query("meadow")?.to_int())

pub var number = first_number() else random_number()
pub live land = sow(@number)
pub var game = first_game()
pub live sight = Sight.of(@number, @land.terrain, @game)
pub var sketch: Sketch? = none
pub live is_under_way = @sketch is not none
pub var refused: Refused? = none

// Whether this game was finished, and the browser wouldn't save it in the journal.
pub var is_left_out = was_left_out()

// Another meadow that the address names. Until the player has chosen between that one and the game
// that's at stake, nothing is played.
pub live invitation = if @linked != @number and @game.is_at_stake() { @linked } else { none }

// The rings being played are those of the meadow that the page names, and whose ground it paints.
tested claim @game.meadow == @land.meadow

// The mushrooms that the latest stroke has lit. Strays light up too, so it gives nothing away.
pub var touched: List<Mushroom> = []

// The one kind of error that the review shows, or none for all of them.
pub var lens: Fault? = none

live saved_best = storage.slot("fairy-ring-best", 0, shows_notice: false)

// The highest total so far. It counts this game's even if the browser wouldn't save that.
pub live best = max(@saved_best.value, @game.total())

fn open_channel() -> BroadcastChannel? {
  if not window.supports("BroadcastChannel") { return none }
  BroadcastChannel("fairy-ring-game") catch _ { none }
}

fn random_number() -> MeadowNumber { 1 + Random.below(last_meadow) }

fn first_number() -> MeadowNumber? {
  if @saved_game.value is some(record) { record.meadow_to_open(@linked) } else { @linked }
}

fn first_game() -> Game {
  match @saved_game.value {
    some(record) if record.number == @number => record.resume(@land.meadow)
    else => Game(@land.meadow)
  }
}

fn was_left_out() -> Bool {
  @saved_game.value is some(record) and record.number == @number and record.is_left_out
}

// Shows what a reload would.
fn arrive_again() {
  @number = first_number() else @number
  @game = first_game()
  @is_left_out = was_left_out()
  rub_out()
  @lens = none
}

// Back and Forward stay in this page if a fragment was added to its address, and the entries on
// either side can come to name different meadows.
task follow_address {
  loop {
    await Window.wait_for(["popstate"])
    if @linked != @number and not @game.is_at_stake() { arrive_again() }
  }
}

// This follows every change to the game, since the page can be closed or reloaded at any moment.
fn save() {
  @saved_game.set(Record.of(@number, @game, is_left_out: @is_left_out))
  if not @saved_game.has_failed and @other_pages is some(channel) { channel.post_message(none) }
  if @game.attempts.size == round_count {
    total = @game.total()
    @saved_best.change(it => it = max(it, total))
  }
}

// Only the pointer that began a stroke can go on with it, so a second finger does no harm.
pub fn begin_stroke(pointer: Int, point: Vector, is_echo: Bool) {
  if @game.phase != :drawing or @invitation is not none { return }
  if @sketch is some(sketch) and sketch.pointer != pointer { return }
  @sketch = Sketch { pointer, trace: [point], is_echo }
  @touched = []
  if not is_echo { @refused = none }
}

pub fn extend_stroke(pointer: Int, point: Vector) {
  if edit @sketch is some(sketch) and sketch.pointer == pointer {
    first_unseen = if sketch.is_echo { 1 } else { sketch.trace.size }
    sketch.trace.push(point)
    if sketch.is_echo and Stroke.of(sketch.trace) is none { return }

    sketch.is_echo = false
    @refused = none
    for i in first_unseen..sketch.trace.size {
      touch_mushrooms(sketch.trace[i - 1], sketch.trace[i])
    }
  }
}

fn touch_mushrooms(from: Vector, to: Vector) {
  for mushroom in @sight.standing {
    is_near = Vector.at(mushroom.spot).distance_to_segment(from, to) <= touching
    if is_near and not @touched.has(mushroom) {
      chimes.ring_for_mushroom(@touched.size)
      @touched.push(mushroom)
    }
  }
}

pub fn end_stroke(pointer: Int, point: Vector) {
  extend_stroke(pointer, point)
  ended = copy @sketch else return
  if ended.pointer != pointer { return }

  take_back_stroke()
  if ended.is_echo { return }
  submit(ended.trace) catch reason { refuse(reason, ended.trace) }
  if @game.under_review() is some(attempt) { chimes.ring_for_score(attempt.errors.score()) }
}

fn submit(trace: [Vector]) {
  stroke = Stroke.of(trace) else return pick_at(trace[0])
  @game.submit(stroke)
  save()

  // Only the stroke that finishes a game enters it, so a game that's resumed never is.
  if @game.attempts.size == round_count and not shelf.enter(@number, @game) {
    @is_left_out = true
    save()
  }
}

fn pick_at(point: Vector) {
  @game.pick(Tap.at(point).target(@sight.standing) else fail Refusal.too_short)
  save()
}

// A refusal goes too, since its reason may no longer be true.
pub fn put_back() {
  @game.put_back()
  rub_out()
  save()
}

fn refuse(reason: Refusal, trace: [Vector]) {
  @refused = Refused { reason, trace }
  explain_refusal()
}

// The reason is shown over the meadow, where it may hide mushrooms, so it doesn't stay long.
action explain_refusal() {
  restart if running

  await sleep(5s)
}

pub live is_explaining = explain_refusal.running

pub fn lose_pointer(pointer: Int) {
  if @sketch?.pointer == pointer { take_back_stroke() }
}

// Its line goes too, since that's no longer where it was aimed.
pub fn spoil_stroke() {
  if @sketch is some(sketch) and not sketch.is_echo { refuse(:meadow_moved, []) }
  take_back_stroke()
}

pub fn take_back_stroke() { @sketch = none }

pub fn rub_out() {
  @sketch = none
  @refused = none
}

// A button that's let go in another window may never be reported.
task rub_out_on_leaving {
  loop {
    await Window.wait_for(["blur"])
    rub_out()
  }
}

pub fn look_at(fault: Fault?) { @lens = fault }

pub fn advance() {
  if @game.phase != :reviewing or @invitation is not none { return }
  @game.advance()
  @lens = none
  save()
}

pub fn start_over() {
  @game = Game(@land.meadow)
  @is_left_out = false
  rub_out()
  @lens = none
  save()
}

// Starts a game in any meadow but this one.
pub fn start_elsewhere() {
  left = @number
  while @number == left { @number = random_number() }
  show_address()
  start_over()
}

pub fn accept_invitation() {
  @number = @invitation else return
  start_over()
}

pub fn show_address() { router.replace("?meadow={@number}") }
