// The stroke that's under way, and the last one that was refused.
import browser
import ./chimes
import ./paint/brush { Pen }
import ./paint/ink
import ./paint/mushrooms
import ./rules/drag { Drag }
import ./rules/refusal { Refusal }
import ./rules/season { Mushroom }
import ./rules/vector { Vector }

// A stroke touches a mushroom if it passes this close to the middle of its cap.
const touching = 13.0

var drag: Drag? = none
pub live is_under_way = @drag is not none

// The positions of the drag that count so far.
var trace: List<Vector> = []

// The mushrooms that those have lit. Strays light up too, so it gives nothing away.
var touched: List<Mushroom> = []

// A stroke that was refused stays in sight until the next is begun.
data Refused { reason: Refusal, trace: List<Vector> }
var refused: Refused? = none
pub live reason_shown = if show_reason.running { @refused?.reason } else { none }

pub fn paint(pen: Pen) {
  if @refused is some(refused) { ink.paint_refused(pen, refused.trace) }
  for lit in @touched { mushrooms.paint(pen, lit.spot, lit.species, light: 1.0) }
  ink.paint_wet(pen, @trace)
}

// Only the pointer that began a stroke can go on with it, so a second finger does no harm.
pub fn begin(pointer: Int, may_be_second_tap: Bool) {
  if @is_under_way and not is_drawn_by(pointer) { return }
  take_back()
  @drag = Drag(pointer, may_be_second_tap)
}

pub fn extend(pointer: Int, take points: List<Vector>, standing: [Mushroom]) {
  if not is_drawn_by(pointer) { return }
  for point in @drag?.move_through(points) else [] {
    if @trace.last() is some(last) { touch_mushrooms(last, point, standing) }
    @trace.push(point)
    @refused = none
  }
}

// Returns the whole trace, unless it's another pointer's or none of it counts.
pub fn end(pointer: Int) -> List<Vector>? {
  if not is_drawn_by(pointer) { return none }
  ended = copy @trace
  take_back()
  if ended.is_empty() { none } else { ended }
}

fn is_drawn_by(pointer: Int) -> Bool { @drag?.pointer == pointer }

fn touch_mushrooms(from: Vector, to: Vector, standing: [Mushroom]) {
  for mushroom in standing {
    is_near = Vector.at(mushroom.spot).distance_to_segment(from, to) <= touching
    if is_near and not @touched.has(mushroom) {
      chimes.ring_for_mushroom(@touched.size)
      @touched.push(mushroom)
    }
  }
}

pub fn refuse(reason: Refusal, trace: [Vector]) {
  @refused = Refused { reason, trace }
  show_reason()
}

// The reason is shown over the meadow, where it may hide mushrooms, so it doesn't stay long.
action show_reason() {
  restart if running

  await sleep(5s)
}

// Drops any stroke that's under way, without a word.
pub fn take_back() {
  @drag = none
  @trace = []
  @touched = []
}

pub fn take_back_if_drawn_by(pointer: Int) {
  if is_drawn_by(pointer) { take_back() }
}

// Its line goes, though a refused stroke's would stay. A drag that's still held back goes
// unremarked.
pub fn take_back_and_say_why(reason: Refusal) {
  if not @trace.is_empty() { refuse(reason, []) }
  take_back()
}

pub fn take_back_and_clear_refusal() {
  take_back()
  @refused = none
}

// A button that's let go in another window may never be reported.
task hear_lost_focus {
  loop {
    await Window.wait_for(["blur"])
    take_back_and_clear_refusal()
  }
}
