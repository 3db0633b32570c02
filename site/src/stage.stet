// The meadow on the page, and the pointer that draws on it.
import browser
import page { Rect }
import ./layers { Layers }
import ./play
import ./rules/grid { meadow_size }
import ./rules/press { Press }
import ./rules/remarks
import ./rules/vector { Vector }
import ./sketch

// Where the meadow was on the screen when the stroke under way began.
var place: Rect? = none

// The latest presses on any button. A slow one is here twice, since it lasts until its click.
var button_presses: List<Press> = []

// A press in a dialog doesn't bubble out of it, so these hear each one on its way down.
task hear_buttons {
  document.on_pointerdown(event => note_press(event), capture: true)
  document.on_click(event => if event.detail > 0 { note_press(event) }, capture: true)
}

// A stroke can leave the meadow, so this hears the wheel anywhere in the window.
task hold_the_wheel {
  window.on_wheel(event => if sketch.is_under_way { event.prevent_default() }, passive: false)
}

// The meadow may move, and even come back, while the pointer rests.
task watch_the_meadow {
  run while sketch.is_under_way

  loop {
    _ = await Window.next_frame()
    check_place()
  }
}

pub view Stage() {
  <Layers
    id="meadow"
    sight={play.sight}
    lens={play.lens}
    on.paint_air={sketch.paint(value)}
    class.ready={play.game.phase == :drawing}
    on.pointerdown={
      if event.button != 0 or not play.can_draw { return }
      if not sketch.is_under_way { @place = place_on_screen() }
      sketch.begin(event.id, may_be_second_tap(event))
      follow(event.id, [point_of(event)])
    }
    on.pointermove={
      check_place()
      follow(event.id, path_of(event))
    }
    on.pointerup={
      check_place()
      follow(event.id, [point_of(event)])
      if sketch.end(event.id) is some(trace) { play.submit(trace) }
    }
    on.pointercancel={
      check_place()
      sketch.take_back_if_drawn_by(event.id)
    }
    on.contextmenu={if sketch.is_under_way { event.prevent_default() }}
  >
    if play.game.phase == :drawing and play.game.round > 0 {
      <div class="winter" aria-hidden="true">"Year {play.game.round + 1}"</div>
    }
    if sketch.reason_shown is some(reason) {
      <p class="refusal" role="alert">{remarks.on_refusal(reason)}</p>
    }
  </Layers>
}

fn follow(pointer: Int, take points: List<Vector>) {
  sketch.extend(pointer, points, play.sight.standing)
}

fn note_press(event: MouseEvent) {
  if event.target?.as<browser.Element>()?.closest("button") is none { return }
  pixel = Vector { x: event.client_x, y: event.client_y }
  press = Press { pixel, ms: window.performance.now() }
  @button_presses.retain(earlier => press.is_soon_after(earlier))
  @button_presses.push(press)
}

// This goes by when the pointer went down, which on a busy page is well before it's heard.
fn may_be_second_tap(event: PointerEvent) -> Bool {
  press = Press { pixel: Vector { x: event.client_x, y: event.client_y }, ms: event.time_stamp }
  @button_presses.any(earlier => press.repeats(earlier))
}

fn check_place() {
  if sketch.is_under_way and place_on_screen() != @place {
    sketch.take_back_and_say_why(:meadow_moved)
  }
}

// A zoom or a move of the window changes this, even if the page's own layout stays as it is.
fn place_on_screen() -> Rect? {
  (box, seen) = (try page.rect("#meadow"), window.visual_viewport)
  zoom = window.device_pixel_ratio * (seen?.scale else 1.0)
  Rect {
    x: F64(window.screen_x) + zoom * (box.x - (seen?.offset_left else 0.0)),
    y: F64(window.screen_y) + zoom * (box.y - (seen?.offset_top else 0.0)),
    width: zoom * box.width,
    height: zoom * box.height,
  }
}

fn point_of(event: PointerEvent) -> Vector {
  Vector { x: event.x / event.width, y: event.y / event.height } * F64(meadow_size)
}

// A browser merges a frame's moves into one event, and to keep only the last would cut a curve's
// corners. Older browsers don't give the rest, and nor does any to a page that isn't served
// securely.
fn path_of(event: PointerEvent) -> List<Vector> {
  whole = browser.event_of(event.handle)?.as<browser.PointerEvent>() else return [point_of(event)]
  if not whole.supports("getCoalescedEvents") { return [point_of(event)] }

  moves = whole.get_coalesced_events()
  if moves.is_empty() { return [point_of(event)] }
  moves.map(move => point_of(PointerEvent {
    ..event,
    x: event.x + move.client_x - whole.client_x,
    y: event.y + move.client_y - whole.client_y,
  }))
}
