// The meadow on the page, and the pointer that draws on it.
import browser
import ./layers { Layers }
import ./play
import ./rules/grid { meadow_size }
import ./rules/remarks
import ./rules/vector { Vector }

pub view Stage() {
  <Layers
    sight={play.sight}
    lens={play.lens}
    is_played={true}
    class.ready={play.game.phase == :drawing}
    on.pointerdown={if event.button == 0 { play.begin_stroke(event.id, point_of(event)) }}
    on.pointermove={for point in path_of(event) { play.extend_stroke(event.id, point) }}
    on.pointerup={play.end_stroke(event.id, point_of(event))}
    on.pointercancel={play.lose_pointer(event.id)}
    on.contextmenu={if play.sketch is :under_way(_, _) { event.prevent_default() }}
  >
    if play.game.phase == :drawing and play.game.round > 0 {
      <div class="winter" aria-hidden="true">"Year {play.game.round + 1}"</div>
    }
    if play.is_explaining and play.sketch is :refused(reason, _) {
      <p class="refusal" role="alert">{remarks.on_refusal(reason)}</p>
    }
  </Layers>
}

fn point_of(event: PointerEvent) -> Vector {
  Vector { x: event.x / event.width, y: event.y / event.height } * F64(meadow_size)
}

// A browser merges a frame's moves into one event, and to keep only the last would cut a curve's
// corners. Older browsers don't give the rest, and nor does any to a page that isn't served
// securely.
fn path_of(event: PointerEvent) -> List<Vector> {
  whole = browser.event_of(event.handle)?.as<browser.PointerEvent>() else return [point_of(event)]
  if not whole.supports("getCoalescedEvents") { return [point_of(event)] }

  moves = whole.get_coalesced_events()
  if moves.is_empty() { return [point_of(event)] }
  moves.map(move => point_of(PointerEvent {
    ..event,
    x: event.x + move.client_x - whole.client_x,
    y: event.y + move.client_y - whole.client_y,
  }))
}
