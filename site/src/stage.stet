// The meadow on the page. It's two canvases, so that the ground needn't be painted every frame.
import browser
import ./paint/brush { Pen }
import ./paint/ground
import ./paint/ink
import ./paint/mushrooms
import ./play
import ./rules/grid { meadow_size }
import ./rules/remarks
import ./rules/vector { Vector }

// More pixels than this across cost frames, and can hardly be seen.
const most_pixels = 1800

pub view Stage() {
  <div class="stage">
    <canvas id="ground" aria-hidden="true" on.mount={await keep_ground_painted(element)}></canvas>
    <canvas
      id="meadow"
      role="img"
      aria-label="A meadow with {play.game.unfinished_rings().size} broken rings of mushrooms"
      class.ready={play.game.phase == :drawing}
      on.mount={await animate(element)}
      on.pointerdown={if event.button == 0 { play.begin_stroke(event.id, point_of(event)) }}
      on.pointermove={play.extend_stroke(event.id, point_of(event))}
      on.pointerup={play.end_stroke(event.id)}
      on.pointercancel={play.lose_pointer(event.id)}
      on.contextmenu={if play.sketch is :under_way(_, _) { event.prevent_default() }}
    ></canvas>
    if play.sketch is :refused(reason, _) {
      <p class="refusal" role="alert">{remarks.on_refusal(reason)}</p>
    }
  </div>
}

fn point_of(event: PointerEvent) -> Vector {
  Vector { x: event.x / event.width, y: event.y / event.height } * F64(meadow_size)
}

fn keep_ground_painted(canvas: HTMLCanvasElement) {
  pen = canvas.get_context("2d") else return
  loop {
    painted = (play.number, play.game.round, pixels_across(canvas))
    wipe(canvas, pen)
    ground.paint(pen, play.land.terrain, play.game.round, play.number)
    while painted == (play.number, play.game.round, pixels_across(canvas)) {
      _ = await Window.next_frame()
    }
  }
}

fn animate(canvas: HTMLCanvasElement) {
  pen = canvas.get_context("2d") else return
  loop {
    _ = await Window.next_frame()
    wipe(canvas, pen)
    for stray in play.game.season().strays { mushrooms.paint(pen, stray.spot, stray.species) }
    for ring in play.game.unfinished_rings() {
      for spot in ring.mushrooms { mushrooms.paint(pen, spot, ring.species) }
    }

    match play.sketch {
      :blank => {}
      :under_way(_, trace) => ink.paint_wet(pen, trace)
      :refused(_, trace) => ink.paint_refused(pen, trace)
    }
  }
}

fn pixels_across(canvas: HTMLCanvasElement) -> Int {
  (F64(canvas.client_width) * window.device_pixel_ratio).round().to_int_clamped(1, most_pixels)
}

// Clears a canvas, matches it to the screen's pixels, and sets its pen to the meadow's units.
fn wipe(canvas: HTMLCanvasElement, pen: Pen) {
  pixels = pixels_across(canvas)
  if canvas.width != pixels or canvas.height != pixels {
    canvas.width = pixels
    canvas.height = pixels
  }

  scale = F64(pixels) / F64(meadow_size)
  pen.set_transform(scale, 0, 0, scale, 0, 0)
  pen.clear_rect(0, 0, meadow_size, meadow_size)
}
