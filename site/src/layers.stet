// Keeps the meadow's three canvases painted. Each is only painted again when its picture changes,
// so a stroke follows the pointer promptly even on a slow device.
import browser
import ./paint/brush { Pen }
import ./paint/ground
import ./paint/ink
import ./paint/mushrooms
import ./paint/scene
import ./paint/timing
import ./play
import ./rules/camera { Camera }
import ./rules/game { Phase }
import ./rules/grid { meadow_size }
import ./rules/score { Fault }

// More pixels than this across cost frames, and can hardly be seen.
const most_pixels = 1800

pub type Layer = ground | meadow | air

// All that a layer's picture depends on.
data Picture {
  pixels: Int,
  losses: Int,
  number: Int,
  round: Int,
  phase: Phase? = none,
  lens: Fault? = none,
  seconds: F64 = 0.0,
}

// How often the browser has emptied a canvas, as a phone may while the page is in the background.
var losses = 0

var seconds_in_phase = 0.0

// The view closes in on a stroke that's under review, since its errors may be only a few units
// wide.
pub live camera = match play.sight.under_review() {
  some(outcome) =>
    Camera {}.toward(Camera.close_on(outcome), timing.ease(@seconds_in_phase, 0.2, 0.9))
  none => Camera {}
}

task time_phase {
  restart on play.number, play.game.round, play.game.phase

  @seconds_in_phase = if prefers_stillness() { timing.settled } else { 0.0 }
  start = await Window.next_frame()
  while @seconds_in_phase < timing.settled {
    now = await Window.next_frame()
    @seconds_in_phase = (now - start) / 1000.0
  }
}

fn prefers_stillness() -> Bool { Window.matches_media("(prefers-reduced-motion: reduce)") }

pub fn keep_painted(canvas: HTMLCanvasElement, layer: Layer) {
  pen = canvas.get_context("2d") else return
  canvas.on_contextrestored(_ => @losses += 1)
  var painted: Picture? = none
  loop {
    now = await Window.next_frame()
    picture = picture_of(layer, pixels_across(canvas), now / 1000.0)
    if painted == picture { continue }

    wipe(canvas, pen, picture.pixels)
    if layer != :ground { look_through_camera(pen) }
    match layer {
      :ground => ground.paint(pen, play.land.terrain, play.game.round, play.number)
      :meadow => scene.paint(pen, play.sight, picture.lens, picture.seconds)
      :air => paint_air(pen, if prefers_stillness() { 0.0 } else { picture.seconds })
    }

    painted = picture
  }
}

fn picture_of(layer: Layer, pixels: Int, clock: F64) -> Picture {
  place = Picture { pixels, losses: @losses, number: play.number, round: play.game.round }
  match layer {
    :ground => place
    :meadow => Picture {
      ..place,
      phase: play.game.phase,
      lens: play.lens,
      seconds: @seconds_in_phase,
    }
    :air => Picture { ..place, seconds: clock }
  }
}

fn paint_air(pen: Pen, clock: F64) {
  scene.paint_lights(pen, play.sight, play.lens, @seconds_in_phase, clock)
  match play.sketch {
    :blank => {}
    :under_way(_, trace) => {
      for lit in play.touched { mushrooms.paint(pen, lit.spot, lit.species, light: 1.0) }
      ink.paint_wet(pen, trace)
    }
    :refused(_, trace) => ink.paint_refused(pen, trace)
  }
}

fn pixels_across(canvas: HTMLCanvasElement) -> Int {
  (F64(canvas.client_width) * window.device_pixel_ratio).round().to_int_clamped(1, most_pixels)
}

// Clears a canvas, matches it to the screen's pixels, and sets its pen to the meadow's units.
fn wipe(canvas: HTMLCanvasElement, pen: Pen, pixels: Int) {
  if canvas.width != pixels or canvas.height != pixels {
    canvas.width = pixels
    canvas.height = pixels
  }

  scale = F64(pixels) / F64(meadow_size)
  pen.set_transform(scale, 0, 0, scale, 0, 0)
  pen.clear_rect(0, 0, meadow_size, meadow_size)
}

fn look_through_camera(pen: Pen) {
  pen.scale(@camera.zoom(), @camera.zoom())
  pen.translate(-@camera.corner.x, -@camera.corner.y)
}
