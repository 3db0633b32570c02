// Keeps a meadow's three canvases painted. Each is only painted again when its picture changes,
// so a stroke follows the pointer promptly even on a slow device.
import browser
import ./paint/brush { Pen }
import ./paint/ground
import ./paint/scene
import ./paint/timing
import ./rules/camera { Camera }
import ./rules/game { Phase }
import ./rules/grid { meadow_size }
import ./rules/oval { Oval }
import ./rules/score { Fault }
import ./rules/season { Mushroom, ring_count }
import ./rules/sight { Sight }

// More pixels than this across cost frames, and can hardly be seen.
const most_pixels = 1800

type Layer = ground | meadow | air

// All that a layer's picture depends on. The ovals stand for their strokes, which are slow to
// compare.
data Picture {
  pixels: Int,
  losses: Int,
  number: Int,
  round: Int,
  phase: Phase? = none,
  standing: List<Mushroom> = [],
  ovals: List<Oval> = [],
  lens: Fault? = none,
  seconds: F64 = 0.0,
}

// How often the browser has emptied a canvas, as a phone may while the page is in the background.
var losses = 0

// `on.paint_air` may add to each frame of the top canvas, so that a stroke can grow without this
// view being drawn again. Other attributes go to the middle canvas, which takes the pointer, and
// the children lie over all three.
pub view Layers(sight: Sight, lens: Fault?, on.paint_air: Pen, children: view(), ...canvas) {
  var seconds_in_phase = 0.0

  // The view closes in on a stroke that's under review, since its errors may be only a few units
  // wide.
  live camera = match sight.under_review() {
    some(outcome) =>
      Camera {}.toward(Camera.close_on(outcome), timing.ease(@seconds_in_phase, 0.2, 0.9))
    none => Camera {}
  }
  live shift = @camera.corner * (-100.0 / @camera.side)
  live description = match sight.phase {
    :drawing => "A meadow with {ring_count - sight.outcomes.size} broken rings of mushrooms"
    :reviewing => "Your stroke, beside the true ring"
    :over => "The rings that you drew, in flower"
  }

  task time_phase {
    restart on sight.number, sight.round, sight.phase

    @seconds_in_phase = if prefers_stillness() { timing.settled } else { 0.0 }
    start = await Window.next_frame()
    while @seconds_in_phase < timing.settled {
      now = await Window.next_frame()
      @seconds_in_phase = (now - start) / 1000.0
    }
  }

  fn keep_painted(canvas: HTMLCanvasElement, layer: Layer) {
    pen = canvas.get_context("2d") else return
    canvas.on_contextrestored(_ => @losses += 1)
    var painted: Picture? = none
    loop {
      now = await Window.next_frame()
      picture = picture_of(layer, pixels_across(canvas), now / 1000.0)
      if painted == picture { continue }

      wipe(canvas, pen, picture.pixels)
      if layer != :ground { look_through(pen, @camera) }
      match layer {
        :ground => ground.paint(pen, sight.terrain, sight.round, sight.number)
        :meadow => scene.paint(pen, sight, picture.lens, picture.seconds)
        :air => {
          clock = if prefers_stillness() { 0.0 } else { picture.seconds }
          scene.paint_lights(pen, sight, lens, @seconds_in_phase, clock)
          on.paint_air(pen)
        }
      }

      painted = picture
    }
  }

  fn picture_of(layer: Layer, pixels: Int, clock: F64) -> Picture {
    place = Picture { pixels, losses: @losses, number: sight.number, round: sight.round }
    match layer {
      :ground => place
      :meadow => Picture {
        ..place,
        phase: sight.phase,
        standing: sight.standing,
        ovals: sight.outcomes.map(outcome => outcome.oval),
        lens,
        seconds: @seconds_in_phase,
      }
      :air => Picture { ..place, seconds: clock }
    }
  }

  <div class="stage">
    // The ground is slow to paint, so the browser enlarges it for a close-up.
    <canvas
      class="ground"
      aria-hidden="true"
      style.scale={@camera.zoom()}
      style.translate="{@shift.x}% {@shift.y}%"
      on.mount={await keep_painted(element, :ground)}
    ></canvas>
    <canvas
      role="img"
      aria-label={@description}
      on.mount={await keep_painted(element, :meadow)}
      ...
    ></canvas>
    <canvas class="air" aria-hidden="true" on.mount={await keep_painted(element, :air)}></canvas>
    children()
  </div>
}

fn prefers_stillness() -> Bool { Window.matches_media("(prefers-reduced-motion: reduce)") }

fn pixels_across(canvas: HTMLCanvasElement) -> Int {
  (F64(canvas.client_width) * window.device_pixel_ratio).round().to_int_clamped(1, most_pixels)
}

// Clears a canvas, matches it to the screen's pixels, and sets its pen to the meadow's units.
fn wipe(canvas: HTMLCanvasElement, pen: Pen, pixels: Int) {
  if canvas.width != pixels or canvas.height != pixels {
    canvas.width = pixels
    canvas.height = pixels
  }

  scale = F64(pixels) / F64(meadow_size)
  pen.set_transform(scale, 0, 0, scale, 0, 0)
  pen.clear_rect(0, 0, meadow_size, meadow_size)
}

fn look_through(pen: Pen, camera: Camera) {
  pen.scale(camera.zoom(), camera.zoom())
  pen.translate(-camera.corner.x, -camera.corner.y)
}
