import browser
import math { pi }
import ../rules/grid { Spot }
import ../rules/ring { Species }
import ../rules/vector { Vector }
import ./brush { Pen }

// `width` and `height` are the cap's. `cap` is three numbers, since it colors the glow too.
data Look { cap: Str, rim: Str, width: F64, height: F64, is_spotted: Bool = false }

// Each species has its own shape, so that they can be told apart without their colors.
table look_of(species: Species) -> Look {
  :fly_agaric  => Look { cap: "238 84 70", rim: "#9c2c30", width: 12.0, height: 12.0, is_spotted: true }
  :champignon  => Look { cap: "244 230 200", rim: "#b09a76", width: 10.5, height: 11.5 }
  :blewit      => Look { cap: "184 146 240", rim: "#6f52ad", width: 13.0, height: 8.0 }
  :chanterelle => Look { cap: "250 184 62", rim: "#c27a1e", width: 12.0, height: 4.5 }
  :roundhead   => Look { cap: "104 212 226", rim: "#2c8596", width: 8.5, height: 15.0 }
}

pub fn color_of(species: Species) -> Text { look_of(species).cap }

// The cap is centered on the spot, since that's what a player aims for. `growth` is 1 at full size,
// and `light` is 1 for one that's lit up. Nothing here depends on whether it's a stray.
pub fn paint(pen: Pen, spot: Spot, species: Species, growth: F64 = 1.0, light: F64 = 0.0) {
  look = look_of(species)
  size = growth * (0.84 + 0.26 * quirk(spot) + 0.14 * light)
  pen.save()
  pen.translate(spot.x, spot.y)
  pen.scale(size, size)
  brush.glow(pen, Vector {}, 28.0 + 14.0 * light, look.cap, 0.2 + 0.5 * light)
  brush.blob(pen, Vector { x: 3.0, y: 16.0 }, 10.0, 3.5, "rgb(2 14 16 / 0.5)")
  pen.rotate(0.5 * ((7.0 * quirk(spot)).floor_mod(1.0) - 0.5))
  paint_stem(pen, species)
  paint_cap(pen, look)
  pen.restore()
}

// A number from 0 to 1 that's always the same for a spot, and makes each mushroom a little
// different.
pub fn quirk(spot: Spot) -> F64 { F64((spot.x * 73 + spot.y * 151) % 97) / 97.0 }

fn paint_stem(pen: Pen, species: Species) {
  if species == :chanterelle {
    funnel = [(-11.0, 3.0), (-3.5, 9.0), (-2.0, 16.0), (2.0, 16.0), (3.5, 9.0), (11.0, 3.0)]
    brush.polygon(pen, funnel.map(((x, y)) => Vector { x, y }), "#dc962c")
  } else {
    brush.line(pen, [Vector { y: 3.0 }, Vector { y: 14.0 }], 5.5, "#d9d2bc")
  }
}

fn paint_cap(pen: Pen, look: Look) {
  brim = 0.35 * look.height
  brush.blob(pen, Vector { y: brim + 0.8 }, look.width, 3.6, look.rim)
  pen.fill_style = "rgb({look.cap})"
  pen.begin_path()
  pen.ellipse(0, brim, look.width, look.height, 0, pi, 0)
  pen.ellipse(0, brim, look.width, 2, 0, 0, pi)
  pen.fill()
  if look.is_spotted {
    for (x, y) in [(-6.5, 1.0), (-2.0, -4.0), (1.0, 2.0), (6.0, -1.0)] {
      brush.disc(pen, Vector { x, y }, 1.7, "#fff4e4")
    }
  } else {
    sheen = Vector { x: -0.35 * look.width, y: brim - 0.55 * look.height }
    brush.blob(
      pen,
      sheen,
      0.3 * look.width,
      1.6,
      "rgb(255 255 255 / 0.5)",
      tilt: -0.06 * look.height,
    )
  }
}
