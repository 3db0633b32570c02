// The moonlit grass, paths and rocks. These only change between rounds.
import browser
import math { pi, tau }
import random { Rng }
import ../rules/chance
import ../rules/grid { meadow_size }
import ../rules/meadow { Round }
import ../rules/terrain { Rock, Terrain, Trail }
import ../rules/vector { Vector }
import ./brush { Pen }

const side = F64(meadow_size)

// Each rock and path has its own random numbers, so it keeps its looks as others are added.
pub fn paint(pen: Pen, terrain: Terrain, round: Round, seed: Int) {
  var rng = random.new(seed)
  paint_turf(pen, edit rng, round)
  paint_grass(pen, edit rng, round)
  for i, trail in terrain.trails {
    if trail.since <= round { paint_trail(pen, trail, round, seed + i) }
  }

  for i, rock in terrain.rocks {
    if rock.since <= round { paint_rock(pen, rock, seed + i) }
  }

  paint_ferns(pen, edit rng)
  paint_dusk(pen)
}

// The turf turns from blue-green toward olive as the meadow ages.
fn turf_hue(round: Round) -> Int { 166 - 6 * round }

fn paint_turf(pen: Pen, edit rng: Rng, round: Round) {
  pen.fill_style = "hsl({turf_hue(round)} 42% 16%)"
  pen.fill_rect(0, 0, side, side)
  for _ in 0..16 {
    for rgb in ["70 130 80", "6 30 40", "40 110 115"] {
      center = chance.point(edit rng)
      brush.glow(pen, center, chance.between(edit rng, 90.0, 240.0), rgb, 0.26)
    }
  }
}

fn paint_grass(pen: Pen, edit rng: Rng, round: Round) {
  for shade in 0..5 {
    pen.begin_path()
    for _ in 0..620 - 110 * shade { add_tuft(pen, edit rng) }
    brush.ink(pen, 1.2, "hsl({turf_hue(round) - 7 * shade} 36% {12 + 6 * shade}% / 0.55)")
  }
}

fn add_tuft(pen: Pen, edit rng: Rng) {
  root = chance.point(edit rng)
  for blade in [-1.0, 0.0, 1.0] {
    height = chance.between(edit rng, 7.0, 17.0)
    lean = 5.0 * blade + chance.between(edit rng, -1.0, 4.0)
    pen.move_to(root.x + blade, root.y)
    pen.quadratic_curve_to(root.x + blade, root.y - 0.6 * height, root.x + lean, root.y - height)
  }
}

fn paint_trail(pen: Pen, trail: Trail, round: Round, seed: Int) {
  var rng = random.new(seed)
  half = trail.half_width(round)
  course = List.filled_by(151, step => trail.point(10.0 * F64(step) - 750.0))
  brush.line(pen, course, 2.0 * half + 14.0, "rgb(62 72 54 / 0.45)")
  brush.line(pen, course, 2.0 * half - 4.0, "#4b4d42")
  for point in course {
    scuff = point + Vector.polar(0.6 * half, chance.angle(edit rng))
    brush.disc(pen, scuff, 0.42 * half, "#4b4d42")
  }

  brush.line(pen, course, half, "rgb(120 115 98 / 0.2)")
  for point in course + course {
    pebble = point + Vector.polar(half * rng.float(), chance.angle(edit rng))
    size = chance.between(edit rng, 0.8, 2.4)
    brush.blob(pen, pebble, 1.3 * size, size, "hsl(50 8% {rng.between(20, 44)}%)")
  }
}

fn paint_rock(pen: Pen, rock: Rock, seed: Int) {
  var rng = random.new(seed)
  (center, radius) = (rock.center, rock.radius)
  corners = List.filled_by(8, i => {
    angle = tau * (F64(i) + 0.6 * rng.float()) / 8.0
    center + Vector.polar(radius * chance.between(edit rng, 0.8, 0.98), angle)
  })

  peak = center + Vector { x: -0.4, y: -0.65 } * radius
  top = corners.map(corner => corner.toward(peak, 0.34))

  brush.glow(pen, center + Vector { x: 0.2, y: 0.3 } * radius, 1.6 * radius, "2 12 16", 0.95)
  paint_facet(pen, corners, "#38464f")
  paint_facet(pen, corners[2..7] + [peak], "#46565f")
  paint_facet(pen, top, "#5b6c75")
  for _ in 0..14 {
    moss = top[rng.below(3)] + Vector.polar(0.25 * radius * rng.float(), chance.angle(edit rng))
    brush.disc(pen, moss, radius * chance.between(edit rng, 0.04, 0.13), "rgb(74 112 78 / 0.6)")
  }
}

// The outline rounds off the corners.
fn paint_facet(pen: Pen, corners: [Vector], color: Str) {
  brush.polygon(pen, corners, color)
  pen.close_path()
  brush.ink(pen, 4.0, color)
}

// Ferns fan out from the corners, which no ring can reach.
fn paint_ferns(pen: Pen, edit rng: Rng) {
  middle = Vector { x: side, y: side } / 2.0
  for corner in 0..4 {
    inward = pi / 4.0 + F64(corner) * pi / 2.0
    root = middle - Vector.polar(0.73 * side, inward)
    for frond in -2..=2 {
      heading = inward + 0.3 * F64(frond) + chance.between(edit rng, -0.08, 0.08)
      length = chance.between(edit rng, 130.0, 190.0)
      paint_frond(pen, root, heading, length, "hsl(160 40% {rng.between(22, 32)}%)")
    }
  }
}

fn paint_frond(pen: Pen, root: Vector, heading: F64, length: F64, color: Str) {
  for step in 1..18 {
    share = F64(step) / 18.0
    bent = heading + 0.2 * share * share
    joint = root + Vector.polar(length * share, bent)
    leaf = 2.0 + 16.0 * (1.0 - share)
    for angle in [bent - 1.0, bent + 1.2] {
      brush.blob(pen, joint + Vector.polar(leaf, angle), leaf, 2.8, color, tilt: angle)
    }
  }
}

fn paint_dusk(pen: Pen) {
  half = side / 2.0
  dusk = pen.create_radial_gradient(half, half, 0.6 * half, half, half, 1.5 * half)
  dusk.add_color_stop(0, "rgb(5 12 26 / 0)")
  dusk.add_color_stop(1, "rgb(5 12 26 / 0.62)")
  pen.fill_style = dusk
  pen.fill_rect(0, 0, side, side)
}
