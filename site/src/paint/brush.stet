// Shapes that the other painters share. All of them work in the meadow's units.
import browser
import math { tau }
import ../rules/vector { Vector }

pub type Pen = CanvasRenderingContext2D

pub fn disc(pen: Pen, center: Vector, radius: F64, color: Str) {
  blob(pen, center, radius, radius, color)
}

pub fn blob(pen: Pen, center: Vector, across: F64, down: F64, color: Str, tilt: F64 = 0.0) {
  pen.fill_style = color
  pen.begin_path()
  pen.ellipse(center.x, center.y, across, down, tilt, 0, tau)
  pen.fill()
}

// A pool of light that fades toward its edge. `rgb` is three numbers, such as "255 240 200".
pub fn glow(pen: Pen, center: Vector, radius: F64, rgb: Str, strength: F64) {
  light = pen.create_radial_gradient(center.x, center.y, 0, center.x, center.y, radius)
  light.add_color_stop(0, "rgb({rgb} / {strength})")
  light.add_color_stop(0.45, "rgb({rgb} / {0.4 * strength})")
  light.add_color_stop(1, "rgb({rgb} / 0)")
  pen.fill_style = light
  pen.fill_rect(center.x - radius, center.y - radius, 2.0 * radius, 2.0 * radius)
}

pub fn line(pen: Pen, points: [Vector], width: F64, color: Str) {
  follow(pen, points)
  ink(pen, width, color)
}

pub fn dashes(pen: Pen, points: [Vector], width: F64, color: Str) {
  pen.save()
  pen.set_line_dash([7.0, 9.0])
  line(pen, points, width, color)
  pen.restore()
}

pub fn arrow(pen: Pen, from: Vector, to: Vector, color: Str) {
  back = (from - to).angle()
  line(pen, [from, to], 2.0, color)
  line(
    pen,
    [to + Vector.polar(14.0, back - 0.4), to, to + Vector.polar(14.0, back + 0.4)],
    2.0,
    color,
  )
}

pub fn circle(pen: Pen, center: Vector, radius: F64, width: F64, color: Str) {
  pen.begin_path()
  pen.arc(center.x, center.y, radius, 0, tau)
  ink(pen, width, color)
}

pub fn polygon(pen: Pen, corners: [Vector], color: Str) {
  follow(pen, corners)
  pen.fill_style = color
  pen.fill()
}

// Strokes the pen's current path.
pub fn ink(pen: Pen, width: F64, color: Str) {
  pen.line_cap = :round
  pen.line_join = :round
  pen.line_width = width
  pen.stroke_style = color
  pen.stroke()
}

fn follow(pen: Pen, points: [Vector]) {
  pen.begin_path()
  for point in points { pen.line_to(point.x, point.y) }
}
