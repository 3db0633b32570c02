// The player's own line.
import browser
import ../rules/vector { Vector }
import ./brush { Pen }
import ./colors

fn paint(pen: Pen, points: [Vector]) {
  brush.line(pen, points, 16.0, "rgb(255 250 230 / 0.07)")
  brush.line(pen, points, 8.0, "rgb(255 250 230 / 0.14)")
  brush.line(pen, points, 3.6, colors.stroke)
}

// A line that's still being drawn has a spark at its tip, and a small target where it began.
pub fn paint_wet(pen: Pen, points: [Vector]) {
  start = points.first() else return
  paint(pen, points)
  brush.circle(pen, start, 9.0, 1.5, "rgb(255 253 244 / 0.7)")
  brush.glow(pen, points[points.size - 1], 34.0, "255 240 190", 0.75)
}

pub fn paint_refused(pen: Pen, points: [Vector]) {
  brush.dashes(pen, points, 2.5, "rgb(255 253 244 / 0.55)")
}
