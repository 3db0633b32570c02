// A light copy of a stroke, for looking at. It has every point that was painted, since the flowers
// are counted along them, and a stroke has at most 1,501 of those however long it is.
import json { Json }
import ./bounds { Bounds }
import ./record { Reach }
import ./stroke { Stroke }
import ./vector { Vector }

// A point is two 16-bit shares of the way across the box that holds the stroke.
const point_bytes = 4
const steps_across = 65535

pub type Line { left: Reach, top: Reach, right: Reach, bottom: Reach, shares: List<u8> }
  claim @shares.size > 0 and @shares.size % point_bytes == 0

pub Line is Json

pub fn Line.of(stroke: Stroke) -> Line {
  Bounds { low, high } = Bounds.at(stroke.points[0]).grown_to_hold(stroke.points)
  var shares = List<u8>()
  for point in stroke.points {
    shares.put_le16(share_of(point.x, low.x, high.x))
    shares.put_le16(share_of(point.y, low.y, high.y))
  }

  Line { left: low.x, top: low.y, right: high.x, bottom: high.y, shares }
}

pub fn Line.points(self) -> List<Vector> {
  List.filled_by(@shares.size / point_bytes, i => Vector {
    x: place_of(@shares.load_le16(point_bytes * i), @left, @right),
    y: place_of(@shares.load_le16(point_bytes * i + 2), @top, @bottom),
  })
}

fn share_of(place: F64, from: F64, to: F64) -> u16 {
  if from == to { return 0 }
  u16((F64(steps_across) * (place - from) / (to - from)).round().to_int_clamped(0, steps_across))
}

fn place_of(share: u16, from: F64, to: F64) -> F64 {
  from + (to - from) * F64(share) / F64(steps_across)
}
