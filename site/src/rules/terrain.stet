// The rocks and footpaths that break the rings. More of both appear as the meadow ages.
import math { pi }
import random { Rng }
import ./chance
import ./grid { meadow_size }
import ./meadow { Round, round_count }
import ./vector { Vector }

const first_rocks = 7
const rocks_each_round = 2
const second_trail_round = 3
const middle = Vector { x: F64(meadow_size) / 2.0, y: F64(meadow_size) / 2.0 }

pub data Rock { center: Vector, radius: F64, since: Round }

// A footpath that winds along `heading`, and passes `offset` to one side of the meadow's middle.
pub data Trail { heading: F64, offset: F64, sway: F64, phase: F64, since: Round }

pub data Terrain { rocks: List<Rock>, trails: List<Trail> }

// Each year's feet wear a path a little wider.
pub fn Trail.half_width(self, round: Round) -> F64 { 15.0 + 1.5 * F64(round - @since) }

fn Trail.sideways(self, along: F64) -> F64 { @offset + @sway * (along / 150.0 + @phase).sin() }

// A point on the path's center line. `along` is 0 beside the meadow's middle.
pub fn Trail.point(self, along: F64) -> Vector {
  middle + Vector { x: along, y: @sideways(along) }.turned(@heading)
}

// This measures across the path's heading, which is close enough for bends as gentle as these.
fn Trail.distance_to(self, point: Vector) -> F64 {
  local = (point - middle).turned(-@heading)
  (local.y - @sideways(local.x)).abs()
}

// Whether there's grass for `room` all about a point, in that round.
pub fn Terrain.is_open(self, point: Vector, round: Round, room: F64) -> Bool {
  @rocks.all(rock => rock.since > round or rock.center.distance_to(point) > rock.radius + room)
    and @trails.all(trail => {
      trail.since > round or trail.distance_to(point) > trail.half_width(round) + room
    })
}

pub fn Terrain.new(edit rng: Rng) -> Terrain {
  heading = chance.angle(edit rng)
  crossing = heading + chance.between(edit rng, 0.35, 0.65) * pi
  first = new_trail(edit rng, heading, 0)
  second = new_trail(edit rng, crossing, second_trail_round)
  var terrain = Terrain { rocks: [], trails: [first, second] }
  for round in 0..round_count {
    while terrain.rocks.size < first_rocks + round * rocks_each_round {
      terrain.try_rock(edit rng, round)
    }
  }

  terrain
}

fn new_trail(edit rng: Rng, heading: F64, since: Round) -> Trail {
  offset = chance.between(edit rng, -200.0, 200.0)
  sway = chance.between(edit rng, 35.0, 65.0)
  Trail { heading, offset, sway, phase: chance.angle(edit rng), since }
}

// Adds a rock at random, unless it would ever be on a path or another rock.
fn Terrain.try_rock(edit self, edit rng: Rng, since: Round) {
  center = chance.point(edit rng, margin: 40.0)
  radius = chance.between(edit rng, 20.0, 44.0)
  if @is_open(center, round_count - 1, radius + 8.0) { @rocks.push(Rock { center, radius, since }) }
}
