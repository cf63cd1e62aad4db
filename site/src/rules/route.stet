// The dropper's path. It's a closed loop that doesn't depend on the player, so whatever could be
// done on one lap can be done on the next.
import math { tau }
import random { Rng }
import ./lattice { Cell }
import ./point { Point }

pub const ticks_per_second = 60

// The dropper keeps this close to the middle, which is well clear of the wall.
const reach = 50.0

// Where the dropper is at each tick of a lap.
pub type Route { pub readonly points: List<Point> }
  where @points.size > 0 and @points.all(point => lattice.is_inside(lattice.cell_at(point)))

pub fn Route.lap(self) -> Int { @points.size }

// The cell that a seed lands on if it's released at this tick.
pub fn Route.cell_at(self, tick: Int) -> Cell {
  claim lattice.is_inside(result)

  lattice.cell_at(@point_at(tick))
}

pub fn Route.point_at(self, tick: Int) -> Point { @points[tick.floor_mod(@lap())] }

// One of the spinning arms that, joined end to end, carry the dropper.
data Arm { length: F64, turns: Int, phase: F64 }

// How many times each of the three arms turns in a lap.
const gearings = [
  (1, -2, 3), (-1, 2, 4), (1, 3, -2), (-1, -3, 2), (1, -3, 2), (-1, 3, -2), (2, -1, 3), (-2, 1, -3),
]

// A looping route, along which the dropper averages `speed` cells a second.
pub fn Route.wandering(edit rng: Rng, speed: F64) -> Route {
  (first, second, third) = gearings[rng.below(gearings.size)]
  arms = [
    Arm { length: 1.0, turns: first, phase: tau * rng.float() },
    Arm { length: 0.6 + 0.3 * rng.float(), turns: second, phase: tau * rng.float() },
    Arm { length: 0.1 + 0.15 * rng.float(), turns: third, phase: tau * rng.float() },
  ]

  seconds = length_of(lap_of(arms, 360)) / speed

  // allow(slow-guard): a lap is a few thousand points at most, and is checked once.
  Route { points: lap_of(arms, (seconds * F64(ticks_per_second)).to_int_clamped(1, 3600)) }
}

// The tip of the last arm at so many moments of a lap, scaled to fill the flask.
fn lap_of(arms: [Arm], count: Size) -> List<Point> {
  points = List.filled_by(count, i => tip_of(arms, tau * F64(i) / F64(count)))
  farthest = points.map(point => point.length()).max() else reach
  points.map(point => point * (reach / farthest))
}

fn tip_of(arms: [Arm], angle: F64) -> Point {
  var tip = Point {}
  for arm in arms {
    tip += Point.polar(arm.length, arm.phase + angle * F64(arm.turns))
  }

  tip
}

fn length_of(points: [Point]) -> F64 {
  var length = 0.0
  for i, point in points { length += point.distance_to(points[(i + 1) % points.size]) }
  length
}
