// The kinds of seed, and how fast each grows in each direction.
import json { Json }
import ./lattice { Direction }
import ./point { Point }

pub table Mineral | title: Str | habit: Str {
  ruby            | "Ruby"     | "an even hexagon"
  citrine         | "Citrine"  | "a sharp triangle"
  sapphire        | "Sapphire" | "a broad tablet"
  emerald         | "Emerald"  | "a long, quick blade"
  amethyst        | "Amethyst" | "a kite that races one way"
}

// How many ticks a front takes to cross one cell.
pub const slowest_pace = 30
pub type Pace = Int where 1 <= it <= slowest_pace

// A mineral's shape is nothing but its paces. Where one is the sum of the two beside it, the
// crystal has a flat face, and where it's less, a corner. Kept slabs are grown again from these
// numbers, so changing one would change people's pictures.
table paces(mineral: Mineral) -> [Pace; 6] {
  :ruby     => [12, 12, 12, 12, 12, 12]
  :citrine  => [8, 16, 8, 16, 8, 16]
  :sapphire => [9, 9, 18, 9, 9, 18]
  :emerald  => [6, 18, 18, 6, 18, 18]
  :amethyst => [6, 12, 30, 18, 30, 12]
}

pub data Seed { mineral: Mineral, facing: Direction = 0 }
pub Seed is Json

// A fleck or an icon stands for a mineral and not for one seed, so they all face the same way.
const up_and_right: Direction = 5

pub fn Mineral.emblem(self) -> Seed { Seed { mineral: self, facing: up_and_right } }

pub fn Seed.pace(self, direction: Direction) -> Pace {
  paces(@mineral)[lattice.turned(direction, -@facing)]
}

// How far the crystal spreads along a direction in one tick, if nothing is in its way.
pub fn Seed.velocity(self, direction: Direction) -> Point {
  lattice.headings[direction] / F64(@pace(direction))
}

// The directions in which the crystal has a corner, clockwise.
pub fn Seed.corners(self) -> List<Direction> {
  var corners = List<Direction>()
  for direction in 0..6 {
    detour = @pace(lattice.turned(direction, -1)) + @pace(lattice.turned(direction, 1))
    if @pace(direction) < detour { corners.push(direction) }
  }

  corners
}
