// The flask is a disc of hexagonal cells. Hexagons that touch always share a side, so there's no
// corner at which two crystals could cross.
import ./point { Point }

// The flask's radius, in cells.
pub const radius = 60

// Cells are numbered along the rows of a leaning square, which holds the disc and a ring of wall.
const half_side = 70
const side = 2 * half_side + 1
pub const cell_count = side * side

const row_height = 0.8660254037844386

pub type Cell = Int where 0 <= it < cell_count

// The six ways out of a cell, clockwise from the east.
pub type Direction = Int where 0 <= it < 6

const strides = [1, side, side - 1, -1, -side, 1 - side]

pub const headings = [
  Point { x: 1.0, y: 0.0 },
  Point { x: 0.5, y: row_height },
  Point { x: -0.5, y: row_height },
  Point { x: -1.0, y: 0.0 },
  Point { x: -0.5, y: -row_height },
  Point { x: 0.5, y: -row_height },
]

const insides = List.filled_by(cell_count, cell => is_within_radius(cell))

fn is_within_radius(cell: Int) -> Bool {
  (column, row) = (cell % side - half_side, cell / side - half_side)
  column * column + column * row + row * row <= radius * radius
}

pub fn is_inside(cell: Cell) -> Bool { insides.get(cell) == true }

// The direction that's this many sixths of a turn clockwise.
pub fn turned(direction: Direction, sixths: Int) -> Direction { (direction + sixths).floor_mod(6) }

// The next cell in a direction, or none where the wall is.
pub fn neighbor(cell: Cell, direction: Direction) -> Cell? {
  next = try Cell.of(cell + strides[direction])
  if is_inside(next) { next } else { none }
}

pub fn center(cell: Cell) -> Point {
  headings[0] * F64(cell % side - half_side) + headings[1] * F64(cell / side - half_side)
}

// The cell whose center is nearest to a point of the flask.
pub fn cell_at(point: Point) -> Cell {
  row = point.y / row_height
  corner = numbered(point.x - row / 2.0) + numbered(row) * side
  around: List<Cell> = [corner, corner + 1, corner + side, corner + side + 1]
  around.min_by(cell => center(cell).distance_to(point)) else panic("there are four cells")
}

// The row or column at or before a coordinate, counting from the square's edge.
fn numbered(coordinate: F64) -> Int {
  coordinate.floor().to_int_clamped(-half_side, half_side - 1) + half_side
}

pub const middle: Cell = half_side * side + half_side

// No cell of the flask is more steps than this from its middle.
pub const most_steps = 69

pub fn steps_from_middle(cell: Cell) -> Int {
  (column, row) = (cell % side - half_side, cell / side - half_side)
  max((column + row).abs(), max(column.abs(), row.abs()))
}

// Whether a step in this direction gets nearer to the middle, and can be taken back.
pub fn leads_inward(cell: Cell, direction: Direction) -> Bool {
  next = neighbor(cell, direction) else return false
  steps_from_middle(next) < steps_from_middle(cell) and neighbor(next, turned(direction, 3)) == cell
}

// A way toward the middle from each cell. The build checks this `where` for every cell.
type Signposts = List<Direction>
  where it.size == cell_count and every cell in 0..cell_count {
    cell == middle or not is_inside(cell) or leads_inward(cell, it[cell])
  }

const signposts: Signposts = List.filled_by(cell_count, cell => first_way_inward(cell))

fn first_way_inward(cell: Cell) -> Direction {
  for direction in 0..6 {
    if leads_inward(cell, direction) { return direction }
  }

  0
}

// The flask is all in one piece, so a crystal can get from any cell to any other.
pub spec fn way_inward(cell: Cell) -> Direction {
  claim if is_inside(cell) { 0 <= steps_from_middle(cell) <= most_steps }
  claim if is_inside(cell) and cell != middle { leads_inward(cell, result) }

  signposts[cell]
}
