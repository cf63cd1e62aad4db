import ./point { Point }

const ruby = Seed { mineral: :ruby }
const emerald = Seed { mineral: :emerald }

// The cell that's so many steps east of the middle, and then so many to the southeast.
fn spot(east: Int, southeast: Int = 0) -> Cell {
  lattice.cell_at(lattice.headings[0] * F64(east) + lattice.headings[1] * F64(southeast))
}

fn grow_for(edit flask: Flask, ticks: Int) {
  for _ in 0..ticks { flask.grow() }
}

fn grow_solid(edit flask: Flask) {
  while not flask.is_solid() { flask.grow() }
}

test "the first seed starts the clock" {
  var flask = Flask()
  grow_for(edit flask, 50)
  expect flask.now == 0 and not flask.is_solid()
  expect flask.drop(ruby, spot(0))
  grow_for(edit flask, 50)
  expect flask.now == 50
}

test "a ruby is a hexagon that grows by a cell every twelve ticks" {
  var flask = Flask()
  expect flask.drop(ruby, spot(0))
  grow_for(edit flask, 35)
  expect flask.arrivals.count(arrival => arrival is some(a) and a.tick <= 35) == 19
  expect flask.owner(spot(2)) == 0 and flask.owner(spot(3)) is none
  flask.grow()
  expect flask.owner(spot(3)) == 0 and flask.owner(spot(1, 2)) == 0
  expect flask.owner(spot(2, 2)) is none
}

test "a tie goes to the older seed, whichever side it's on" {
  side = each(-1, 1)
  var flask = Flask()
  expect flask.drop(ruby, spot(-4 * side))
  grow_for(edit flask, 12)

  // The ruby has three cells to go at 12 ticks each, and the emerald has six at 6.
  expect flask.drop(emerald, spot(6 * side))
  grow_for(edit flask, 35)
  expect flask.owner(spot(0)) is none
  flask.grow()
  expect flask.mineral_at(spot(0)) == :ruby and flask.mineral_at(spot(side)) == :emerald
}

test "a tie goes to the older seed even if the younger front set out first" {
  var flask = Flask()
  expect flask.drop(emerald, spot(-6))
  grow_for(edit flask, 12)
  expect flask.drop(ruby, spot(2))
  grow_for(edit flask, 24)
  expect flask.mineral_at(spot(0)) == :emerald and flask.mineral_at(spot(1)) == :ruby
}

test "a younger seed that's one tick sooner gets the cell" {
  var flask = Flask()
  expect flask.drop(ruby, spot(-4))
  grow_for(edit flask, 11)
  expect flask.drop(emerald, spot(6))
  grow_solid(edit flask)
  expect flask.mineral_at(spot(0)) == :emerald
}

test "a seed can't grow on a cell that has just turned solid, but can a tick before" {
  var flask = Flask()
  expect flask.drop(ruby, spot(0))
  grow_for(edit flask, 11)
  expect flask.drop(emerald, spot(-1))
  flask.grow()
  expect not flask.drop(emerald, spot(1))
  expect flask.mineral_at(spot(1)) == :ruby and flask.mineral_at(spot(-1)) == :emerald
}

test "a quick crystal can't pass through a slow one" {
  var alone = Flask(), blocked = Flask()
  expect alone.drop(emerald, spot(-20))
  expect blocked.drop(emerald, spot(-20)) and blocked.drop(ruby, spot(0))
  grow_solid(edit alone)
  grow_solid(edit blocked)

  // With nothing in its way, the emerald would be there 120 ticks ahead of the ruby.
  expect alone.arrivals[spot(40)]?.tick == 360
  expect blocked.mineral_at(spot(40)) == :ruby and blocked.arrivals[spot(40)]?.tick == 480
}

data Drop { seed: Seed, x: i8, y: i8, delay: u8 }

fn Drop.cell(self) -> Cell { lattice.cell_at(Point { x: F64(@x), y: F64(@y) } * 0.32) }

// A plain model, which settles one cell at a time in order of tick and then of seed. It returns the
// tick and the drop that each cell went to.
fn model(drops: [Drop]) -> Map<Cell, (Int, Int)> {
  var fronts = Heap<(Int, Int, Cell)>(), settled = Map<Cell, (Int, Int)>(), clock = 0
  for index, drop in drops {
    fronts.push((clock, index, drop.cell()), (a, b) => a < b)
    clock += drop.delay
  }

  while fronts.pop((a, b) => a < b) is some((tick, index, cell)) {
    if settled.has(cell) { continue }
    settled[cell] = (tick, index)
    for direction in 0..6 {
      next = neighbor(cell, direction) else continue
      if settled.has(next) { continue }
      fronts.push((tick + drops[index].seed.pace(direction), index, next), (a, b) => a < b)
    }
  }

  settled
}

test "every cell ends up solid, just as in a plain model" (drops: [Drop; 5]) {
  set_time_limit(120s)
  var flask = Flask(), grown = List<Int>()
  for index, drop in drops {
    if flask.drop(drop.seed, drop.cell()) { grown.push(index) }
    grow_for(edit flask, drop.delay)
  }

  grow_solid(edit flask)
  expected = model(drops)
  for cell in 0..cell_count {
    expect (flask.owner(cell) is not none) == lattice.is_inside(cell)
    expect flask.arrivals[cell].map(a => (a.tick, grown[a.crystal])) == expected.get(cell)
  }
}
