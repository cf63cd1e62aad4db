// How crystals grow. A cell that turns solid sends its crystal's front toward each neighbor, and
// every cell keeps the earliest front that's sent its way.
import json { Json }
import ./lattice { Cell, Direction, cell_count, is_inside, neighbor }
import ./seed { Mineral, Seed, slowest_pace }

part proofs/sameness
part proofs/setting

// Any flask is solid this many ticks after its first seed lands, which is 69 seconds. That's long
// enough for the slowest front to go to the middle, and from there to the wall.
pub const longest_growth = 2 * lattice.most_steps * slowest_pace

// A seed that landed in liquid, at the tick `born`.
pub data Crystal { seed: Seed, origin: Cell, born: Int }
pub Crystal is Json

// A crystal's front gets to a cell at `tick`. Crystals are numbered from the oldest.
pub data Arrival { tick: Int, crystal: Size, source: Source }
pub type Source = landing | growth(from: Cell, direction: Direction)

fn Arrival.beats(self, other: Arrival) -> Bool {
  @tick < other.tick or (@tick == other.tick and @crystal < other.crystal)
}

pub type Flask {
  // The ticks since the first seed landed.
  pub readonly now: Int,
  pub readonly crystals: List<Crystal>,
  // For each cell, the earliest front so far. The cell is solid once that tick has come.
  pub readonly arrivals: List<Arrival?>,
  // The cells that a front is on its way to, which saves looking through them all at each tick.
  pending: List<Cell>,
}
  claim is_in_order(@arrivals, @pending, @crystals, @now)
  // A crystal with a lower number is at least as old.
  claim every i, crystal in @crystals {
    crystal.born <= @now and every older in 0..i { @crystals[older].born <= crystal.born }
  }
  claim if @crystals.first() is some(first) { first.born == 0 } else { @now == 0 }
  // Every crystal has the cell that its seed landed on.
  claim every i, crystal in @crystals {
    is_inside(crystal.origin)
      and @arrivals[crystal.origin] == Arrival { tick: crystal.born, crystal: i, source: :landing }
  }
  // Each cell goes to the first crystal that reaches it, and a tie goes to the older seed.
  claim every cell in 0..cell_count {
    if is_reached(@arrivals[cell], @now) { has_spread(@arrivals, @crystals, cell, 6) }
  }
  // A solid cell belongs to its crystal for good.
  claim every method {
    @now >= (old self).now and keeps_solid_cells((old self).arrivals, @arrivals, (old self).now)
  }
  // So a fleck that has been caught is never lost again, and one that's lost is never caught.
  claim every method {
    every cell in 0..cell_count {
      if (old self).mineral_at(cell) is some(mineral) { @mineral_at(cell) == mineral }
    }
  }

spec fn is_reached(arrival: Arrival?, now: Int) -> Bool { arrival is some(a) and a.tick <= now }
spec fn is_awaited(arrival: Arrival?, now: Int) -> Bool { arrival is some(a) and a.tick > now }

spec fn is_in_order(arrivals: [Arrival?], pending: [Cell], crystals: [Crystal], now: Int) -> Bool {
  arrivals.size == cell_count
    and every cell in 0..cell_count { pending.has(cell) == is_awaited(arrivals[cell], now) }
    and every cell in 0..cell_count { is_rooted(arrivals, crystals, now, cell) }
}

// Crystals never grow through one another.
// A crystal gets a cell only by landing on it, or by growing at its own pace from a solid cell of
// its own next door. Each such step goes back in time, so the steps lead back to the seed.
spec fn is_rooted(arrivals: [Arrival?], crystals: [Crystal], now: Int, cell: Cell) -> Bool {
  arrival = arrivals[cell] else return true
  crystal = crystals.get(arrival.crystal) else return false
  match arrival.source {
    :landing => cell == crystal.origin and arrival.tick == crystal.born and crystal.born <= now
    :growth(from, direction) => neighbor(from, direction) == cell
      and arrivals[from] is some(parent)
      and parent.crystal == arrival.crystal
      and crystal.born <= parent.tick <= now
      and arrival.tick == parent.tick + crystal.seed.pace(direction)
  }
}

// In each of the first so many directions, the next cell has a front that's earlier than this
// cell's would be, or as early and from a seed that's at least as old.
spec fn has_spread(arrivals: [Arrival?], crystals: [Crystal], cell: Cell, directions: Int) -> Bool {
  here = arrivals[cell] else return false
  crystal = crystals.get(here.crystal) else return false
  every direction in 0..6 {
    if direction < directions and neighbor(cell, direction) is some(next) {
      due = here.tick + crystal.seed.pace(direction)
      arrivals[next] is some(there)
        and (there.tick < due or (there.tick == due and there.crystal <= here.crystal))
    }
  }
}

spec fn keeps_solid_cells(before: [Arrival?], after: [Arrival?], now: Int) -> Bool {
  every cell in 0..cell_count {
    if is_reached(before[cell], now) { after[cell] == before[cell] }
  }
}

// The only changes are fronts that are still on their way, and that beat the ones they replace.
spec fn only_adds_fronts(before: [Arrival?], after: [Arrival?], now: Int) -> Bool {
  every cell in 0..cell_count {
    after[cell] == before[cell]
      or (after[cell] is some(front)
        and front.tick > now
        and if before[cell] is some(rival) { front.beats(rival) })
  }
}

pub fn Flask.new() -> Flask {
  Flask { now: 0, crystals: [], arrivals: List.filled(cell_count, none), pending: [] }
}

// The number of the crystal that a cell belongs to, or none while it's liquid.
pub fn Flask.owner(self, cell: Cell) -> Size? {
  claim result == (if is_reached(@arrivals[cell], @now) { @arrivals[cell]?.crystal } else { none })

  arrival = try @arrivals[cell]
  if arrival.tick <= @now { arrival.crystal } else { none }
}

pub fn Flask.mineral_at(self, cell: Cell) -> Mineral? { @crystals[try @owner(cell)].seed.mineral }

pub fn Flask.is_growing(self) -> Bool {
  claim result == (not @crystals.is_empty() and not @is_solid())
  claim if result { 0 <= @now < longest_growth } by { stops_growing(self) }

  not @pending.is_empty()
}

pub fn Flask.is_solid(self) -> Bool {
  claim result == every cell in 0..cell_count { is_inside(cell) == (@owner(cell) is not none) } by {
    fills_the_disc(self)
  }

  not @crystals.is_empty() and @pending.is_empty()
}

// Whether one of the first so many crystals had the cell by this tick.
pub spec fn Flask.was_taken(self, cell: Cell, crystals: Int, tick: Int) -> Bool {
  @arrivals[cell] is some(arrival) and arrival.tick <= tick and arrival.crystal < crystals
}

// Whether the first so many crystals had left any cell liquid at this tick.
pub spec fn Flask.had_liquid(self, crystals: Int, tick: Int) -> Bool {
  any cell in 0..cell_count { is_inside(cell) and not @was_taken(cell, crystals, tick) }
}

pub spec fn Flask.was_solid_by(self, tick: Int) -> Bool {
  @is_solid() and every cell in 0..cell_count {
    if is_inside(cell) { is_reached(@arrivals[cell], tick) }
  }
}

// Every cell went to the same crystal in both, at the same tick.
pub spec fn Flask.is_same_slab(self, other: Flask) -> Bool {
  @crystals == other.crystals and every cell in 0..cell_count {
    @owner(cell) == other.owner(cell) and @arrivals[cell]?.tick == other.arrivals[cell]?.tick
  }
}

// The rules above leave nothing to chance: a slab is decided by which seeds landed, where and when.
pub proof fn same_crystals_same_slab(a: Flask, b: Flask) {
  require a.crystals == b.crystals, a.is_solid(), b.is_solid()
  claim a.is_same_slab(b)
  claim every cell in 0..cell_count { a.mineral_at(cell) == b.mineral_at(cell) }

  prove every cell in 0..cell_count {
    a.owner(cell) == b.owner(cell) and a.arrivals[cell]?.tick == b.arrivals[cell]?.tick
  } by {
    if a.arrivals[cell] is some(x) { grows_alike(a, b, a.crystals.size, x.tick, cell) }
  }
}

// Returns false if the seed lands on a crystal, where it can't grow.
pub fn Flask.drop(edit self, seed: Seed, cell: Cell) -> Bool {
  proved require is_inside(cell)
  claim result == (old @owner(cell) is none)
  claim if not result { identical(self, old self) }
  claim if result {
    @crystals == old @crystals + [Crystal { seed, origin: cell, born: @now }]
  }

  claim if result { @owner(cell) == old @crystals.size }
  claim @now == old @now

  if @owner(cell) is not none { return false }
  @arrivals[cell] = Arrival { tick: @now, crystal: @crystals.size, source: :landing }
  @crystals.push(Crystal { seed, origin: cell, born: @now })
  @pending.retain(other => other != cell)
  spread(edit @arrivals, edit @pending, @crystals, cell, @now)
  true
}

// Lets one tick pass. Until the first seed lands there's no clock to run.
pub fn Flask.grow(edit self) {
  claim @now == old @now + (if @crystals.is_empty() { 0 } else { 1 })
  claim @crystals == old @crystals

  if @crystals.is_empty() { return }
  @now += 1
  reached = @pending.filter(cell => @arrivals[cell]?.tick == @now)
  @pending.retain(cell => @arrivals[cell]?.tick != @now)
  for done, cell in reached {
    invariant is_in_order(@arrivals, @pending, @crystals, @now)
    invariant only_adds_fronts(old @arrivals, @arrivals, @now)
    invariant every i in 0..done { has_spread(@arrivals, @crystals, reached[i], 6) }

    spread(edit @arrivals, edit @pending, @crystals, cell, @now)
  }
}

// Sends the front on from a cell that has just turned solid.
fn spread(
  edit arrivals: List<Arrival?>,
  edit pending: List<Cell>,
  crystals: [Crystal],
  cell: Cell,
  now: Int,
) {
  proved require is_in_order(arrivals, pending, crystals, now) and arrivals[cell]?.tick == now
  claim is_in_order(arrivals, pending, crystals, now)
  claim only_adds_fronts(old arrivals, arrivals, now) and has_spread(arrivals, crystals, cell, 6)

  crystal = arrivals[cell]?.crystal else panic("a solid cell has an arrival")
  for direction in 0..6 {
    // Every front that's sent is rooted in this cell, and is listed as pending.
    invariant is_in_order(arrivals, pending, crystals, now)
    invariant only_adds_fronts(old arrivals, arrivals, now)

    // The neighbors so far have this front, or one that beats it.
    invariant has_spread(arrivals, crystals, cell, direction)

    next = neighbor(cell, direction) else continue
    tick = now + crystals[crystal].seed.pace(direction)
    front = Arrival { tick, crystal, source: :growth(cell, direction) }
    if arrivals[next] is some(rival) {
      if front.beats(rival) { arrivals[next] = front }
    } else {
      arrivals[next] = front
      pending.push(next)
    }
  }
}
