import ./level { Level }
import ./session { Session }

fn finished(level: Level, seconds_between_presses: F64) -> Session {
  var session = Session(level)
  while not session.round.is_over() {
    session.advance(seconds_between_presses)
    session.press()
  }

  session
}

test "a slab that's saved and grown again is the one that was played" {
  session = finished(:lesson(each(1, 9, 12)), each(0.1, 1.3, 4.0))
  slab = json.decode<Slab>(json.encode(session.slab()))
  expect slab.regrown().arrivals == session.round.flask.arrivals
  expect slab.caught == session.caught() and slab.flecks == session.puzzle.flecks
}

test "a slab with a seed outside the flask can't be read" {
  seed = `"seed":{"mineral":"ruby","facing":0}`
  slab = `{"crystals":[{SEED,"origin":CELL,"born":0}],"flecks":[],"caught":0}`.replace("SEED", seed)
  expect json.try_decode<Slab>(slab.replace("CELL", "9940")) is not none
  expect json.try_decode<Slab>(slab.replace("CELL", "0")) is none
}

test "a slab that was edited by hand still finishes growing" (crystals: List<Crystal>) {
  inside = crystals.filter(crystal => lattice.is_inside(crystal.origin))
  expect Slab { crystals: inside, flecks: [], caught: 0 }.regrown().is_solid() == (inside.size > 0)
}
