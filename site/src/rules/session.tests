import ./round { play }

test "a second is sixty ticks, at any frame rate" {
  frames = each(4, 32, 128)
  var session = Session(:lesson(1))
  for _ in 0..frames { session.advance(1.0 / F64(frames)) }
  expect session.round.clock == 60
}

test "time runs faster from the last seed until the flask is solid" {
  var session = Session(:lesson(1))
  session.press()
  session.advance(1.0)
  expect session.round.clock == 60
  session.press()
  session.advance(1.0)
  expect session.round.clock == 210
  session.advance(30.0)
  expect session.round.is_over()
  expect session.ended_at == play(session.puzzle.setup, [0, 60]).clock
  ended = session.round.clock
  session.advance(1.0)
  expect session.round.clock == ended + 60
}

test "starting over gives the same flask, untouched" {
  var session = Session(:lesson(2))
  session.press()
  session.advance(1.01)
  session.restart()
  expect session.round == Session(:lesson(2)).round and session.fraction == 0.0
}

test "a demonstration catches every fleck, whatever the player presses" {
  var session = Session(:lesson(each(1..=12)))
  session.restart(is_demo: true)
  session.press()
  while not session.round.is_over() { session.advance(0.21) }
  expect session.round.drops.map(drop => drop.tick) == session.puzzle.solution
  expect session.caught() == session.puzzle.flecks.size
}

test "the last try is the player's latest that dropped anything" {
  var session = Session(:lesson(2))
  session.advance(1.0)
  session.press()
  session.restart()
  session.restart(is_demo: true)
  session.advance(10.0)
  session.restart()
  expect session.last_try.map(drop => drop.tick) == [60]
}

// Some frames of uneven length, and then a press.
data Move { frames_ms: [u8; 8] }

test "however uneven the frames, each press gets the tick that real time has come to" (
  moves: [Move; 3],
) {
  set_time_limit(120s)
  var session = Session(:lesson(3)), elapsed_ms = 0, ticks = List<Int>()

  // This keeps every press off the very edge of a tick, where rounding could go either way.
  session.advance(0.0001)
  for move in moves {
    for ms in move.frames_ms {
      session.advance(F64(ms) / 1000.0)
      elapsed_ms += ms
    }

    session.press()
    ticks.push(elapsed_ms * 60 / 1000)
  }

  while not session.round.is_over() { session.advance(0.21) }
  expect session.round.drops.map(drop => drop.tick) == ticks
  expect session.round.flask.arrivals == play(session.puzzle.setup, ticks).flask.arrivals
}
