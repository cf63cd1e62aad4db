import ./session { Session }

fn gaps(moments_ms: List<F64>) -> List<F64> {
  var stopwatch = Stopwatch(), seconds = List<F64>()
  for moment in moments_ms { seconds.push(stopwatch.seconds_until(moment)) }
  seconds
}

test "time starts at the first moment, a stall is cut short, and a late press counts nothing twice" {
  expect gaps([5000.0, 5125.0, 5125.0]) == [0.0, 0.125, 0.0]
  expect gaps([0.0, 9000.0, 9125.0]) == [0.0, 0.25, 0.125]
  expect gaps([0.0, 125.0, 100.0, 250.0]) == [0.0, 0.125, 0.0, 0.125]
}

test "a press between two frames gets its own tick, at any frame rate" {
  frame_ms = 1000.0 / F64(each(4, 10, 30, 60, 144))

  // Each is a little way into its tick. At four frames a second, the first three share a frame.
  ticks = [61, 62, 74, 130, 209, 300]
  into_tick = each(0.05, 0.5, 0.95)
  var session = Session(:lesson(11)), stopwatch = Stopwatch(), frame = 0.0
  for tick in ticks {
    press_ms = (F64(tick) + into_tick) * 1000.0 / 60.0
    while frame * frame_ms <= press_ms {
      session.advance(stopwatch.seconds_until(frame * frame_ms))
      frame += 1.0
    }

    session.advance(stopwatch.seconds_until(press_ms))
    session.press()
  }

  expect session.round.drops.map(drop => drop.tick) == ticks
}
