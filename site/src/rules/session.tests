import ./round { play }

test "a second is sixty ticks, at any frame rate" {
  frames = each(4, 32, 128)
  var session = Session(:lesson(1))
  for _ in 0..frames { session.advance(1.0 / F64(frames)) }
  expect session.round.clock == 60
}

test "time runs faster from the last seed until the flask is solid" {
  var session = Session(:lesson(1))
  session.press()
  session.advance(1.0)
  expect session.round.clock == 60
  session.press()
  session.advance(1.0)
  expect session.round.clock == 210
  session.advance(30.0)
  expect session.round.is_over()
  expect session.ended_at == play(session.puzzle.setup, [0, 60]).clock
  ended = session.round.clock
  session.advance(1.0)
  expect session.round.clock == ended + 60
}

test "starting over gives the same flask, untouched" {
  var session = Session(:lesson(2))
  session.press()
  session.advance(1.01)
  session.restart()
  expect session.round == Session(:lesson(2)).round and session.fraction == 0.0
}

test "a demonstration catches every fleck, whatever the player presses" {
  var session = Session(:lesson(each(1..=12)))
  session.restart(is_demo: true)
  session.press()
  while not session.round.is_over() { session.advance(0.21) }
  expect session.round.drops.map(drop => drop.tick) == session.puzzle.solution
  expect session.caught() == session.puzzle.flecks.size
}

test "the last try is the player's latest that dropped anything" {
  var session = Session(:lesson(2))
  session.advance(1.0)
  session.press()
  session.restart()
  session.restart(is_demo: true)
  session.advance(10.0)
  session.restart()
  expect session.crosses.values().map(drop => drop.tick) == [60]
}

// Some frames of uneven length, and then a press.
data Move { frames_ms: [u8; 8] }

test "however uneven the frames, each press gets the tick that real time has come to" (
  moves: [Move; 3],
) {
  set_time_limit(120s)
  var session = Session(:lesson(3)), elapsed_ms = 0, ticks = List<Int>()

  // This keeps every press off the very edge of a tick, where rounding could go either way.
  session.advance(0.0001)
  for move in moves {
    for ms in move.frames_ms {
      session.advance(F64(ms) / 1000.0)
      elapsed_ms += ms
    }

    session.press()
    ticks.push(elapsed_ms * 60 / 1000)
  }

  while not session.round.is_over() { session.advance(0.21) }
  expect session.round.drops.map(drop => drop.tick) == ticks
  expect session.round.flask.arrivals == play(session.puzzle.setup, ticks).flask.arrivals
}

fn run_to(edit session: Session, tick: Int) {
  while session.round.clock < tick { session.advance(0.25 / 60.0) }
}

fn press_at(edit session: Session, ticks: [Int]) {
  for tick in ticks {
    run_to(edit session, tick)
    session.press()
  }
}

fn pressed_at(level: Level, ticks: [Int]) -> Session {
  var session = Session(level)
  press_at(edit session, ticks)
  session
}

fn take_back(edit session: Session) {
  session.go_back(session.seed_to_take_back() else panic("a seed has fallen"))
}

test "going back to any seed, at any time, gives the very round that there was before it" {
  // The amethyst is wasted.
  presses = [208, 276, 354, 440, 545, 587]
  var session = pressed_at(:lesson(12), presses)
  session.advance(each(0.0, 1.01, 60.0))
  seed = each(0..6)
  session.go_back(seed)
  var straight = pressed_at(:lesson(12), presses[..seed])
  run_to(edit straight, 208 - 120)
  expect session.round == straight.round and session.fraction == 0.0 and session.ended_at is none
}

test "going back to the first seed leaves two seconds before it, or as much as there was" {
  (pressed, expected) = each((0, 0), (60, 0), (120, 0), (121, 1), (5000, 4880))
  var session = pressed_at(:lesson(2), [pressed])
  take_back(edit session)
  expect session.round.clock == expected and session.round.flask == Flask()
}

test "Take back goes to the first seed that a solid flask left, and then back one at a time" {
  var session = pressed_at(:lesson(5), [218, 320])
  expect session.seed_to_take_back() == 1
  session.advance(60.0)
  for (clock, fallen) in [(320, 2), (218, 1), (98, 0)] {
    take_back(edit session)
    expect session.round.clock == clock and session.round.drops.size == fallen
  }

  expect session.seed_to_take_back() is none
}

test "a seed that itself fills the last liquid cell is taken back, even with seeds left" {
  var session = pressed_at(:lesson(12), [60, 86, 87, 258, 424, 1121])
  expect session.ended_at == 1121
  session.advance(each(0.0, 1.0))
  take_back(edit session)
  expect session.round == pressed_at(:lesson(12), [60, 86, 87, 258, 424]).round
}

test "a demonstration has nothing to take back" {
  var session = Session(:lesson(2))
  session.restart(is_demo: true)
  session.advance(each(4.0, 60.0))
  expect session.round.drops.size > 0 and session.seed_to_take_back() is none
}

fn cross_ticks(session: Session) -> List<Int?> {
  List.filled_by(session.puzzle.setup.seeds.size, seed => session.crosses.get(seed)?.tick)
}

test "going back moves only the returned seeds' crosses, and starting over replaces them all" {
  var session = pressed_at(:lesson(5), [10, 20, 30])
  session.go_back(2)
  expect cross_ticks(session) == [none, none, some(30)]
  press_at(edit session, [31])
  session.restart()
  press_at(edit session, [40, 50])
  session.go_back(1)
  expect cross_ticks(session) == [some(10), some(50), some(31)]
  session.go_back(0)
  session.restart()
  expect cross_ticks(session) == [some(40), some(50), some(31)]
  press_at(edit session, [60])
  session.restart()
  expect cross_ticks(session) == [some(60), none, none]
}

fn shown_until(level: Level, tick: Int) -> Session {
  var session = Session(level)
  session.restart(is_demo: true)
  run_to(edit session, tick)
  session
}

test "a demonstration can be taken over from its first seed's tick until just before its last's" {
  (tick, expected) = each((0, false), (217, false), (218, true), (381, true), (382, false))
  expect shown_until(:lesson(5), tick).can_take_over() == expected
  expect not pressed_at(:lesson(5), [218]).can_take_over()
}

test "taking over after any seed gives a straight try, which the rest of the solution finishes" {
  set_time_limit(120s)
  level = Level.lesson(each(1..=12))
  solution = level.puzzle().solution
  fallen = each(1..solution.size)
  var session = shown_until(level, each(solution[fallen - 1], solution[fallen] - 1))
  session.advance(0.5 / 60.0)
  session.take_over()
  expect session.round == pressed_at(level, solution[..fallen]).round and session.fraction == 0.0
  press_at(edit session, solution[fallen..])
  session.advance(60.0)
  expect session.caught() == session.puzzle.flecks.size and not session.is_unaided()
}

test "once it's taken over, the flask sets without another seed unless the player presses" {
  var session = shown_until(:lesson(12), 500)
  session.take_over()
  session.advance(70.0)
  expect session.round.is_over()
  expect session.round.drops.map(drop => drop.tick) == [208, 276, 354, 440]
}

test "taking over moves no cross, and its seeds then leave crosses as the player's own do" {
  var session = pressed_at(:lesson(5), [100, 150])
  session.restart(is_demo: true)
  run_to(edit session, 350)
  session.take_over()
  expect cross_ticks(session) == [some(100), some(150), none]
  take_back(edit session)
  expect cross_ticks(session) == [some(100), some(320), none]
  session.restart()
  expect cross_ticks(session) == [some(218), none, none]
}

// A wait, and then a press or a try at going back.
data Turn { wait: u8, back_to: Seat? }
type Seat = Int where 0 <= it < 4

test "after any presses and going back, the flask is a straight try with the presses that stand" (
  turns: [Turn; 8],
) {
  set_time_limit(120s)
  var session = Session(:lesson(6)), standing = List<Int>()
  for turn in turns {
    run_to(edit session, session.round.clock + turn.wait)
    if turn.back_to is some(seed) and seed < standing.size {
      session.go_back(seed)
      standing.truncate(seed)
    } else if session.round.next_seed() is not none {
      session.press()
      standing.push(session.round.clock)
    }
  }

  var straight = pressed_at(:lesson(6), standing)
  run_to(edit straight, session.round.clock)
  expect session.round == straight.round
}

type Step =
  | press
  | toggle_hints
  | go_back(Seat)
  | take_back
  | wait
  | start_over
  | show_me
  | take_over

// What a try has been through, and whether Hints was on just afterward.
data Event { step: Step, has_hints: Bool }

// Whether Hints was on at some time from the try's first press to its last. A try that's taken over
// has had its first press by then.
fn had_hints(events: [Event]) -> Bool {
  first = events.find_where(event => event.step is :press | :take_over) else return false
  last = events.find_last_where(event => event.step == :press) else return false
  events[first..=last].any(event => event.has_hints)
}

test "a try is unaided just when it has no taking over, no going back and no Hints among its presses" (
  turns: [(Bool, Step); 12],
) {
  set_time_limit(120s)

  // Presses have to be common, or most tries would end before they began.
  var steps = List<Step>()
  for (presses_first, step) in turns {
    if presses_first { steps.push(:press) }
    steps.push(step)
  }

  var session = Session(:lesson(3)), events = List<Event>(), has_hints = false, is_demo = false
  for step in steps {
    match step {
      :press => {
        if is_demo or session.round.next_seed() is none { continue }
        session.press()
      }
      :toggle_hints => {
        session.toggle_hints()
        has_hints = not has_hints
      }
      :go_back(seed) => {
        if is_demo or seed >= session.round.drops.size { continue }
        session.go_back(seed)
      }
      :take_back => session.go_back(session.seed_to_take_back() else continue)
      :wait => session.advance(12.0)
      :start_over | :show_me => {
        is_demo = step == :show_me
        session.restart(is_demo: is_demo)
      }
      :take_over => {
        // By now a demonstration has dropped two seeds of the three.
        session.restart(is_demo: true)
        session.advance(7.0)
        session.take_over()
        is_demo = false
        events.clear()
      }
    }

    events.push(Event { step, has_hints })
    if session.round.drops.is_empty() { events.clear() }
    went_back = events.any(event => event.step is :go_back(_) | :take_back)
    took_over = events.any(event => event.step == :take_over)
    expect session.shows_hints == has_hints and session.aid.took_over == took_over
    expect session.aid.went_back == went_back and session.aid.used_hints == had_hints(events)
    expect session.is_unaided() == not (is_demo or took_over or went_back or had_hints(events))
  }
}

test "Hints after the last press costs nothing, unless the player goes back and presses again" {
  var session = pressed_at(:lesson(5), [218, 320])
  session.toggle_hints()
  session.toggle_hints()
  session.advance(60.0)
  session.press()
  expect session.round.is_over() and session.is_unaided()
  take_back(edit session)
  expect session.aid.went_back and not session.aid.used_hints
  press_at(edit session, [382])
  expect session.aid.went_back and session.aid.used_hints
}
