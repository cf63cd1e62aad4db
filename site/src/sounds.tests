// Which chimes are rung. A fake speaker listens.
import test_tabs { css, wait }
import ./helpers {
  carry_on, open_page, phone, press_at, score, the_flask, wait_until_solid, watch_until,
}

// Each kind of chime is told by how many seconds it rings for.
const seed = 0.7
const wasted_seed = 0.15
const caught_fleck = 1.2
const lost_fleck = 0.5
const ending = 2.2

// Like a browser, it holds chimes back until sound is allowed and the page then asks again.
shared type FakeSpeaker { heard: List<F64> = [], held: List<F64> = [], is_allowed: Bool = true }

FakeSpeaker is Speaker {
  fn ring(edit self, _frequency: F64, seconds: F64, _delay: F64) {
    @held.push(seconds)
    @wake()
  }

  fn wake(edit self) {
    if @is_allowed { @heard += replace(edit @held, []) }
  }
}

with test_tabs, Speaker = FakeSpeaker {}

test "a try chimes for each seed, each fleck and its ending, unless the sound is off" {
  set_time_limit(120s)
  is_muted = each(true, false)
  tab = open_page("/?flask=1")
  if is_muted { tab.click("Turn sound off") }
  press_at(tab, [271, 420])
  wait_until_solid()
  expect score(tab) == "6 of 6 caught" and tab.count(css(".verdict")) == 1

  // The ending is a chord of six notes.
  chimes = List.filled(2, seed) + List.filled(6, caught_fleck) + List.filled(6, ending)
  expect Speaker.heard.sorted() == if is_muted { [] } else { chimes }
}

test "the switch works in the middle of a try, and what it silenced isn't played later" {
  set_time_limit(120s)
  tab = open_page("/?flask=1")
  press_at(tab, [0, 0])
  expect Speaker.heard == [seed, wasted_seed]
  tab.press("m")
  wait_until_solid()
  expect score(tab) == "3 of 6 caught, 3 lost"
  tab.press("m")
  tab.press("r")
  expect Speaker.heard == [seed, wasted_seed]
  press_at(tab, [0, 0])
  wait_until_solid()
  expect Speaker.heard.has(lost_fleck)
}

test "the first screen's demonstration is silent" {
  _ = open_page("/")
  wait(5s)
  expect Speaker.heard.is_empty()
}

test "wherever the first tap drops a seed, it has chimed by the tap's end, unless the sound is off" {
  set_time_limit(120s)
  tab = open_page("/?flask=1")
  Speaker.is_allowed = false

  // The button's gem is redrawn under the finger. Its points are its viewBox's.
  (target, at) = each((the_flask(), 200.0), ("Drop the ruby", 20.0), (css("#drop svg"), 0.0))
  tab.finger_down(target, at, at)

  // Another tab may turn the sound off while the chime is held back.
  is_muted = each(false, true)
  if is_muted { tab.store(:local, "muted", "true") }
  Speaker.is_allowed = true
  tab.finger_up()
  expect Speaker.heard == if is_muted { [] } else { [seed] }
}

test "going back is silent, and a fleck that's caught again chimes again" {
  set_time_limit(120s)
  tab = open_page("/?flask=1")
  press_at(tab, [271, 420])
  wait_until_solid()
  Speaker.heard = []
  tab.press("z")
  wait(1s)
  expect score(tab) == "0 of 6 caught" and Speaker.heard.is_empty()
  carry_on(tab, 271, [420])
  wait_until_solid()
  expect Speaker.heard.sorted() == [seed] + List.filled(6, caught_fleck) + List.filled(6, ending)
}

test "nothing chimes on going back past a wasted seed, to flecks that are still caught" {
  set_time_limit(120s)
  tab = open_page("/?flask=12")
  press_at(tab, [208, 276, 354, 440, 545, 587])
  Speaker.heard = []
  tab.click("Go back to seed 5, the amethyst")
  wait(1s)
  expect score(tab) == "3 of 21 caught" and Speaker.heard.is_empty()
}

test "taking over is silent, and a fleck that's caught again chimes again" {
  set_time_limit(120s)
  tab = open_page("/?flask=12", on: phone)
  watch_until(tab, 500)
  expect score(tab) == "4 of 21 caught"
  Speaker.heard = []
  tab.tap(the_flask())
  wait(1s)
  expect score(tab) == "3 of 21 caught" and Speaker.heard.is_empty()
  carry_on(tab, 440, [])
  wait(1s)
  expect Speaker.heard == [caught_fleck]
}
