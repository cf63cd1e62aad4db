// When a try's slab reaches the cabinet, and which slab the cabinet keeps.
import test_tabs { css, wait }
import ./helpers {
  color_at, mineral_of, open_page, press_at, saved_slab, score, seed_states, slab_of, solve, tiles,
  wait_until_solid, waste_the_flask,
}
import ./rules/point { Point }

with test_tabs

test "a won slab is kept if the player goes on to the next flask while it's setting" {
  set_time_limit(120s)
  tab = open_page("/?flask=5")
  press_at(tab, [218, 320, 382])
  wait(4s)
  expect score(tab) == "12 of 12 caught" and tab.count(css(".verdict")) == 0
  tab.press("n")
  expect tab.address() == "/?flask=6" and tiles(tab)[4] == "Flawless · 12 of 12 flecks"
  expect saved_slab(tab, :lesson(5)) == slab_of(:lesson(5), [218, 320, 382])
}

test "a slab is kept with its final score before that shows, and a worse try doesn't replace it" {
  set_time_limit(120s)
  tab = open_page("/?flask=5")
  press_at(tab, [218, 320, 420])
  expect not score(tab).starts_with("11 of")
  tab.reload()
  expect tiles(tab)[4] == "Fine · 11 of 12 flecks"
  press_at(tab, [218, 320, 500])
  tab.click("Start over")
  expect slab_of(:lesson(5), [218, 320, 500]).caught == 8
  expect saved_slab(tab, :lesson(5)) == slab_of(:lesson(5), [218, 320, 420])
}

test "a try with a seed still in the dropper is only kept if it sets" {
  set_time_limit(120s)
  tab = open_page("/?flask=5")
  press_at(tab, [218, 320])
  wait(1s)
  tab.click("Start over")
  expect tab.stored(:local, "cabinet") is none
  press_at(tab, [218, 320])
  wait(30s)
  expect tiles(tab)[4] == "Cloudy · 8 of 12 flecks"
  expect saved_slab(tab, :lesson(5)) == slab_of(:lesson(5), [218, 320])
}

test "a slab that's discarded while it's setting stays discarded" {
  set_time_limit(120s)
  tab = open_page("/?flask=5")
  press_at(tab, [218, 320, 382])
  wait(1s)
  tab.click("Cabinet")
  tab.click("Look at Kite Weather")
  tab.click("Discard")
  tab.click("Carry on")

  // A press with no seed left doesn't offer the slab again either.
  tab.press("space")
  wait_until_solid()
  expect tab.texts(css(".verdict h3")) == ["Flawless"] and tab.count(css(".verdict small")) == 0
  expect tiles(tab)[4] == "Still liquid" and saved_slab(tab, :lesson(5)) is none
}

type Exit = watch | next | start_over | show_me | another_flask | back | reload | close

test "however the player leaves after the last seed, the cabinet has the slab as it would set" {
  set_time_limit(120s)
  tab = open_page("/?flask=2")
  tab.click(css(".tile", showing: "First Frost"))

  // The last seed grows in one of these, and is wasted in the other.
  presses: List<Int> = [30, each(150, 31)]
  press_at(tab, presses)
  expect seed_states(tab)[1]
    == if presses[1] == 31 { "Sapphire, wasted" } else { "Sapphire, dropped" }
  match each(Exit.all) {
    :watch => wait_until_solid()
    :next => tab.press("n")
    :start_over => tab.click("Start over")
    :show_me => tab.click("Show me")
    :another_flask => tab.click("Daily")
    :back => tab.back()
    :reload => tab.reload()
    :close => tab.close()
  }

  expect saved_slab(open_page("/?flask=3"), :lesson(1)) == slab_of(:lesson(1), presses)
}

test "a better slab replaces a worse one, but not the other way round, and it outlasts a reload" {
  set_time_limit(180s)
  tab = open_page("/?flask=1")
  waste_the_flask(tab)
  expect tiles(tab)[..2] == ["Cloudy · 3 of 6 flecks", "Still liquid"]
  expect tab.is_visible("0 of 12 flawless") and tab.is_visible("This slab is now in your cabinet.")
  tab.click("Try again")
  solve(tab, :lesson(1))
  tab.click("Try again")
  waste_the_flask(tab)
  expect tiles(tab)[0] == "Flawless · 6 of 6 flecks" and tab.is_visible("1 of 12 flawless")
  expect not tab.is_visible("This slab is now in your cabinet.")

  // The first slab was all ruby, so a sapphire shows that the picture has changed too.
  puzzle = Level.lesson(1).puzzle()
  spot = puzzle.setup.route.point_at(puzzle.solution[1]) + Point { x: 3.0, y: 4.0 }
  expect mineral_of(color_at(tab, css(".tile canvas"), spot)) == :sapphire
  tab.reload()
  wait(250ms)
  expect tiles(tab)[0] == "Flawless · 6 of 6 flecks"
  expect mineral_of(color_at(tab, css(".tile canvas"), spot)) == :sapphire
}

test "a demonstration's slab isn't kept" {
  set_time_limit(120s)
  tab = open_page("/?flask=1")
  tab.click("Show me")
  wait(22s)
  expect tab.is_visible("Like so") and tiles(tab)[0] == "Still liquid"
}

test "a slab is kept even if the last seed itself fills the last liquid cell" {
  set_time_limit(120s)
  tab = open_page("/?flask=12")
  press_at(tab, [60, 86, 87, 258, 424, 591, 1121])
  expect seed_states(tab)[6] == "Citrine, dropped" and tab.is_visible("Try again")
  wait(500ms)
  expect tiles(tab)[11] == "Cloudy · 6 of 21 flecks"
}

test "a slab that the last seed finishes is kept at once, even if there's no tick after it" {
  set_time_limit(120s)
  tab = open_page("/?flask=12")
  press_at(tab, [60, 86, 87, 258, 424, 591, 1121])
  tab.click("Try again")
  expect tiles(tab)[11] == "Cloudy · 6 of 21 flecks"
}
