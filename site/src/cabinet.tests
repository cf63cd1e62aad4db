// When a try's slab reaches the cabinet, and which slab the cabinet keeps.
import test_tabs { css, wait }
import ./helpers {
  open_page, press_at, saved_slab, score, seed_states, slab_of, tiles, wait_until_solid,
}

with test_tabs

test "a won slab is kept if the player goes on to the next flask while it's setting" {
  set_time_limit(120s)
  tab = open_page("/?flask=5")
  press_at(tab, [218, 320, 382])
  wait(4s)
  expect score(tab) == "12 of 12 caught" and tab.count(css(".verdict")) == 0
  tab.press("n")
  expect tab.address() == "/?flask=6" and tiles(tab)[4] == "Flawless · 12 of 12 flecks"
  expect saved_slab(tab, :lesson(5)) == slab_of(:lesson(5), [218, 320, 382])
}

test "a slab is kept with its final score before that shows, and a worse try doesn't replace it" {
  set_time_limit(120s)
  tab = open_page("/?flask=5")
  press_at(tab, [218, 320, 420])
  expect not score(tab).starts_with("11 of")
  tab.reload()
  expect tiles(tab)[4] == "Fine · 11 of 12 flecks"
  press_at(tab, [218, 320, 500])
  tab.click("Start over")
  expect slab_of(:lesson(5), [218, 320, 500]).caught == 8
  expect saved_slab(tab, :lesson(5)) == slab_of(:lesson(5), [218, 320, 420])
}

test "a try with a seed still in the dropper is only kept if it sets" {
  set_time_limit(120s)
  tab = open_page("/?flask=5")
  press_at(tab, [218, 320])
  wait(1s)
  tab.click("Start over")
  expect tab.stored(:local, "cabinet") is none
  press_at(tab, [218, 320])
  wait(30s)
  expect tiles(tab)[4] == "Cloudy · 8 of 12 flecks"
  expect saved_slab(tab, :lesson(5)) == slab_of(:lesson(5), [218, 320])
}

test "a slab that's discarded while it's setting stays discarded" {
  set_time_limit(120s)
  tab = open_page("/?flask=5")
  press_at(tab, [218, 320, 382])
  wait(1s)
  tab.click("Cabinet")
  tab.click("Look at Kite Weather")
  tab.click("Discard")
  tab.click("Carry on")

  // A press with no seed left doesn't offer the slab again either.
  tab.press("space")
  wait_until_solid()
  expect tab.texts(css(".verdict h3")) == ["Flawless"] and tab.count(css(".verdict small")) == 0
  expect tiles(tab)[4] == "Still liquid" and saved_slab(tab, :lesson(5)) is none
}

type Exit = watch | next | start_over | show_me | another_flask | back | reload | close

test "however the player leaves after the last seed, the cabinet has the slab as it would set" {
  set_time_limit(120s)
  tab = open_page("/?flask=2")
  tab.click(css(".tile", showing: "First Frost"))

  // The last seed grows in one of these, and is wasted in the other.
  presses: List<Int> = [30, each(150, 31)]
  press_at(tab, presses)
  expect seed_states(tab)[1]
    == if presses[1] == 31 { "Sapphire, wasted" } else { "Sapphire, dropped" }
  match each(Exit.all) {
    :watch => wait_until_solid()
    :next => tab.press("n")
    :start_over => tab.click("Start over")
    :show_me => tab.click("Show me")
    :another_flask => tab.click("Daily")
    :back => tab.back()
    :reload => tab.reload()
    :close => tab.close()
  }

  expect saved_slab(open_page("/?flask=3"), :lesson(1)) == slab_of(:lesson(1), presses)
}
