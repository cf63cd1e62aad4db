// Going back to a seed. The slab that's saved afterward shows that the game went to the right tick.
import test_tabs { BrowserTab, css, wait }
import ./helpers {
  carry_on, hears_keys_on_time, mark_at, open_page, press_at, saved_slab, score, scroll_to,
  scroll_to_bottom, seed_states, shows_whole_flask, slab_of, small_laptop, starred, tiles,
  wait_until_solid,
}

with test_tabs

fn hold_z(tab: BrowserTab) {
  tab.key_down("z")
  tab.key_repeat("z")
  tab.key_repeat("z")
  tab.key_up("z")
}

test "Z takes the last seed back from the verdict, and the try ends as a straight one would" {
  set_time_limit(120s)
  tab = open_page("/?flask=5")
  press_at(tab, [218, 320, 500])
  wait_until_solid()
  expect tab.texts(css(".verdict h3")) == ["Cloudy"] and score(tab) == "8 of 12 caught, 4 lost"
  tab.press("z")
  expect tab.count(css(".verdict")) == 0 and score(tab) == "0 of 12 caught"
  expect seed_states(tab) == ["Amethyst, dropped", "Sapphire, dropped", "Citrine, next"]
  expect mark_at(tab, :lesson(5), 500) == :citrine
  expect saved_slab(tab, :lesson(5)) == slab_of(:lesson(5), [218, 320, 500])
  carry_on(tab, 320, [382])
  wait_until_solid()
  expect tab.texts(css(".verdict h3")) == ["Flawless"] and starred(tab).is_empty()
  expect tab.is_visible("You went back, so this try wasn't unaided.")
  expect saved_slab(tab, :lesson(5)) == slab_of(:lesson(5), [218, 320, 382])
}

test "from a flask that set with a seed left, each Take back goes a seed further, to a liquid one" {
  set_time_limit(120s)
  tab = open_page("/?flask=5")
  press_at(tab, [218, 320])
  wait(30s)
  tab.click("Take back")
  expect tab.is_visible("Paused") and tab.is_focused("Carry on")
  expect seed_states(tab) == ["Amethyst, dropped", "Sapphire, dropped", "Citrine, next"]
  tab.press("z")
  expect seed_states(tab) == ["Amethyst, dropped", "Sapphire, next", "Citrine, waiting"]
  for _ in 0..2 {
    tab.press("z")
    expect seed_states(tab) == ["Amethyst, next", "Sapphire, waiting", "Citrine, waiting"]
  }

  carry_on(tab, 98, [218, 320, 382])
  expect saved_slab(tab, :lesson(5)) == slab_of(:lesson(5), [218, 320, 382])

  // That was a fresh try.
  expect starred(tab) == ["Kite Weather"]
}

test "holding Z goes back once, and Z does nothing in a demonstration" {
  set_time_limit(120s)
  tab = open_page("/?flask=2")
  press_at(tab, [60])
  hold_z(tab)
  expect seed_states(tab) == ["Citrine, next", "Ruby, waiting"]
  carry_on(tab, 0, [207, 208])
  expect saved_slab(tab, :lesson(2)) == slab_of(:lesson(2), [207, 208])
  hold_z(tab)
  expect tab.is_visible("Paused") and seed_states(tab) == ["Citrine, dropped", "Ruby, next"]
  tab.click("Show me")
  wait(4s)
  tab.press("z")
  expect tab.is_visible("One way to do it") and seed_states(tab)[0] == "Citrine, dropped"
  expect tab.is_disabled("Take back")
  wait(18s)
  tab.press("z")
  expect tab.is_visible("Like so") and tab.is_disabled("Take back") and starred(tab).is_empty()
  expect saved_slab(tab, :lesson(2)) == slab_of(:lesson(2), [207, 208])
}

test "there's no going back before the first press, or on the first screen" {
  tab = open_page("/")
  tab.press("z")
  expect not tab.is_visible("Paused") and not tab.is_visible("Take back")
  tab.visit("/?flask=2")
  tab.press("z")
  expect not tab.is_visible("Paused") and tab.is_disabled("Take back")

  // A click on the disabled button still leaves Space to the game.
  tab.point_at(css(".actions"), tab.bounding_box(css(".actions")).width - 20.0, 20.0)
  tab.pointer_down()
  tab.pointer_up()
  expect hears_keys_on_time(tab)
  tab.press("space")
  expect seed_states(tab)[0] == "Citrine, dropped" and tab.is_enabled("Take back")
}

type Stage = playing | paused | set

test "going back brings the flask into view, from play, a pause or the verdict" {
  set_time_limit(120s)
  tab = open_page("/?flask=2")
  press_at(tab, [30, 90])
  match each(Stage.all) {
    :playing => {}
    :paused => tab.click("Cabinet")
    :set => wait_until_solid()
  }

  is_by_key = each(true, false)
  if is_by_key { scroll_to_bottom(tab) } else { scroll_to(tab, 200.0) }
  expect not shows_whole_flask(tab, small_laptop)
  if is_by_key { tab.press("z") } else { tab.click("Take back") }
  expect tab.is_visible("Paused") and shows_whole_flask(tab, small_laptop)
  tab.press("space")
  expect not tab.is_visible("Paused") and seed_states(tab) == ["Citrine, dropped", "Ruby, next"]
}

test "going back doesn't offer a discarded slab again, but dropping the last seed again does" {
  set_time_limit(120s)
  tab = open_page("/?flask=1")
  press_at(tab, [30, 150])
  tab.click("Look at First Frost")
  tab.click("Discard")
  tab.press("z")
  wait(1s)
  expect tiles(tab)[0] == "Still liquid"
  carry_on(tab, 30, [150])
  expect saved_slab(tab, :lesson(1)) == slab_of(:lesson(1), [30, 150])
}

test "a click or a tap on a wasted seed in the row returns it and the later ones" {
  set_time_limit(120s)
  tab = open_page("/?flask=12")
  press_at(tab, [208, 276, 354, 440, 545, 587])
  expect seed_states(tab)[4] == "Amethyst, wasted" and score(tab).starts_with("5 of 21 caught")
  amethyst = "Go back to seed 5, the amethyst"
  if each(false, true) { tab.tap(amethyst) } else { tab.click(amethyst) }
  expect score(tab) == "3 of 21 caught"
  expect seed_states(tab) == [
    "Ruby, dropped",
    "Citrine, dropped",
    "Emerald, dropped",
    "Sapphire, dropped",
    "Amethyst, next",
    "Ruby, waiting",
    "Citrine, waiting",
  ]

  carry_on(tab, 440, [507, 587, 662])
  wait_until_solid()
  expect score(tab) == "21 of 21 caught"
  expect saved_slab(tab, :lesson(12)) == slab_of(:lesson(12), [208, 276, 354, 440, 507, 587, 662])
}

test "the player's fallen seeds can be reached by Tab, and no others are buttons" {
  set_time_limit(120s)
  tab = open_page("/?flask=5")
  expect tab.count(css(".seeds button")) == 0
  press_at(tab, [30, 90])
  expect tab.count(css(".seeds button")) == 2
  tab.press_in("How to play", "tab")
  tab.press("tab")
  expect tab.is_focused("Go back to seed 2, the sapphire")
  tab.press(each("space", "enter"))
  expect tab.is_focused("Carry on")
  expect seed_states(tab) == ["Amethyst, dropped", "Sapphire, next", "Citrine, waiting"]
  tab.click("Show me")
  wait(4s)
  expect seed_states(tab)[0] == "Amethyst, dropped" and tab.count(css(".seeds button")) == 0
}

test "a seed in the row goes back from the verdict too, and a double click goes no further" {
  set_time_limit(120s)
  tab = open_page("/?flask=5")
  press_at(tab, [30, 90, 150])
  wait_until_solid()
  expect tab.count(css(".verdict")) == 1
  tab.double_click("Go back to seed 2, the sapphire")
  carry_on(tab, 30, [])
  expect seed_states(tab) == ["Amethyst, dropped", "Sapphire, next", "Citrine, waiting"]
}
