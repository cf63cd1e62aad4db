import test_tabs { BrowserTab, css, wait }
import ./helpers { open_page, press_at, saved_slab, score, seed_states, solve, wait_until_solid }

with test_tabs

fn verdict(tab: BrowserTab) -> List<Text> { tab.texts(css(".verdict h3, .verdict > p")) }

test "a flawless slab leads to the next flask, and Back returns" {
  set_time_limit(120s)
  tab = open_page("/?flask=1")
  solve(tab, :lesson(1))
  expect verdict(tab) == ["Flawless", "Every fleck is in a crystal of its own color."]

  // A stray press doesn't take the slab away.
  tab.press("space")
  expect score(tab) == "6 of 6 caught"

  tab.click("Next flask")
  expect tab.address() == "/?flask=2" and tab.is_visible("Head Start")
  expect tab.is_focused("Drop the citrine")
  tab.back()
  expect tab.is_visible("First Frost") and score(tab) == "0 of 6 caught"
}

test "the verdict says when a seed was wasted, and then there's another try" {
  set_time_limit(120s)
  tab = open_page("/?flask=1")
  press_at(tab, [0, 0])
  wait_until_solid()
  expect verdict(tab) == ["Cloudy", "1 seed landed on solid crystal, and couldn't grow."]
  tab.click("Try again")
  tab.press("space")
  expect seed_states(tab) == ["Ruby, dropped", "Sapphire, next"]
}

test "the verdict says when seeds were left, and the last lesson leads to a wild flask" {
  set_time_limit(120s)
  tab = open_page("/?flask=12")
  tab.press("space")
  wait(30s)
  expect verdict(tab) == ["Cloudy", "The flask set with 6 seeds still in the dropper."]
  tab.click("A wild flask")
  expect tab.address().starts_with("/?flask=wild-") and tab.is_visible("Wild flask")
}

test "a late press costs some flecks, and the verdict says how many" {
  set_time_limit(120s)
  tab = open_page("/?flask=3")

  // The solution's last press is at 450.
  press_at(tab, [290, 371, 510])
  wait_until_solid()
  expect score(tab) == "7 of 9 caught, 2 lost"
  expect verdict(tab) == ["Fine", "2 flecks ended up in the wrong color."]
}

test "a slab that the browser couldn't save isn't said to be in the cabinet" {
  set_time_limit(120s)
  tab = open_page("/?flask=1")
  tab.set_storage_full(true)
  press_at(tab, [0, 0])
  wait_until_solid()
  expect tab.stored(:local, "cabinet") is none
  expect tab.texts(css(".verdict small"))
    == ["This browser couldn't store the slab. Save its picture to keep it."]
}

test "the verdict says that a slab is in the cabinet just when it's stored, as room comes and goes" {
  set_time_limit(180s)
  tab = open_page("/?flask=1")
  for i, is_full in [each(false, true), each(false, true), false] {
    tab.set_storage_full(is_full)
    earlier = saved_slab(tab, :lesson(1))

    // Each try has the same score and a different picture, so each should replace the last.
    press_at(tab, [30 * i, 30 * i])
    wait_until_solid()
    is_stored = saved_slab(tab, :lesson(1)) != earlier
    expect is_stored == not is_full
    expect tab.is_visible("This slab is now in your cabinet.") == is_stored
    tab.press("r")
  }
}
