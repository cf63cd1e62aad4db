// What the verdict says and offers, including the swap for an equally good slab.
import test_tabs { BrowserTab, css, wait }
import ./helpers {
  cabinet_note, carry_on, open_page, press_at, saved_slab, score, seed_states, slab_of, solve,
  store_slabs, wait_until_solid, watch_until,
}

with test_tabs

const swap = "Keep this one instead"

fn verdict(tab: BrowserTab) -> List<Text> { tab.texts(css(".verdict h3, .verdict > p")) }

test "a flawless slab leads to the next flask, and Back returns" {
  set_time_limit(120s)
  tab = open_page("/?flask=1")
  solve(tab, :lesson(1))
  expect verdict(tab) == [
    "Flawless",
    "Every fleck is in a crystal of its own color.",
    "Hints was on, so this try wasn't unaided.",
  ]

  // A stray press doesn't take the slab away.
  tab.press("space")
  expect score(tab) == "6 of 6 caught"

  tab.click("Next flask")
  expect tab.address() == "/?flask=2" and tab.is_visible("Head Start")
  expect tab.is_focused("Drop the citrine")
  tab.back()
  expect tab.is_visible("First Frost") and score(tab) == "0 of 6 caught"
}

test "the verdict says when a seed was wasted, and then there's another try" {
  set_time_limit(120s)
  tab = open_page("/?flask=1")
  press_at(tab, [0, 0])
  wait_until_solid()
  expect verdict(tab) == ["Cloudy", "1 seed landed on solid crystal, and couldn't grow."]
  tab.click("Try again")
  tab.press("space")
  expect seed_states(tab) == ["Ruby, dropped", "Sapphire, next"]
}

test "the verdict says when seeds were left, and the last lesson leads to a wild flask" {
  set_time_limit(120s)
  tab = open_page("/?flask=12")
  tab.press("space")
  wait(30s)
  expect verdict(tab) == ["Cloudy", "The flask set with 6 seeds still in the dropper."]
  tab.click("A wild flask")
  expect tab.address().starts_with("/?flask=wild-") and tab.is_visible("Wild flask")
}

test "a late press costs some flecks, and the verdict says how many" {
  set_time_limit(120s)
  tab = open_page("/?flask=3")

  // The solution's last press is at 450.
  press_at(tab, [290, 371, 510])
  wait_until_solid()
  expect score(tab) == "7 of 9 caught, 2 lost"
  expect verdict(tab) == ["Fine", "2 flecks ended up in the wrong color."]
}

test "a slab that the browser couldn't save isn't said to be in the cabinet" {
  set_time_limit(120s)
  tab = open_page("/?flask=1")
  tab.set_storage_full(true)
  press_at(tab, [0, 0])
  wait_until_solid()
  expect tab.stored(:local, "cabinet") is none
  expect cabinet_note(tab) == ["This browser couldn't store the slab. Save its picture to keep it."]

  // That slab will go with the page, so a tie with it gets the warning too.
  play_first_lesson(tab, [60, 60])
  expect cabinet_note(tab) == [
    "Your cabinet has one as good.",
    "This browser couldn't store the slab. Save its picture to keep it.",
  ]
}

test "the verdict says that a slab is in the cabinet just when it's stored, as room comes and goes" {
  set_time_limit(180s)
  tab = open_page("/?flask=1")
  for i, is_full in [each(false, true), each(false, true), false] {
    tab.set_storage_full(is_full)
    earlier = saved_slab(tab, :lesson(1))

    // Each try has the same score and a different picture, and is chosen over the last.
    press_at(tab, [30 * i, 30 * i])
    wait_until_solid()
    if i > 0 { tab.click(swap) }
    is_stored = saved_slab(tab, :lesson(1)) != earlier
    expect is_stored == not is_full
    expect tab.is_visible("This slab is now in your cabinet.") == is_stored
    tab.press("r")
  }
}

fn play_first_lesson(tab: BrowserTab, presses: [Int]) {
  tab.press("r")
  press_at(tab, presses)
  wait_until_solid()
}

test "an equally good slab only takes the kept one's place if the player asks" {
  set_time_limit(120s)
  (first, second) = (slab_of(:lesson(1), [271, 420]), slab_of(:lesson(1), [271, 480]))
  tab = open_page("/?flask=1")
  play_first_lesson(tab, [271, 420])
  expect cabinet_note(tab) == ["This slab is now in your cabinet."] and not tab.is_visible(swap)
  play_first_lesson(tab, [271, 480])
  expect score(tab) == "6 of 6 caught" and first != second
  expect saved_slab(tab, :lesson(1)) == first
  expect cabinet_note(tab) == ["Your cabinet has one as good."]
  tab.click(swap)
  expect cabinet_note(tab) == ["This slab is now in your cabinet."] and not tab.is_visible(swap)
  tab.reload()
  expect saved_slab(tab, :lesson(1)) == second
}

test "there's nothing to swap for a worse slab, the very one that's kept, or a demonstration" {
  set_time_limit(180s)
  tab = open_page("/?flask=1")
  play_first_lesson(tab, [271, 420])
  play_first_lesson(tab, [271, 520])
  expect score(tab) == "4 of 6 caught, 2 lost"
  expect cabinet_note(tab).is_empty() and not tab.is_visible(swap)
  expect saved_slab(tab, :lesson(1)) == slab_of(:lesson(1), [271, 420])
  play_first_lesson(tab, [271, 420])
  expect cabinet_note(tab) == ["This slab is now in your cabinet."] and not tab.is_visible(swap)

  // The demonstration's slab is as good as this one, and different.
  store_slabs(tab, [(:lesson(1), slab_of(:lesson(1), [271, 480]))])
  expect tab.is_visible(swap)
  tab.press("r")
  tab.click("Show me")
  wait(22s)
  expect tab.count(css(".aid")) == 0
  expect tab.is_visible("Like so") and cabinet_note(tab).is_empty() and not tab.is_visible(swap)
}

test "the swap doesn't replace a better slab that another tab has kept meanwhile" {
  set_time_limit(120s)
  better = slab_of(:lesson(1), [271, 420])
  tab = open_page("/?flask=1")
  store_slabs(tab, [(:lesson(1), slab_of(:lesson(1), [60, 60]))])
  play_first_lesson(tab, [0, 0])
  expect tab.is_visible(swap)

  // A tab that hasn't heard of the better slab still has the button.
  is_heard = each(true, false)
  store_slabs(tab, [(:lesson(1), better)], is_heard: is_heard)
  if not is_heard { tab.click(swap) }
  expect saved_slab(tab, :lesson(1)) == better
  expect cabinet_note(tab).is_empty() and not tab.is_visible(swap)
}

test "a Flawless verdict says whether going back, Hints or both kept the try from being unaided" {
  set_time_limit(120s)
  (goes_back, has_hints, note) = each(
    (false, false, "This try was unaided."),
    (true, false, "You went back, so this try wasn't unaided."),
    (true, true, "You went back and had Hints on, so it wasn't unaided."),
  )

  tab = open_page("/?flask=2")
  if has_hints { tab.press("h") }
  press_at(tab, [207, 297])
  if goes_back {
    tab.press("z")
    carry_on(tab, 207, [297])
  }

  wait_until_solid()
  expect verdict(tab) == ["Flawless", "Every fleck is in a crystal of its own color.", note]
}

test "a Flawless verdict says that the player took over, whatever other help there was" {
  set_time_limit(120s)
  tab = open_page("/?flask=5")
  watch_until(tab, 350)
  tab.press("space")
  if each(false, true) {
    tab.press("h")
    tab.press("z")
    carry_on(tab, 218, [320, 382])
  } else {
    carry_on(tab, 320, [382])
  }

  wait_until_solid()
  expect verdict(tab) == [
    "Flawless",
    "Every fleck is in a crystal of its own color.",
    "You took over, so this try wasn't unaided.",
  ]
}
