// Saving again after storage has been full, whatever other tabs have saved meanwhile.
import test_tabs { css }
import ./helpers { open_page, press_at, starred, tiles, wait_until_solid }

with test_tabs

test "once there's room, an offer stores the tab's unsaved slabs, and keeps the other tab's" {
  set_time_limit(120s)
  tab = open_page("/?flask=2")
  tab.set_storage_full(true)
  press_at(tab, [207, 297])
  tab.press("n")
  press_at(tab, [290, 420, 450])
  expect tiles(tab)[2] == "Cloudy · 6 of 9 flecks" and tab.stored(:local, "cabinet") is none
  tab.set_storage_full(false)
  other = open_page("/?flask=3")
  press_at(other, [290, 371, 450])
  other.close()
  tab.press("n")
  press_at(tab, [257, 366, 428])
  wait_until_solid()
  expect tab.texts(css(".verdict small")) == ["This slab is now in your cabinet."]
  for _ in 0..2 {
    expect tiles(tab)[1..4]
      == ["Flawless · 10 of 10 flecks", "Flawless · 9 of 9 flecks", "Flawless · 12 of 12 flecks"]
    expect starred(tab) == ["Head Start", "Three Corners", "The Blade"]
    tab.reload()
  }
}
