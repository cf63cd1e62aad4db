import test_tabs { open_tab, role, wait }

with test_tabs

test "a click on the flask drops a seed" {
  tab = open_tab("/?flask=9")
  tab.set_frame_rate(5)
  expect tab.texts(role(:status)) == ["0 of 15 caught"]
  tab.click(role(:img, "The flask"))
  wait(30s)
  expect tab.texts(role(:status)) == ["3 of 15 caught"]
}
