// Whole games, from the first press to the score.
import test_tabs { css, wait }
import ./helpers { open_page, score, seed_states, solve, the_flask }

with test_tabs

test "the solution, played with Space, catches every fleck of the hardest lesson" {
  set_time_limit(120s)
  tab = open_page("/?flask=12")
  expect score(tab) == "0 of 21 caught"
  solve(tab, :lesson(12))
  expect score(tab) == "21 of 21 caught"
}

test "one crystal alone catches its own flecks, and the others are lost" {
  set_time_limit(120s)
  tab = open_page("/?flask=3")
  tab.click(the_flask())
  wait(40s)
  expect score(tab) == "3 of 9 caught, 6 lost"
  expect tab.count(css(".fleck-caught")) == 3 and tab.count(css(".fleck-lost")) == 6
  expect seed_states(tab) == ["Sapphire, dropped", "Citrine, waiting", "Ruby, waiting"]
}

test "random clicks and keys never break the page" {
  set_time_limit(300s)
  open_page("/?flask=3").run_random_steps(40)
}
