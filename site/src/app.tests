// The page as a whole.
import test_tabs { css, open_tab }
import ./playing { choose, open_on_day, point_at, shred, stamp, text_of }

with test_tabs

test "README.md's example runs as it's shown" {
  set_time_limit(120s)
  tab = open_tab("/")
  tab.press("n")
  tab.type("File number", "3")
  tab.click("Open")
  for _ in 0..6 { tab.press("d") }
  expect text_of(tab, ".in-circle :is(.grant, .demand) b") == "Party | Noise | Noise | Party"
  expect text_of(tab, "#stamp small") == "20 points"
  for key in ["d", "d", "d", "e"] { tab.press(key) }
  expect text_of(tab, "[data-permit='moat'] .circle") == "Circle 9"
  point_at(tab, :moat)
  expect tab.count(css(".paper")) == 8 and tab.texts(css(".tag")) == List.filled(8, "Would be in")
  choose(tab, :moat)
  expect text_of(tab, "#slips") == "0"
  tab.press("s")
  expect text_of(tab, "#slips, #score") == "1 | 750"
}

test "stamping and shredding can be taken back, but drawing can't" {
  tab = open_on_day(10)
  shred(tab, 9)
  stamp(tab)
  expect text_of(tab, "#score") == "170"
  tab.click("Take back")
  expect text_of(tab, "#score, #stamp b") == "0 | Stamp 5"
  tab.click("Take back")
  expect text_of(tab, "#day, #stamp b") == "10 of 48 | Stamp 6"
  expect tab.is_disabled("Take back")
}

test "clicking about at random breaks nothing" {
  set_time_limit(120s)
  open_on_day(10).run_random_steps(60)
}
