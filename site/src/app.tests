// The header's Take back, and the page as a whole.
import test_tabs
import ./playing { open_on_day, shred, stamp, text_of }

with test_tabs

test "stamping and shredding can be taken back, but drawing can't" {
  tab = open_on_day(10)
  shred(tab, 9)
  stamp(tab)
  expect text_of(tab, "#score") == "170"
  tab.click("Take back")
  expect text_of(tab, "#score, #stamp b") == "0 | Stamp 5"
  tab.click("Take back")
  expect text_of(tab, "#day, #stamp b") == "10 of 48 | Stamp 6"
  expect tab.is_disabled("Take back")
}

test "clicking about at random breaks nothing" {
  set_time_limit(120s)
  open_on_day(10).run_random_steps(60)
}
