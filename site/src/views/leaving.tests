import test_tabs { css, wait }
import ../playing { draw, open_on_day, seats_with, stamp, text_of }

with test_tabs

test "stamped and expired cards are seen off, even if the moves come quickly" {
  tab = open_on_day(7)
  stamp(tab)
  draw(tab)
  expect seats_with(tab, ".approved") == [3, 5, 7]
  expect seats_with(tab, ".expired") == [1]
  expect text_of(tab, ".verdict b, .verdict strong") == "In order | +50"
  wait(2s)
  expect tab.count(css(".leaving, .verdict")) == 0
}

test "a stamp that's taken back stops being celebrated" {
  tab = open_on_day(7)
  stamp(tab)
  tab.click("Take back")
  expect tab.count(css(".leaving, .verdict")) == 0
}
