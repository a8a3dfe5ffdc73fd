import test_tabs { open_tab }
import ./playing { draw, open_on_day, shred, text_of }

with test_tabs

test "the sound stays off after a reload" {
  tab = open_tab("/")
  tab.click("Turn sound off")
  tab.reload()
  expect tab.is_visible("Turn sound on")
}

test "every move works with the sound on" {
  tab = open_on_day(9)
  tab.click("Turn sound on")
  draw(tab)
  shred(tab, 2)
  playing.stamp(tab)
  expect text_of(tab, "#score") == "260"
}
