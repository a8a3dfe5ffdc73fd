import test_tabs { css }
import ../playing { draw, open_on_day, pick, seats_with, shred, stamp, text_of }

with test_tabs

test "the stamp clears the largest circle, and pays what it offered, once" {
  tab = open_on_day(5)
  expect tab.is_disabled(css("#stamp"))
  for _ in 0..2 { draw(tab) }
  expect text_of(tab, ".move b, .move small") == "Draw | 41 left | Stamp 3 | 50 points"
  tab.double_click(css("#stamp"))
  expect text_of(tab, "#day, #score") == "7 of 48 | 50"
  expect seats_with(tab, ".paper") == [1, 4, 8, 9]
}

test "picked cards can be stamped only if they justify one another" {
  tab = open_on_day(10)
  pick(tab, 9)
  pick(tab, 6)
  expect tab.is_disabled(css("#stamp"))
  expect text_of(tab, "#advice") == "What you picked can't be stamped without Fence. Put back"
  pick(tab, 1)
  pick(tab, 9)
  expect seats_with(tab, "[aria-pressed='true']") == [1, 6]
  expect seats_with(tab, ".in-circle") == [1, 3, 5, 6, 7, 9]
  expect text_of(tab, "#stamp b, #stamp small") == "Stamp 2 | 20 points"
  stamp(tab)
  expect text_of(tab, "#score") == "20"
  expect seats_with(tab, ".in-circle") == [3, 5, 7]
}

test "a double click stamps the picked cards, and not the circle that's left" {
  tab = open_on_day(10)
  pick(tab, 1)
  pick(tab, 6)
  tab.double_click(css("#stamp"))
  expect seats_with(tab, ".in-circle") == [3, 5, 7]
}

test "picked cards are put back by the link, or by a draw" {
  tab = open_on_day(7)
  pick(tab, 4)
  if each(true, false) { tab.click("Put back") } else { draw(tab) }
  expect text_of(tab, "#stamp b") == "Stamp 3"
}

test "a full desk takes no more cards until one is shredded" {
  tab = open_on_day(9)
  expect seats_with(tab, ".shred") == []
  draw(tab)
  expect tab.is_disabled(css("#draw"))
  expect text_of(tab, "#advice") == "The desk is full. Stamp, or shred a card to make room."
  shred(tab, 2)
  expect seats_with(tab, ".paper") == [1, 3, 4, 5, 6, 7, 8, 9]
  draw(tab)
  expect text_of(tab, "#day, #score") == "11 of 48 | 0"
}
