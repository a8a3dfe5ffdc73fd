// Playing from the keyboard.
import test_tabs { BrowserTab, css, role, wait }
import ./playing { open_on_day, pick, seats_with, stamp, text_of }

with test_tabs

test "the game can be played from the keyboard, even once the focused button is disabled" {
  tab = open_on_day(10)
  tab.press("d")
  tab.press("s")
  expect text_of(tab, "#day, #score") == "10 of 48 | 260"
  tab.press("u")
  pick(tab, 2)
  tab.press("s")
  expect text_of(tab, "#score") == "0"
  for key in ["escape", "s", "d"] { tab.press(key) }
  expect text_of(tab, "#day, #score") == "11 of 48 | 260"
}

test "U keeps the picked cards when there's nothing to take back" {
  tab = open_on_day(10)
  pick(tab, 1)
  pick(tab, 6)
  for key in ["u", "s"] { tab.press(key) }
  expect seats_with(tab, ".in-circle") == [3, 5, 7]
}

// Day 10 is jammed, and stamping there gives something to take back.
test "a key does just what its button does, which is nothing if that's disabled" {
  set_time_limit(120s)
  (key, button) = each(("d", css("#draw")), ("s", css("#stamp")), ("u", role(:button, "Take back")))
  (day, has_stamped) = each((6, false), (10, false), (10, true))
  (by_key, by_button) = (open_on_day(day), open_on_day(day, browser: "other"))
  for tab in [by_key, by_button] {
    if has_stamped { stamp(tab) }
    for seat in if has_stamped { [2, 4] } else { [3, 5] } { pick(tab, seat) }
  }

  by_key.press(key)
  if by_button.is_enabled(button) { by_button.click(button) }
  wait(2s)
  shown = ".desk, .counter"
  expect text_of(by_key, shown) == text_of(by_button, shown)
}

fn hold(tab: BrowserTab, key: Str) {
  tab.key_down(key)
  for _ in 0..3 { tab.key_repeat(key) }
  tab.key_up(key)
}

test "a key that's held down draws one card" {
  key = each("d", "space", "enter")
  tab = open_on_day(1)
  tab.focus(css("#draw"))
  hold(tab, key)
  expect text_of(tab, "#day") == "2 of 48"
  hold(tab, key)
  expect text_of(tab, "#day") == "3 of 48"
}

test "a key that's held down stamps the picked cards, and not the circle that's left" {
  tab = open_on_day(10)
  pick(tab, 1)
  pick(tab, 6)
  tab.focus(css("#stamp"))
  hold(tab, each("s", "space", "enter"))
  expect seats_with(tab, ".in-circle") == [3, 5, 7]
}

test "keys don't play the game behind the handbook" {
  tab = open_on_day(1)
  tab.press("?")
  tab.press("d")
  tab.click("Understood")
  expect text_of(tab, "#day") == "1 of 48"
}
