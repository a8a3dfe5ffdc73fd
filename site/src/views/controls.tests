import test_tabs { BrowserTab, css, wait }
import ../playing {
  draw, draw_in_run, open_on_day, open_on_last_circle, pick, seats_with, shred, stamp, text_of,
}

with test_tabs

test "the stamp clears the largest circle, and pays what it offered, once" {
  tab = open_on_day(5)
  expect tab.is_disabled(css("#stamp"))
  for _ in 0..2 { draw(tab) }
  expect text_of(tab, ".move b, .move small")
    == "Draw | 41 left | Expedite | 1 slip | Stamp 3 | 50 points"
  tab.double_click(css("#stamp"))
  expect text_of(tab, "#day, #score") == "7 of 48 | 50"
  expect seats_with(tab, ".paper") == [1, 4, 8, 9]
}

test "picked cards can be stamped only if they justify one another" {
  tab = open_on_day(10)
  pick(tab, 9)
  pick(tab, 6)
  expect tab.is_disabled(css("#stamp"))
  expect text_of(tab, "#advice") == "What you picked can't be stamped without Fence. Put back"
  pick(tab, 1)
  pick(tab, 9)
  expect seats_with(tab, "[aria-pressed='true']") == [1, 6]
  expect seats_with(tab, ".in-circle") == [1, 3, 5, 6, 7, 9]
  expect text_of(tab, "#stamp b, #stamp small") == "Stamp 2 | 20 points"
  stamp(tab)
  expect text_of(tab, "#score") == "20"
  expect seats_with(tab, ".in-circle") == [3, 5, 7]
}

test "a double click stamps the picked cards, and not the circle that's left" {
  tab = open_on_day(10)
  pick(tab, 1)
  pick(tab, 6)
  tab.double_click(css("#stamp"))
  expect seats_with(tab, ".in-circle") == [3, 5, 7]
}

// Seats 1 and 6 pay 20, and the circle that's kept back pays 50.
fn open_with_two_picked() -> BrowserTab {
  tab = open_on_day(10)
  for seat in [1, 6] { pick(tab, seat) }
  tab
}

test "a double tap stamps the picked cards, and a later tap stamps the circle that's left" {
  set_time_limit(120s)
  tab = open_with_two_picked()
  tab.tap(css("#stamp"))
  wait(400ms)
  tab.tap(css("#stamp"))
  expect text_of(tab, "#score, #stamp b") == "20 | Stamp 3"
  expect seats_with(tab, ".in-circle") == [3, 5, 7]
  wait(1s)
  tab.tap(css("#stamp"))
  expect text_of(tab, "#score") == "70"
}

test "no run of taps on Stamp stamps twice, however long or quick it is" {
  set_time_limit(120s)
  tab = open_with_two_picked()
  gap = each(50ms, 250ms, 480ms)
  for _ in 0..5 {
    tab.tap(css("#stamp"))
    expect text_of(tab, "#score") == "20"
    wait(gap)
  }

  wait(520ms - gap)
  tab.tap(css("#stamp"))
  expect text_of(tab, "#score") == "70"
}

test "the mouse or a key stamps at once, even during a run of taps" {
  set_time_limit(120s)
  tab = open_with_two_picked()
  for _ in 0..2 { tab.tap(css("#stamp")) }
  expect text_of(tab, "#score") == "20"
  key = each("", "s", "enter")
  if key == "" { stamp(tab) } else { tab.press_in(css("#stamp"), key) }
  expect text_of(tab, "#score") == "70"
}

test "picked cards are put back by the link, or by a draw" {
  tab = open_on_day(7)
  pick(tab, 4)
  if each(true, false) { tab.click("Put back") } else { draw(tab) }
  expect text_of(tab, "#stamp b") == "Stamp 3"
}

test "a full desk takes no more cards until one is shredded" {
  tab = open_on_day(9)
  expect seats_with(tab, ".shred") == []
  draw(tab)
  expect tab.is_disabled(css("#draw"))
  expect text_of(tab, "#advice") == "The desk is full. Stamp, or shred a card to make room."
  shred(tab, 2)
  expect seats_with(tab, ".paper") == [1, 3, 4, 5, 6, 7, 8, 9]
  draw(tab)
  expect text_of(tab, "#day, #score") == "11 of 48 | 0"
}

test "a double click on Draw keeps the circle that it closes, and a fresh click or a key doesn't" {
  set_time_limit(120s)
  tab = open_on_day(12, file: 9)
  tab.double_click(css("#draw"))
  expect text_of(tab, "#day, #stamp b, #stamp small") == "13 of 48 | Stamp 9 | 750 points"
  key = each("", "d", "enter", "space")
  if key == "" { draw(tab) } else { tab.press(key) }
  expect text_of(tab, "#day, #stamp small") == "14 of 48 | No circle"
}

test "a double click on Draw draws twice if the circle is safe" {
  tab = open_on_day(5)
  tab.double_click(css("#draw"))
  expect text_of(tab, "#day, #stamp b, #stamp small") == "7 of 48 | Stamp 3 | 50 points"
}

test "a third click on Draw does nothing once the second has closed a circle on its last day" {
  set_time_limit(120s)
  tab = open_on_day(6, file: 8)
  tab.double_click(css("#draw"))
  expect text_of(tab, "#day") == "8 of 48" and seats_with(tab, ".in-circle") == [3, 5]
  expect text_of(tab, "[data-seat='5'] :is(.grant, .term) b") == "Dog | Last day"
  draw_in_run(tab, 3)
  expect text_of(tab, "#day") == "8 of 48"
}

// Each of a test's taps is counted as a first one, as Chromium counts the fourth of a run.
test "quick taps on Draw stop at a circle's last day, and go on after a pause" {
  set_time_limit(120s)
  tab = open_on_day(10, file: 9)
  for _ in 0..8 {
    tab.tap(css("#draw"))
    wait(300ms)
  }

  expect text_of(tab, "#day, #stamp b") == "13 of 48 | Stamp 9"
  wait(300ms)
  tab.tap(css("#draw"))
  expect text_of(tab, "#day") == "14 of 48"
}

test "the advice gives the least and the most that the next card could make the circle pay" {
  (file, day, points) = each((415, 15, "170 to 750"), (3, 7, "100 to 170"), (2, 7, "260"))
  expect text_of(open_on_day(day, file: file), "#advice")
    == "The circle is safe for another day. The next card could make it {points} points."
}

test "the advice warns that stamping part of the last circle ends the game, which it then does" {
  set_time_limit(120s)
  tab = open_on_last_circle()
  expect text_of(tab, "#day, #score") == "48 of 48 | 1,230"
  expect seats_with(tab, ".in-circle") == [1, 2, 4, 5, 7, 8, 9]
  for seat in [2, 4, 5, 7, 8, 9] { pick(tab, seat) }
  expect text_of(tab, "#advice")
    == "Stamping only these ends the game. The whole circle pays 380 points. Put back"
  stamp(tab)
  expect text_of(tab, "#score, #advice") == "1,490 | The office is closed."
  expect tab.is_disabled("Take back")
}

test "there's no warning if a circle would remain, or if the whole of it is picked" {
  tab = open_on_last_circle()
  for seat in [2, 4] { pick(tab, seat) }
  expect text_of(tab, "#advice") == "The 2 cards you picked justify one another. Put back"
  for seat in [1, 5, 7, 8, 9] { pick(tab, seat) }
  expect text_of(tab, "#advice") == "The 7 cards you picked justify one another. Put back"
}

test "the stamp blames the picks if they can't be stamped, and otherwise says there's no circle" {
  expect text_of(open_on_day(5, browser: "other"), "#stamp small") == "No circle"
  (day, seat) = each((10, 3), (5, 1))
  tab = open_on_day(day)
  pick(tab, seat)
  expect tab.is_disabled(css("#stamp")) and text_of(tab, "#stamp small") == "Check your picks"
}

test "a stamp of six earns a slip, which Take back returns, and a stamp of three earns none" {
  tab = open_on_day(10)
  expect text_of(tab, "#slips") == "1"
  stamp(tab)
  expect text_of(tab, "#score") == "260" and text_of(tab, "#slips") == "2"
  tab.click("Take back")
  expect text_of(tab, "#slips") == "1"
  for seat in [3, 5, 7] { pick(tab, seat) }
  stamp(tab)
  expect text_of(tab, "#score") == "50" and text_of(tab, "#slips") == "1"
}
