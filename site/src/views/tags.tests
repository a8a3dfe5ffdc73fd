// The "Would be in" tags, which the choice puts on the desk's cards.
import test_tabs { BrowserTab, css, open_tab, wait }
import ../playing {
  choose, draw, open_on_day, pick, point_at, seats_with, stamp, stored_save, text_of,
}

with test_tabs

// The seats that are taken on day 9 of file 3.
const all_eight: List<Int> = [1, 2, 3, 4, 5, 7, 8, 9]

fn tagged(tab: BrowserTab) -> List<Int> { seats_with(tab, ".tag") }

fn point_away(tab: BrowserTab) { tab.hover(css("h1")) }

fn open_by_key(day: Int, file: Int = 3) -> BrowserTab {
  tab = open_on_day(day, file: file)
  point_away(tab)
  tab.press("e")
  tab
}

test "pointing at a permit tags the cards that would be in, and changes nothing" {
  tab = open_on_day(9)
  saved = stored_save(tab)
  point_away(tab)
  tab.press("e")
  expect tagged(tab) == []
  point_at(tab, :dog)
  expect tagged(tab) == [1, 3, 5, 7, 9]
  point_at(tab, :moat)
  expect tagged(tab) == all_eight and tab.texts(css(".tag")) == List.filled(8, "Would be in")
  expect seats_with(tab, ".in-circle") == [3, 5, 7]
  point_at(tab, :fence)
  expect tagged(tab) == [3, 5, 7]
  point_away(tab)
  expect tagged(tab) == [] and text_of(tab, "#day, #slips") == "9 of 48 | 1"
  expect stored_save(tab) == saved
}

test "the focus tags cards too, but the mouse wins" {
  tab = open_by_key(9)
  tab.press("tab")
  expect tagged(tab) == [1, 3, 5, 7, 9]
  point_at(tab, :moat)
  expect tagged(tab) == all_eight
  point_away(tab)
  expect tagged(tab) == [1, 3, 5, 7, 9]
  tab.press("escape")
  expect tagged(tab) == []
}

test "the mouse wins even if the focus moves later, and the focus tags nothing from Close" {
  tab = open_by_key(9)
  point_at(tab, :moat)
  for key in ["tab", "e"] { tab.press(key) }
  expect tagged(tab) == all_eight
  point_away(tab)
  for _ in 0..7 { tab.press("tab") }
  expect tagged(tab) == [3, 5, 7]
  tab.press("tab")
  expect tab.is_focused("Close the choice") and tagged(tab) == []
}

test "a card on its last day is never tagged" {
  tab = open_by_key(13, file: 9)
  expect seats_with(tab, ".in-circle").size == 9 and seats_with(tab, ".paper .last-day") == [5]
  point_at(tab, :noise)
  expect tagged(tab) == [1, 2, 3, 4, 6, 7, 8, 9]
  point_at(tab, :moat)
  expect tagged(tab) == [2, 7, 9]
  point_at(tab, :hole)
  expect tagged(tab) == []
}

test "the tags don't tell which of a permit's cards comes first" {
  tab = open_by_key(13, file: 9)
  point_at(tab, :dog)
  expect text_of(tab, "[data-permit='dog'] .circle") == "Circle 0 to 3" and tagged(tab) == []
  choose(tab, :dog)
  expect seats_with(tab, ".in-circle") == [5, 7, 8]
}

fn open_with_no_castles() -> BrowserTab {
  tab = open_on_day(13, file: 193)
  expect text_of(tab, "#stamp b") == "Stamp 7"
  stamp(tab)
  for _ in 0..8 { draw(tab) }
  expect text_of(tab, "#day") == "21 of 48" and seats_with(tab, ".in-circle") == [2, 4, 5]
  tab.press("e")
  tab
}

test "a permit with no cards left tags nothing, and a click lights the cards that were tagged" {
  tab = open_with_no_castles()
  point_at(tab, :castle)
  expect text_of(tab, "[data-permit='castle'] span") == "0 left" and tagged(tab) == []
  point_at(tab, :noise)
  expect tagged(tab) == [1, 2, 3, 4, 7, 9]
  choose(tab, :noise)
  expect text_of(tab, "#day") == "22 of 48" and tagged(tab) == []
  expect seats_with(tab, ".in-circle") == [1, 2, 3, 4, 5, 7, 9]
  expect text_of(tab, "[data-seat='5'] .paper .grant b") == "Noise"
}

test "the mouse wins from a permit with no cards left" {
  tab = open_with_no_castles()
  tab.focus(css("[data-permit='noise']"))
  point_at(tab, :castle)
  expect tagged(tab) == []
  point_away(tab)
  expect tagged(tab) == [1, 2, 3, 4, 7, 9]
}

test "a draw in another tab takes away the choice and its tags" {
  first = open_by_key(9)
  second = open_tab("/")
  point_at(first, :moat)
  expect tagged(first) == all_eight and tagged(second) == []
  draw(second)
  expect text_of(first, "#day") == "10 of 48" and first.count(css(".choice, .tag")) == 0
}

test "the tags go with the choice, and don't come back when it opens again" {
  set_time_limit(120s)
  tab = open_on_day(10)
  for seat in [1, 6] { pick(tab, seat) }
  stamp(tab)
  for key in ["e", "tab"] { tab.press(key) }
  point_at(tab, :party)
  expect tagged(tab) != []
  key = each("escape", "d", "s", "u", "enter")
  tab.press(key)
  expect tab.count(css(".choice, .tag")) == 0

  // Take back leaves the desk full.
  if key == "u" { tab.press("s") }
  point_away(tab)
  tab.press("e")
  expect tab.is_visible(css(".choice")) == (key != "enter") and tagged(tab) == []
}

test "a new game takes away the tags" {
  set_time_limit(120s)
  tab = open_by_key(9)
  tab.press("tab")
  expect tagged(tab) != []
  tab.press("n")
  tab.click("This file again")
  for key in ["d", "d", "d", "d", "d", "d", "d", "e"] { tab.press(key) }
  expect text_of(tab, "#day") == "7 of 48" and tab.is_visible(css(".choice")) and tagged(tab) == []
}

// Each tag is whole, in the window, and clear of the other tags and of every card's print.
fn expect_tags_in_the_clear(tab: BrowserTab, count: Int, window_height: Int) {
  wait(1s)
  (tags, blotter) = (tab.bounding_boxes(css(".tag")), tab.bounding_box(css(".blotter")))
  print = tab.bounding_boxes(css(".paper :is(.grant > *, .demand, .term > *, .picked)"))
  expect tags.size == count and print.size >= 5 * count
  expect blotter.y >= 0.0 and blotter.y + blotter.height <= F64(window_height)
  for index, tag in tags {
    expect tag.height >= 11.0
    expect tag.x >= blotter.x and tag.x + tag.width <= blotter.x + blotter.width
    expect tag.y >= blotter.y and tag.y + tag.height <= blotter.y + blotter.height
    expect (print + tags[..index]).filter(other => other.overlaps(tag)) == []
  }
}

test "the tags hide nothing, on a laptop or on a phone either way up, and the picks stay" {
  set_time_limit(120s)
  (width, height) = each((1280, 800), (375, 667), (375, 553), (667, 375))
  tab = open_on_day(9)
  tab.resize(width, height)
  wait(2s)
  pick(tab, 3)
  for key in ["e", "tab", "tab", "tab", "tab"] { tab.press(key) }
  expect tagged(tab) == all_eight and text_of(tab, "[data-seat='3'] .picked") == "Picked"
  expect_tags_in_the_clear(tab, 8, height)
  tab.press("escape")
  expect seats_with(tab, "[aria-pressed='true']") == [3] and seats_with(tab, ".picked") == [3]
}

test "nor do they hide anything on a full desk, whether or not its cards are picked" {
  set_time_limit(240s)
  tab = open_by_key(13, file: 9)
  for picks in [0, 9] {
    for seat in 1..=picks { pick(tab, seat) }
    expect tab.count(css(".picked")) == picks
    for (width, height) in [(1280, 800), (375, 667), (375, 553), (667, 375)] {
      tab.resize(width, height)
      wait(2s)
      point_at(tab, :noise)
      expect_tags_in_the_clear(tab, 8, height)
    }
  }
}

test "a permit that opens under the mouse tags its cards" {
  set_time_limit(120s)
  tab = open_on_day(9)
  tab.resize(375, 667)
  wait(2s)
  tab.press("e")
  point_at(tab, :moat)
  tab.press("escape")
  wait(1s)
  expect tagged(tab) == []
  tab.press("e")

  // Chromium finds what's under a still mouse as it paints, which a picture forces and a wait
  // doesn't.
  for _ in 0..3 { tab.screenshot("under-the-mouse") }
  expect tab.count(css("[data-permit='moat']:hover")) == 1 and tagged(tab) == all_eight
}

test "a finger tags nothing, and its first tap expedites" {
  set_time_limit(120s)
  tab = open_by_key(9)
  tab.finger_down(css("[data-permit='moat']"), 10.0, 10.0)
  expect tagged(tab) == []
  tab.finger_up()
  expect text_of(tab, "#day, #slips, #stamp b") == "10 of 48 | 0 | Stamp 9" and tagged(tab) == []
}
