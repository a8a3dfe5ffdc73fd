import test_tabs { BrowserTab, css, open_blank_tab, wait }
import ../playing { draw, open_on_day, pick, seats_with, store_save, text_of }

with test_tabs

fn open_by(tab: BrowserTab, button: Str) {
  tab.click("New game")
  tab.click(button)
}

fn file_shown(tab: BrowserTab) -> Text { tab.texts(css("h2 small", showing: "File")).join("") }

test "a file can be opened by its number" {
  tab = open_on_day(6)
  pick(tab, 1)
  tab.click("New game")
  expect tab.is_visible("Opening a file abandons your game, which is on day 6.")
  tab.type("File number", "1")
  tab.click("Open")
  draw(tab)
  expect text_of(tab, ".paper b") == "Moat | Hole | 7 days"
}

test "a tab that has fallen behind warns before it abandons the newer game" {
  set_time_limit(120s)
  tab = open_on_day(0)
  store_save(tab, `{"file":3,"moves":["draw","draw"]}`, is_heard: false)
  open_by(tab, "This file again")
  expect tab.is_visible("Opening a file abandons your game, which is on day 2.")
  tab.click("This file again")
  expect text_of(tab, "#day") == "0 of 48"
}

test "a number that's no file leaves the game alone" {
  set_time_limit(120s)
  tab = open_on_day(6)
  tab.click("New game")
  tab.type("File number", each("", "0", "dog", "100000000"))
  tab.click("Open")
  tab.click("Back to the desk")
  expect text_of(tab, "#day") == "6 of 48"
}

test "the range of file numbers is in sight when one outside it is refused" {
  set_time_limit(120s)
  tab = open_on_day(1)
  tab.click("New game")
  for (width, height) in [(1280, 800), (375, 667), (667, 375)] {
    tab.resize(width, height)
    for number in ["100000000", "0"] {
      tab.type("File number", number)
      tab.click("Open")
      range = tab.bounding_box(css("dialog small", text: "File numbers run from 1 to 99999999."))
      expect range.y >= 0.0 and range.y + range.height <= F64(height)
      expect tab.bounding_boxes(css("form label, form input")).all(box => not box.overlaps(range))
    }
  }

  tab.type("File number", "99999999")
  tab.click("Open")
  expect file_shown(tab) == "File 99999999, to date"
}

test "each button starts a game on day 0" {
  set_time_limit(120s)
  button = each("Today's file", "A random file", "This file again")
  tab = open_on_day(2)
  open_by(tab, button)
  expect text_of(tab, "#day") == "0 of 48"
  expect tab.is_visible("File 3, to date") == (button == "This file again")
}

// A test's clock starts at 09:00 UTC on 2027-03-01, which is an hour before midnight in Honolulu.
test "today's file follows the player's own date, even if the page has been open overnight" {
  set_time_limit(120s)
  tab = open_blank_tab()
  tab.set_time_zone("Pacific/Honolulu")
  tab.visit("/")
  expect file_shown(tab) == "File 20270228, to date"
  open_by(tab, "A random file")
  open_by(tab, "Today's file")
  expect file_shown(tab) == "File 20270228, to date"

  wait(61m)
  expect file_shown(tab) == "File 20270228, to date"
  open_by(tab, "Today's file")
  expect file_shown(tab) == "File 20270301, to date"
}

test "a random file is another one each time" {
  set_time_limit(120s)
  tab = open_on_day(0)
  var seen = Set<Text>()
  for _ in 0..3 {
    open_by(tab, "A random file")
    seen.add(file_shown(tab))
  }

  expect seen.size == 3
}

test "a game that's started again from the keyboard shows nothing of the last one" {
  set_time_limit(120s)
  tab = open_on_day(7)
  tab.press("s")
  expect seats_with(tab, ".leaving") == [3, 5, 7]
  tab.press("n")
  tab.click("This file again")
  expect tab.count(css(".paper, .leaving, .verdict")) == 0
}

test "past scores are listed, best first" {
  tab = open_on_day(0)
  tab.click("New game")
  expect tab.is_visible("Finish a file, and it will be kept here.")
  low = `{"file":20270108,"score":900,"largest_circle":9}`
  store_save(tab, `{"file":3,"records":[` + "{low},{playing.record_of_1200}" + `]}`)
  expect tab.texts(css("tbody td")) == ["7", "8", "1,200", "20270108", "9", "900"]
}
