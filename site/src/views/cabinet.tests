import test_tabs { css }
import ../playing { draw, open_on_day, pick, text_of }

with test_tabs

test "a file can be opened by its number" {
  tab = open_on_day(6)
  pick(tab, 1)
  tab.click("New game")
  expect tab.is_visible("Opening a file abandons your game, which is on day 6.")
  tab.type("File number", "1")
  tab.click("Open")
  draw(tab)
  expect text_of(tab, ".paper b") == "Moat | Hole | 7 days"
}

test "a number that's no file leaves the game alone" {
  set_time_limit(120s)
  tab = open_on_day(6)
  tab.click("New game")
  tab.type("File number", each("", "0", "dog", "100000000"))
  tab.click("Open")
  tab.click("Back to the desk")
  expect text_of(tab, "#day") == "6 of 48"
}

test "each button starts a game on day 0" {
  set_time_limit(120s)
  button = each("Today's file", "A random file", "This file again")
  tab = open_on_day(2)
  tab.click("New game")
  tab.click(button)
  expect text_of(tab, "#day") == "0 of 48"
  expect tab.is_visible("File 3, to date") == (button == "This file again")
}

test "past scores are listed, best first" {
  tab = open_on_day(0)
  tab.click("New game")
  expect tab.is_visible("Finish a file, and it will be kept here.")
  low = `{"file":20270108,"score":900,"largest_circle":9}`
  high = `{"file":7,"score":1200,"largest_circle":8}`
  tab.store(:local, "permit-office", `{"file":3,"records":[` + "{low},{high}" + `]}`)
  expect tab.texts(css("tbody td")) == ["7", "8", "1,200", "20270108", "9", "900"]
}
