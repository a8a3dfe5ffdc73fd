// Keeping the save, with other tabs, full storage and damage.
import test_tabs { BrowserTab, css, open_tab }
import ./playing { best_scores, draw, open_on_day, seats_with, shred, stamp, text_of }

with test_tabs

const one_record = `[{"file":7,"score":1200,"largest_circle":8}]`
const damaged_game = `{"file":3,"moves":["dr?"],"records":` + one_record + `}`

fn play_to_the_end(tab: BrowserTab) {
  while tab.count(css(".certificate")) == 0 {
    if tab.is_enabled(css("#stamp")) {
      stamp(tab)
    } else if tab.is_enabled(css("#draw")) {
      draw(tab)
    } else {
      shred(tab, 1)
    }
  }
}

fn draw_unsaved(tab: BrowserTab) {
  tab.set_storage_full(true)
  draw(tab)
  tab.set_storage_full(false)
}

test "a tab whose save failed catches up with another, and then saves as usual" {
  set_time_limit(240s)
  first = open_on_day(2)
  second = open_tab("/")
  draw_unsaved(first)
  expect text_of(first, "#day") == "3 of 48"
  for _ in 0..3 { draw(second) }
  expect text_of(first, "#day") == "5 of 48"

  for _ in 0..2 { draw(first) }
  stamp(first)
  for tab in [first, second] { expect text_of(tab, "#day, #score") == "7 of 48 | 50" }
  first.reload()
  expect text_of(first, "#day, #score") == "7 of 48 | 50"

  second.close()
  play_to_the_end(first)
  score = text_of(first, "#score")
  first.reload()
  expect best_scores(first).starts_with("3 | ") and best_scores(first).ends_with(" | {score}")
}

test "a tab whose save failed, and that missed another's, catches up at its next move" {
  newer = open_on_day(5, browser: "other").stored(:local, "permit-office")
  tab = open_on_day(2)
  draw_unsaved(tab)
  tab.store(:local, "permit-office", newer, is_heard: false)
  draw(tab)
  expect text_of(tab, "#day") == "5 of 48" and tab.stored(:local, "permit-office") == newer
  draw(tab)
  tab.reload()
  expect text_of(tab, "#day") == "6 of 48"
}

test "a tab whose save failed reports damage to the game, and saves every best score" {
  set_time_limit(120s)
  tab = playing.open_on_last_circle()
  tab.set_storage_full(true)
  stamp(tab)
  tab.set_storage_full(false)
  tab.store(:local, "permit-office", damaged_game)
  expect text_of(tab, "#day") == "0 of 48" and tab.has_text(css(".alert"), "scores were kept")
  draw(tab)
  tab.reload()
  expect text_of(tab, "#day") == "1 of 48" and best_scores(tab) == "15 | 8 | 1,610 | 7 | 8 | 1,200"
  expect tab.stored(:local, "permit-office.unread") == damaged_game
}

test "a tab whose save failed keeps its game if storage is cleared to make room" {
  tab = open_on_day(2)
  draw_unsaved(tab)
  tab.store(:local, "permit-office", none)
  draw(tab)
  tab.reload()
  expect text_of(tab, "#day") == "4 of 48" and tab.is_visible("File 3, to date")
}

test "a move replaces a damaged save, even if it leads back to the game that was lost" {
  tab = open_on_day(1, file: 20270301)
  before = tab.stored(:local, "permit-office")
  tab.store(:local, "permit-office", `{"file":0}`)
  draw(tab)
  expect text_of(tab, "#day") == "1 of 48" and tab.stored(:local, "permit-office") == before
  expect tab.stored(:local, "permit-office.unread") == `{"file":0}`
}
