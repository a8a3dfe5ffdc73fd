// Keeping the save, with other tabs, full storage and damage.
import json
import random
import test_tabs { BrowserTab, css, open_tab }
import ./playing {
  best_scores, damaged_game, draw, finish_hastily, load_with, open_on_day, record_as_listed, stamp,
  store_save, stored_save, text_of, unread_save, with_record,
}
import ./rules/career { Career }

with test_tabs

fn draw_unsaved(tab: BrowserTab) {
  tab.set_storage_full(true)
  draw(tab)
  tab.set_storage_full(false)
}

test "a tab whose save failed catches up with another, and then saves as usual" {
  set_time_limit(240s)
  first = open_on_day(2)
  second = open_tab("/")
  draw_unsaved(first)
  expect text_of(first, "#day") == "3 of 48"
  for _ in 0..3 { draw(second) }
  expect text_of(first, "#day") == "5 of 48"

  for _ in 0..2 { draw(first) }
  stamp(first)
  for tab in [first, second] { expect text_of(tab, "#day, #score") == "7 of 48 | 50" }
  first.reload()
  expect text_of(first, "#day, #score") == "7 of 48 | 50"

  second.close()
  finish_hastily(first)
  score = text_of(first, "#score")
  first.reload()
  expect best_scores(first).starts_with("3 | ") and best_scores(first).ends_with(" | {score}")
}

test "a tab whose save failed, and that missed another's, catches up at its next move" {
  newer = stored_save(open_on_day(5, browser: "other"))
  tab = open_on_day(2)
  draw_unsaved(tab)
  store_save(tab, newer, is_heard: false)
  draw(tab)
  expect text_of(tab, "#day") == "5 of 48" and stored_save(tab) == newer
  draw(tab)
  tab.reload()
  expect text_of(tab, "#day") == "6 of 48"
}

test "a tab whose save failed reports damage to the game, and saves every best score" {
  set_time_limit(120s)
  tab = playing.open_on_last_circle()
  tab.set_storage_full(true)
  stamp(tab)
  tab.set_storage_full(false)
  store_save(tab, damaged_game)
  expect text_of(tab, "#day") == "0 of 48" and tab.has_text(css(".alert"), "scores were kept")
  draw(tab)
  tab.reload()
  expect text_of(tab, "#day") == "1 of 48"
    and best_scores(tab) == "15 | 8 | 1,610 | {record_as_listed}"
  expect unread_save(tab) == damaged_game
}

test "a tab whose save failed keeps its game if storage is cleared to make room" {
  tab = open_on_day(2)
  draw_unsaved(tab)
  store_save(tab, none)
  draw(tab)
  tab.reload()
  expect text_of(tab, "#day") == "4 of 48" and tab.is_visible("File 3, to date")
}

test "a move replaces a damaged save, even if it leads back to the game that was lost" {
  tab = open_on_day(1, file: 20270301)
  before = stored_save(tab)
  store_save(tab, `{"file":0}`)
  draw(tab)
  expect text_of(tab, "#day") == "1 of 48" and stored_save(tab) == before
  expect unread_save(tab) == `{"file":0}`
}

test "a save whose scores have a misspelled name is reported, and set aside" {
  damaged = with_record(`{"file":3,"moves":["draw","draw","draw"],`).replace("records", "recxrds")
  tab = load_with(damaged)
  expect text_of(tab, ".alert").starts_with("Your saved game and best scores couldn't be read.")
  expect text_of(tab, "#day") == "0 of 48" and tab.is_visible("File 20270301, to date")
  draw(tab)
  expect unread_save(tab) == damaged
}

test "a save that only leaves out its moves or its scores opens with no warning" {
  (save, day) =
    each((`{"file":3,"moves":["draw","draw","draw"]}`, 3), (with_record(`{"file":3,`), 0))
  tab = load_with(save)
  expect day_shown(tab) == day and tab.is_visible("File 3, to date")
  expect tab.count(css(".alert")) == 0
}

test "a game whose moves have a misspelled name, or break the rules, is reported and set aside" {
  set_time_limit(120s)
  moves = each(`"mxves":["draw","draw","draw"]`, `"moves":["draw",{"shred":5}]`)
  damaged = with_record(`{"file":3,` + moves + ",")
  tab = load_with(damaged)
  expect text_of(tab, ".alert")
    .starts_with("Your saved game couldn't be read, but your best scores were kept.")
  expect text_of(tab, "#day") == "0 of 48" and tab.is_visible("File 20270301, to date")
  expect tab.is_disabled("Take back")
  draw(tab)
  tab.reload()
  expect best_scores(tab) == record_as_listed
  expect unread_save(tab) == damaged
}

test "the welcome fits the width of the smallest desk, which is the one under a warning" {
  set_time_limit(120s)
  tab = load_with(damaged_game)
  tab.resize(375, 553)
  test_tabs.wait(1s)
  expect not tab.overflows_horizontally(css(".notice"))
}

fn open_with_a_record() -> BrowserTab {
  load_with(with_record(`{"file":3,"moves":["draw","draw","draw","draw"],`))
}

test "a tab whose scores are damaged under it says that play goes on, and it does" {
  set_time_limit(120s)
  damaged = `{"file":3,"moves":["draw"],"records":[{"file":7,"scor":900,"largest_circle":9}]}`
  tab = open_with_a_record()
  store_save(tab, damaged)
  expect text_of(tab, ".alert")
    == "Your saved game and best scores couldn't be read. Play goes on with this tab's game and scores, "
      + "and this browser keeps a copy of the old save."
  draw(tab)
  expect text_of(tab, "#day") == "5 of 48"
  tab.reload()
  expect best_scores(tab) == record_as_listed
}

test "the warning says that play starts afresh just when it does" {
  set_time_limit(120s)
  tab = open_with_a_record()
  (is_heard, is_reloaded) = each((true, true), (true, false), (false, false))
  store_save(tab, each(damaged_game, "nonsense"), is_heard: is_heard)
  if is_reloaded { tab.reload() }
  if not is_heard { tab.press("u") }  // There's nothing to take back, but the tab looks.
  (said, is_afresh) = (text_of(tab, ".alert"), day_shown(tab) == 0)
  expect is_afresh or day_shown(tab) == 4
  expect said.contains("afresh") == is_afresh and said.contains("goes on") == not is_afresh
}

fn day_shown(tab: BrowserTab) -> Int {
  text_of(tab, "#day").cut(' ').0.to_int() else panic("the day is a number")
}

fn day_saved(tab: BrowserTab) -> Int? { json.try_decode<Career>(try stored_save(tab))?.game().day }

// If there's room, a press of Draw draws and saves, or catches up with a save that the tab missed.
fn expect_draw_is_saved(tab: BrowserTab, may_be_behind: Bool) {
  (shown, saved) = (day_shown(tab), day_saved(tab))
  draw(tab)
  if may_be_behind and day_saved(tab) == saved and day_shown(tab) == (saved else 0) { return }
  expect day_shown(tab) == shown + 1 and day_saved(tab) == shown + 1

  // It doesn't play over a save that it hasn't shown.
  if may_be_behind and saved is some(day) { expect shown == day }
}

// A newer game, a damaged one or damaged scores, as they follow the file's number in a save.
const outside_writes = [`,"moves":["draw"]}`, `,"moves":["dr?"]}`, `,"records":7}`]

// Opening tabs is slow, so this takes a few long runs and not many short ones.
test "whatever has happened to a tab or its save, it saves its moves once there's room" {
  set_time_limit(240s)
  var rng = random.new(each(1..=4)), may_be_behind = [false, false]
  tabs = [open_on_day(0), open_tab("/")]
  for step in 1..=60 {
    side = rng.below(2)
    (tab, before) = (tabs[side], stored_save(tabs[side]))

    // A tenth card could fill the desk.
    is_nearly_full = tabs.any(it => day_shown(it) >= 9)
    kind = if is_nearly_full { 0 } else { rng.below(12) }
    match kind {
      0..=2 => {
        save = `{"file":` + "{step}{outside_writes[kind]}"
        store_save(tab, save, is_heard: is_nearly_full or rng.below(2) == 0)
      }
      3 => tab.reload()
      4..=6 => draw_unsaved(tab)
      else => expect_draw_is_saved(tab, may_be_behind[side])
    }

    if stored_save(tab) != before { may_be_behind = [true, true] }
    if kind >= 3 { may_be_behind[side] = false }
  }
}
