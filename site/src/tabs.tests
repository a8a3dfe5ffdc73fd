// Tabs that share one save.
import json
import random
import test_tabs { BrowserTab, open_tab }
import ./playing {
  best_scores, day_shown, draw, draw_unsaved, finish_hastily, open_on_day, pick, seats_with, shred,
  stamp, store_save, stored_save, text_of,
}
import ./rules/career { Career }

with test_tabs

test "two tabs take turns at one game, and a move in one drops the other's picks" {
  first = open_on_day(6)
  second = open_tab("/")
  pick(first, 4)
  draw(second)
  stamp(first)
  draw(second)
  expect text_of(first, "#day, #score") == "8 of 48 | 50"
  expect text_of(second, "#day, #score") == "8 of 48 | 50"
}

test "two tabs that both stamp one circle are paid for it once" {
  first = open_on_day(7)
  before = stored_save(first)
  stamp(first)
  stamped = stored_save(first)

  // The second tab still shows the circle, since it hasn't heard of the first one's stamp.
  second = open_tab("/")
  store_save(second, before)
  store_save(second, stamped, is_heard: false)
  expect text_of(second, "#score, #stamp b") == "0 | Stamp 3"
  stamp(second)
  expect text_of(second, "#score, #stamp b") == "50 | Stamp"
  expect stored_save(second) == stamped
}

test "a tab that has fallen behind doesn't draw in a game that it isn't showing" {
  // In file 13, the tenth draw would expire a card.
  newer = stored_save(open_on_day(9, file: 13, browser: "other"))
  tab = open_on_day(2)
  store_save(tab, newer, is_heard: false)
  draw(tab)
  expect text_of(tab, "#day") == "9 of 48"
  expect seats_with(tab, ".paper .last-day") != []
}

test "any move in a tab that has fallen behind just brings it up to date" {
  (ahead, behind) = (open_on_day(10, browser: "other"), open_on_day(6))
  shred(ahead, 2)
  newer = stored_save(ahead)
  for seat in [3, 5] { pick(behind, seat) }
  store_save(behind, newer, is_heard: false)
  behind.press(each("d", "s", "u"))
  expect stored_save(behind) == newer
  expect text_of(behind, "#day, #score, #stamp b") == "10 of 48 | 0 | Stamp 6"
  behind.press("s")
  expect text_of(behind, "#score") == "260"
}

test "a tab whose save failed catches up with another, and then saves as usual" {
  set_time_limit(240s)
  first = open_on_day(2)
  second = open_tab("/")
  draw_unsaved(first)
  expect text_of(first, "#day") == "3 of 48"
  for _ in 0..3 { draw(second) }
  expect text_of(first, "#day") == "5 of 48"

  for _ in 0..2 { draw(first) }
  stamp(first)
  for tab in [first, second] { expect text_of(tab, "#day, #score") == "7 of 48 | 50" }
  first.reload()
  expect text_of(first, "#day, #score") == "7 of 48 | 50"

  second.close()
  finish_hastily(first)
  score = text_of(first, "#score")
  first.reload()
  expect best_scores(first).starts_with("3 | ") and best_scores(first).ends_with(" | {score}")
}

test "a tab whose save failed, and that missed another's, catches up at its next move" {
  newer = stored_save(open_on_day(5, browser: "other"))
  tab = open_on_day(2)
  draw_unsaved(tab)
  store_save(tab, newer, is_heard: false)
  draw(tab)
  expect text_of(tab, "#day") == "5 of 48" and stored_save(tab) == newer
  draw(tab)
  tab.reload()
  expect text_of(tab, "#day") == "6 of 48"
}

fn day_saved(tab: BrowserTab) -> Int? { json.try_decode<Career>(try stored_save(tab))?.game().day }

// If there's room, a press of Draw draws and saves, or catches up with a save that the tab missed.
fn expect_draw_is_saved(tab: BrowserTab, may_be_behind: Bool) {
  (shown, saved) = (day_shown(tab), day_saved(tab))
  draw(tab)
  if may_be_behind and day_saved(tab) == saved and day_shown(tab) == (saved else 0) { return }
  expect day_shown(tab) == shown + 1 and day_saved(tab) == shown + 1

  // It doesn't play over a save that it hasn't shown.
  if may_be_behind and saved is some(day) { expect shown == day }
}

// A newer game, a damaged one or damaged scores, as they follow the file's number in a save.
const outside_writes = [`,"moves":["draw"]}`, `,"moves":["dr?"]}`, `,"records":7}`]

// Opening tabs is slow, so this takes a few long runs and not many short ones.
test "whatever has happened to a tab or its save, it saves its moves once there's room" {
  set_time_limit(240s)
  var rng = random.new(each(1..=4)), may_be_behind = [false, false]
  tabs = [open_on_day(0), open_tab("/")]
  for step in 1..=60 {
    side = rng.below(2)
    (tab, before) = (tabs[side], stored_save(tabs[side]))

    // A tenth card could fill the desk.
    is_nearly_full = tabs.any(it => day_shown(it) >= 9)
    kind = if is_nearly_full { 0 } else { rng.below(12) }
    match kind {
      0..=2 => {
        save = `{"file":` + "{step}{outside_writes[kind]}"
        store_save(tab, save, is_heard: is_nearly_full or rng.below(2) == 0)
      }
      3 => tab.reload()
      4..=6 => draw_unsaved(tab)
      else => expect_draw_is_saved(tab, may_be_behind[side])
    }

    if stored_save(tab) != before { may_be_behind = [true, true] }
    if kind >= 3 { may_be_behind[side] = false }
  }
}
