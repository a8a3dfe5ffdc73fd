// Keeping the game through a reload, and while storage is full.
import test_tabs { css, wait }
import ./playing {
  day_shown, draw, draw_unsaved, load_with, open_choice, open_on_day, open_with_a_record,
  replaced_save, seats_with, stamp, store_save, stored_save, text_of, unread_save, with_record,
}

with test_tabs

test "a game goes on after a reload" {
  tab = open_on_day(7)
  stamp(tab)
  tab.reload()
  expect text_of(tab, "#day, #score") == "7 of 48 | 50"
  expect seats_with(tab, ".paper") == [1, 4, 8, 9]
}

test "a save that only leaves out its moves or its scores opens with no warning" {
  (save, day) =
    each((`{"file":3,"moves":["draw","draw","draw"]}`, 3), (with_record(`{"file":3,`), 0))
  tab = load_with(save)
  expect day_shown(tab) == day and tab.is_visible("File 3, to date")
  expect tab.count(css(".alert")) == 0
}

test "an extra field isn't damage, and the text that had it is kept when a move drops it" {
  with_note = with_record(`{"file":3,"moves":["draw"],"note":"x",`)
  tab = load_with(with_note)
  expect text_of(tab, "#day") == "1 of 48" and tab.count(css(".alert")) == 0
  draw(tab)
  expect stored_save(tab) == with_record(`{"file":3,"moves":["draw","draw"],`)
  expect replaced_save(tab) == with_note and unread_save(tab) is none
}

test "the notice of a failed save stays up until a move has been saved" {
  notice = "Your changes couldn't be saved on this device."
  tab = open_on_day(2)
  draw_unsaved(tab)
  expect text_of(tab, "#day") == "3 of 48" and tab.is_visible(notice)
  wait(40s)
  expect tab.is_visible(notice)
  draw(tab)
  expect not tab.is_visible(notice)
  tab.reload()
  expect text_of(tab, "#day") == "4 of 48"
}

test "the game goes on while the browser's storage is full, and is saved once there's room" {
  tab = open_on_day(5)
  tab.set_storage_full(true)
  for _ in 0..2 { draw(tab) }
  stamp(tab)
  expect text_of(tab, "#day, #score") == "7 of 48 | 50"
  tab.set_storage_full(false)
  draw(tab)
  tab.reload()
  expect text_of(tab, "#day, #score") == "8 of 48 | 50"
}

test "a tab whose save failed keeps its game if storage is cleared to make room" {
  tab = open_on_day(2)
  draw_unsaved(tab)
  store_save(tab, none)
  draw(tab)
  tab.reload()
  expect text_of(tab, "#day") == "4 of 48" and tab.is_visible("File 3, to date")
}

test "a tab with nothing unsaved starts afresh, with no warning, if the save is removed" {
  set_time_limit(120s)
  tab = open_with_a_record()
  open_choice(tab)
  expect tab.count(css(".choice")) == 1
  store_save(tab, none)
  expect text_of(tab, "#day") == "0 of 48" and tab.is_visible("File 20270301, to date")
  expect tab.count(css(".choice, .alert")) == 0
  tab.click("New game")
  expect tab.is_visible("Finish a file, and it will be kept here.")
}
