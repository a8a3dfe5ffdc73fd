// Keeping the game through a reload, and while storage is full.
import test_tabs { css }
import ./playing {
  day_shown, draw, draw_unsaved, load_with, open_on_day, seats_with, stamp, store_save, text_of,
  with_record,
}

with test_tabs

test "a game goes on after a reload" {
  tab = open_on_day(7)
  stamp(tab)
  tab.reload()
  expect text_of(tab, "#day, #score") == "7 of 48 | 50"
  expect seats_with(tab, ".paper") == [1, 4, 8, 9]
}

test "a save that only leaves out its moves or its scores opens with no warning" {
  (save, day) =
    each((`{"file":3,"moves":["draw","draw","draw"]}`, 3), (with_record(`{"file":3,`), 0))
  tab = load_with(save)
  expect day_shown(tab) == day and tab.is_visible("File 3, to date")
  expect tab.count(css(".alert")) == 0
}

test "the game goes on while the browser's storage is full, and is saved once there's room" {
  tab = open_on_day(5)
  tab.set_storage_full(true)
  for _ in 0..2 { draw(tab) }
  stamp(tab)
  expect text_of(tab, "#day, #score") == "7 of 48 | 50"
  tab.set_storage_full(false)
  draw(tab)
  tab.reload()
  expect text_of(tab, "#day, #score") == "8 of 48 | 50"
}

test "a tab whose save failed keeps its game if storage is cleared to make room" {
  tab = open_on_day(2)
  draw_unsaved(tab)
  store_save(tab, none)
  draw(tab)
  tab.reload()
  expect text_of(tab, "#day") == "4 of 48" and tab.is_visible("File 3, to date")
}
