// What the page says and keeps when its save is damaged.
import json
import test_tabs { css }
import ./playing {
  best_scores, damaged_game, day_shown, draw, load_with, open_on_day, open_with_a_record,
  record_as_listed, stamp, store_save, stored_save, text_of, unread_save, with_record,
}
import ./rules/career { Career, Record }

with test_tabs

test "a damaged or forged save still gives a fair game" {
  tab = load_with(each("nonsense", `{"file":0}`, `{"file":3,"moves":[{"stamp":[0,7]}]}`))
  draw(tab)
  expect text_of(tab, "#day, #score") == "1 of 48 | 0"
}

test "a move replaces a damaged save, even if it leads back to the game that was lost" {
  tab = open_on_day(1, file: 20270301)
  before = stored_save(tab)
  store_save(tab, `{"file":0}`)
  draw(tab)
  expect text_of(tab, "#day") == "1 of 48" and stored_save(tab) == before
  expect unread_save(tab) == `{"file":0}`
}

test "a damaged game is replaced by today's file, and the best scores are kept" {
  set_time_limit(120s)
  game = each(`{"file":3,"moves":["draw","bogus"],`, `{"file":0,"moves":["draw"],`)
  damaged = with_record(game)
  tab = open_on_day(1)
  store_save(tab, damaged)
  if each(true, false) { tab.reload() }
  expect text_of(tab, "#day") == "0 of 48" and tab.is_visible("File 20270301, to date")
  expect text_of(tab, ".alert")
    .starts_with("Your saved game couldn't be read, but your best scores were kept.")
  expect best_scores(tab) == record_as_listed

  draw(tab)
  expect tab.count(css(".alert")) == 0
  tab.reload()
  expect text_of(tab, "#day") == "1 of 48" and tab.is_visible("File 20270301, to date")
  expect best_scores(tab) == record_as_listed
  expect unread_save(tab) == damaged
}

test "a game whose moves have a misspelled name, or break the rules, is reported and set aside" {
  set_time_limit(120s)
  moves = each(`"mxves":["draw","draw","draw"]`, `"moves":["draw",{"shred":5}]`)
  damaged = with_record(`{"file":3,` + moves + ",")
  tab = load_with(damaged)
  expect text_of(tab, ".alert")
    .starts_with("Your saved game couldn't be read, but your best scores were kept.")
  expect text_of(tab, "#day") == "0 of 48" and tab.is_visible("File 20270301, to date")
  expect tab.is_disabled("Take back")
  draw(tab)
  tab.reload()
  expect best_scores(tab) == record_as_listed
  expect unread_save(tab) == damaged
}

test "a save that spends a slip that it doesn't have is reported, and only its scores are kept" {
  set_time_limit(120s)
  forged = with_record(`{"file":3,"moves":[{"expedite":"moat"},{"expedite":"dog"}],`)
  tab = load_with(forged)
  expect text_of(tab, ".alert")
    == "Your saved game couldn't be read, but your best scores were kept. Playing starts afresh, "
      + "and this browser keeps a copy of the old save."
  expect text_of(tab, "#day") == "0 of 48" and tab.is_visible("File 20270301, to date")
  draw(tab)
  tab.reload()
  expect stored_save(tab) == with_record(`{"file":20270301,"moves":["draw"],`)
  expect unread_save(tab) == forged
}

test "scores that were salvaged while the browser's storage was full are saved once there's room" {
  set_time_limit(120s)
  damaged = with_record(`{"file":0,`)
  tab = open_on_day(0)
  store_save(tab, damaged)
  tab.set_storage_full(true)
  for _ in 0..2 { draw(tab) }
  expect tab.has_text(css(".alert"), "your best scores were kept")
  tab.set_storage_full(false)
  draw(tab)
  tab.reload()
  expect text_of(tab, "#day") == "3 of 48" and best_scores(tab) == record_as_listed
  expect unread_save(tab) == damaged
}

test "a tab whose save failed reports damage to the game, and saves every best score" {
  set_time_limit(120s)
  tab = playing.open_on_last_circle()
  tab.set_storage_full(true)
  stamp(tab)
  tab.set_storage_full(false)
  store_save(tab, damaged_game)
  expect text_of(tab, "#day") == "0 of 48" and tab.has_text(css(".alert"), "scores were kept")
  draw(tab)
  tab.reload()
  expect text_of(tab, "#day") == "1 of 48"
    and best_scores(tab) == "15 | 8 | 1,610 | {record_as_listed}"
  expect unread_save(tab) == damaged_game
}

test "a tab that hasn't heard of damage keeps the scores, and doesn't play on in the lost game" {
  set_time_limit(120s)
  tab = open_on_day(2)
  damaged = with_record(`{"file":3,"moves":[dra,`)
  store_save(tab, damaged, is_heard: false)
  draw(tab)
  expect text_of(tab, "#day") == "0 of 48" and tab.has_text(css(".alert"), "scores were kept")
  draw(tab)
  tab.reload()
  expect text_of(tab, "#day") == "1 of 48" and best_scores(tab) == record_as_listed
}

test "a first draw that comes across damage is made, and saved with the scores" {
  tab = open_on_day(0, file: 20270301)
  records = `"records":[{"file":1,"score":0,"largest_circle":2}]}`
  store_save(tab, `a{"file":3,` + records, is_heard: false)
  draw(tab)
  expect stored_save(tab) == `{"file":20270301,"moves":["draw"],` + records
}

// How a tab comes across a save that it didn't write.
type Discovery = on_reload | from_another_tab | at_its_next_move

test "whatever happens to the game's part of a save, the next save has every best score" (
  points: List<u16>,
  start: u8,
  size: u8,
  junk: Text,
  discovery: Discovery,
) {
  set_time_limit(120s)
  records = List.filled_by(points.size, index => {
    Record { file: index + 1, score: points[index], largest_circle: 2 + index % 8 }
  })

  game = `{"file":3,"moves":["draw",{"stamp":[1,6]},{"shred":43},"draw"],`
  from = Int(start) % (game.size + 1)
  to = min(from + size, game.size)
  damaged = "{game[..from]}{junk}{game[to..]}" + `"records":` + json.encode(records) + `}`

  // This tab is on day 0 of today's file, just where a damaged save would put it.
  tab = open_on_day(0, file: 20270301)
  store_save(tab, damaged, is_heard: discovery == :from_another_tab)
  if discovery == :on_reload { tab.reload() }
  for _ in 0..2 { draw(tab) }
  saved = json.decode<Career>(stored_save(tab) else "")
  expect saved.records == records and saved.game().day > 0
  if json.try_decode<Career>(damaged) is none { expect unread_save(tab) == damaged }
}

test "a player whose best scores can't be read is told so" {
  tab = open_on_day(1)
  expect tab.count(css(".alert")) == 0
  damaged = `{"file":3,"moves":["draw"],"records":[{"file":7,"scor":900,"largest_circle":9}]}`
  store_save(tab, damaged)
  if each(true, false) { tab.reload() }
  expect text_of(tab, ".alert").starts_with("Your saved game and best scores couldn't be read.")
  draw(tab)
  expect tab.count(css(".alert")) == 0
  expect unread_save(tab) == damaged
}

test "a save whose scores have a misspelled name is reported, and set aside" {
  damaged = with_record(`{"file":3,"moves":["draw","draw","draw"],`).replace("records", "recxrds")
  tab = load_with(damaged)
  expect text_of(tab, ".alert").starts_with("Your saved game and best scores couldn't be read.")
  expect text_of(tab, "#day") == "0 of 48" and tab.is_visible("File 20270301, to date")
  draw(tab)
  expect unread_save(tab) == damaged
}

test "a save with two records for one file is set aside, and not erased" {
  record = `{"file":7,"score":900,"largest_circle":9}`
  forged = `{"file":3,"records":[` + "{record},{record}" + `]}`
  tab = load_with(forged)
  expect text_of(tab, ".alert").starts_with("Your saved game and best scores couldn't be read.")
  draw(tab)
  expect text_of(tab, "#day, #score") == "1 of 48 | 0"
  expect unread_save(tab) == forged
}

test "a tab whose scores are damaged under it says that play goes on, and it does" {
  set_time_limit(120s)
  damaged = `{"file":3,"moves":["draw"],"records":[{"file":7,"scor":900,"largest_circle":9}]}`
  tab = open_with_a_record()
  store_save(tab, damaged)
  expect text_of(tab, ".alert")
    == "Your saved game and best scores couldn't be read. Play goes on with this tab's game and scores, "
      + "and this browser keeps a copy of the old save."
  draw(tab)
  expect text_of(tab, "#day") == "5 of 48"
  tab.reload()
  expect best_scores(tab) == record_as_listed
}

test "the warning says that play starts afresh just when it does" {
  set_time_limit(120s)
  tab = open_with_a_record()
  (is_heard, is_reloaded) = each((true, true), (true, false), (false, false))
  store_save(tab, each(damaged_game, "nonsense"), is_heard: is_heard)
  if is_reloaded { tab.reload() }
  if not is_heard { tab.press("u") }  // There's nothing to take back, but the tab looks.
  (said, is_afresh) = (text_of(tab, ".alert"), day_shown(tab) == 0)
  expect is_afresh or day_shown(tab) == 4
  expect said.contains("afresh") == is_afresh and said.contains("goes on") == not is_afresh
}
