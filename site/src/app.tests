import json
import random
import test_tabs { BrowserTab, css, open_tab, role, wait }
import ./playing {
  best_scores, draw, load_with, open_on_day, pick, record_as_listed, seats_with, shred, stamp,
  store_save, stored_save, text_of, unread_save, with_record,
}
import ./rules/career { Career, Record }

with test_tabs

test "a game goes on after a reload" {
  tab = open_on_day(7)
  stamp(tab)
  tab.reload()
  expect text_of(tab, "#day, #score") == "7 of 48 | 50"
  expect seats_with(tab, ".paper") == [1, 4, 8, 9]
}

test "stamping and shredding can be taken back, but drawing can't" {
  tab = open_on_day(10)
  shred(tab, 9)
  stamp(tab)
  expect text_of(tab, "#score") == "170"
  tab.click("Take back")
  expect text_of(tab, "#score, #stamp b") == "0 | Stamp 5"
  tab.click("Take back")
  expect text_of(tab, "#day, #stamp b") == "10 of 48 | Stamp 6"
  expect tab.is_disabled("Take back")
}

test "two tabs take turns at one game, and a move in one drops the other's picks" {
  first = open_on_day(6)
  second = open_tab("/")
  pick(first, 4)
  draw(second)
  stamp(first)
  draw(second)
  expect text_of(first, "#day, #score") == "8 of 48 | 50"
  expect text_of(second, "#day, #score") == "8 of 48 | 50"
}

test "two tabs that both stamp one circle are paid for it once" {
  first = open_on_day(7)
  before = stored_save(first)
  stamp(first)
  stamped = stored_save(first)

  // The second tab still shows the circle, since it hasn't heard of the first one's stamp.
  second = open_tab("/")
  store_save(second, before)
  store_save(second, stamped, is_heard: false)
  expect text_of(second, "#score, #stamp b") == "0 | Stamp 3"
  stamp(second)
  expect text_of(second, "#score, #stamp b") == "50 | Stamp"
  expect stored_save(second) == stamped
}

test "a tab that has fallen behind doesn't draw in a game that it isn't showing" {
  // In file 13, the tenth draw would expire a card.
  newer = stored_save(open_on_day(9, file: 13, browser: "other"))
  tab = open_on_day(2)
  store_save(tab, newer, is_heard: false)
  draw(tab)
  expect text_of(tab, "#day") == "9 of 48"
  expect seats_with(tab, ".paper .last-day") != []
}

test "any move in a tab that has fallen behind just brings it up to date" {
  (ahead, behind) = (open_on_day(10, browser: "other"), open_on_day(6))
  shred(ahead, 2)
  newer = stored_save(ahead)
  for seat in [3, 5] { pick(behind, seat) }
  store_save(behind, newer, is_heard: false)
  behind.press(each("d", "s", "u"))
  expect stored_save(behind) == newer
  expect text_of(behind, "#day, #score, #stamp b") == "10 of 48 | 0 | Stamp 6"
  behind.press("s")
  expect text_of(behind, "#score") == "260"
}

test "the game goes on while the browser's storage is full, and is saved once there's room" {
  tab = open_on_day(5)
  tab.set_storage_full(true)
  for _ in 0..2 { draw(tab) }
  stamp(tab)
  expect text_of(tab, "#day, #score") == "7 of 48 | 50"
  tab.set_storage_full(false)
  draw(tab)
  tab.reload()
  expect text_of(tab, "#day, #score") == "8 of 48 | 50"
}

test "a damaged or forged save still gives a fair game" {
  tab = load_with(each("nonsense", `{"file":0}`, `{"file":3,"moves":[{"stamp":[0,7]}]}`))
  draw(tab)
  expect text_of(tab, "#day, #score") == "1 of 48 | 0"
}

test "a player whose best scores can't be read is told so" {
  tab = open_on_day(1)
  expect tab.count(css(".alert")) == 0
  damaged = `{"file":3,"moves":["draw"],"records":[{"file":7,"scor":900,"largest_circle":9}]}`
  store_save(tab, damaged)
  if each(true, false) { tab.reload() }
  expect text_of(tab, ".alert").starts_with("Your saved game and best scores couldn't be read.")
  draw(tab)
  expect tab.count(css(".alert")) == 0
  expect unread_save(tab) == damaged
}

test "a damaged game is replaced by today's file, and the best scores are kept" {
  set_time_limit(120s)
  game = each(`{"file":3,"moves":["draw","bogus"],`, `{"file":0,"moves":["draw"],`)
  damaged = with_record(game)
  tab = open_on_day(1)
  store_save(tab, damaged)
  if each(true, false) { tab.reload() }
  expect text_of(tab, "#day") == "0 of 48" and tab.is_visible("File 20270301, to date")
  expect text_of(tab, ".alert")
    .starts_with("Your saved game couldn't be read, but your best scores were kept.")
  expect best_scores(tab) == record_as_listed

  draw(tab)
  expect tab.count(css(".alert")) == 0
  tab.reload()
  expect text_of(tab, "#day") == "1 of 48" and tab.is_visible("File 20270301, to date")
  expect best_scores(tab) == record_as_listed
  expect unread_save(tab) == damaged
}

test "scores that were salvaged while the browser's storage was full are saved once there's room" {
  set_time_limit(120s)
  damaged = with_record(`{"file":0,`)
  tab = open_on_day(0)
  store_save(tab, damaged)
  tab.set_storage_full(true)
  for _ in 0..2 { draw(tab) }
  expect tab.has_text(css(".alert"), "your best scores were kept")
  tab.set_storage_full(false)
  draw(tab)
  tab.reload()
  expect text_of(tab, "#day") == "3 of 48" and best_scores(tab) == record_as_listed
  expect unread_save(tab) == damaged
}

// How a tab comes across a save that it didn't write.
type Discovery = on_reload | from_another_tab | at_its_next_move

test "a tab that hasn't heard of damage keeps the scores, and doesn't play on in the lost game" {
  set_time_limit(120s)
  tab = open_on_day(2)
  damaged = with_record(`{"file":3,"moves":[dra,`)
  store_save(tab, damaged, is_heard: false)
  draw(tab)
  expect text_of(tab, "#day") == "0 of 48" and tab.has_text(css(".alert"), "scores were kept")
  draw(tab)
  tab.reload()
  expect text_of(tab, "#day") == "1 of 48" and best_scores(tab) == record_as_listed
}

test "a first draw that comes across damage is made, and saved with the scores" {
  tab = open_on_day(0, file: 20270301)
  records = `"records":[{"file":1,"score":0,"largest_circle":2}]}`
  store_save(tab, `a{"file":3,` + records, is_heard: false)
  draw(tab)
  expect stored_save(tab) == `{"file":20270301,"moves":["draw"],` + records
}

test "whatever happens to the game's part of a save, the next save has every best score" (
  points: List<u16>,
  start: u8,
  size: u8,
  junk: Text,
  discovery: Discovery,
) {
  set_time_limit(120s)
  records = List.filled_by(points.size, index => {
    Record { file: index + 1, score: points[index], largest_circle: 2 + index % 8 }
  })

  game = `{"file":3,"moves":["draw",{"stamp":[1,6]},{"shred":43},"draw"],`
  from = Int(start) % (game.size + 1)
  to = min(from + size, game.size)
  damaged = "{game[..from]}{junk}{game[to..]}" + `"records":` + json.encode(records) + `}`

  // This tab is on day 0 of today's file, just where a damaged save would put it.
  tab = open_on_day(0, file: 20270301)
  store_save(tab, damaged, is_heard: discovery == :from_another_tab)
  if discovery == :on_reload { tab.reload() }
  for _ in 0..2 { draw(tab) }
  saved = json.decode<Career>(stored_save(tab) else "")
  expect saved.records == records and saved.game().day > 0
  if json.try_decode<Career>(damaged) is none { expect unread_save(tab) == damaged }
}

test "a save with two records for one file is set aside, and not erased" {
  record = `{"file":7,"score":900,"largest_circle":9}`
  forged = `{"file":3,"records":[` + "{record},{record}" + `]}`
  tab = load_with(forged)
  expect text_of(tab, ".alert").starts_with("Your saved game and best scores couldn't be read.")
  draw(tab)
  expect text_of(tab, "#day, #score") == "1 of 48 | 0"
  expect unread_save(tab) == forged
}

test "the game can be played from the keyboard, even once the focused button is disabled" {
  tab = open_on_day(10)
  tab.press("d")
  tab.press("s")
  expect text_of(tab, "#day, #score") == "10 of 48 | 260"
  tab.press("u")
  pick(tab, 2)
  tab.press("s")
  expect text_of(tab, "#score") == "0"
  for key in ["escape", "s", "d"] { tab.press(key) }
  expect text_of(tab, "#day, #score") == "11 of 48 | 260"
}

test "U keeps the picked cards when there's nothing to take back" {
  tab = open_on_day(10)
  pick(tab, 1)
  pick(tab, 6)
  for key in ["u", "s"] { tab.press(key) }
  expect seats_with(tab, ".in-circle") == [3, 5, 7]
}

// Day 10 is jammed, and stamping there gives something to take back.
test "a key does just what its button does, which is nothing if that's disabled" {
  set_time_limit(120s)
  (key, button) = each(("d", css("#draw")), ("s", css("#stamp")), ("u", role(:button, "Take back")))
  (day, has_stamped) = each((6, false), (10, false), (10, true))
  (by_key, by_button) = (open_on_day(day), open_on_day(day, browser: "other"))
  for tab in [by_key, by_button] {
    if has_stamped { stamp(tab) }
    for seat in if has_stamped { [2, 4] } else { [3, 5] } { pick(tab, seat) }
  }

  by_key.press(key)
  if by_button.is_enabled(button) { by_button.click(button) }
  wait(2s)
  shown = ".desk, .counter"
  expect text_of(by_key, shown) == text_of(by_button, shown)
}

fn hold(tab: BrowserTab, key: Str) {
  tab.key_down(key)
  for _ in 0..3 { tab.key_repeat(key) }
  tab.key_up(key)
}

test "a key that's held down draws one card" {
  key = each("d", "space", "enter")
  tab = open_on_day(1)
  tab.focus(css("#draw"))
  hold(tab, key)
  expect text_of(tab, "#day") == "2 of 48"
  hold(tab, key)
  expect text_of(tab, "#day") == "3 of 48"
}

test "a key that's held down stamps the picked cards, and not the circle that's left" {
  tab = open_on_day(10)
  pick(tab, 1)
  pick(tab, 6)
  tab.focus(css("#stamp"))
  hold(tab, each("s", "space", "enter"))
  expect seats_with(tab, ".in-circle") == [3, 5, 7]
}

test "keys don't play the game behind the handbook" {
  tab = open_on_day(1)
  tab.press("?")
  tab.press("d")
  tab.click("Understood")
  expect text_of(tab, "#day") == "1 of 48"
}

test "the sound stays off after a reload" {
  tab = open_tab("/")
  tab.click("Turn sound off")
  tab.reload()
  expect tab.is_visible("Turn sound on")
}

test "every move works with the sound on" {
  tab = open_on_day(9)
  tab.click("Turn sound on")
  draw(tab)
  shred(tab, 2)
  stamp(tab)
  expect text_of(tab, "#score") == "260"
}

test "clicking about at random breaks nothing" {
  set_time_limit(120s)
  open_on_day(10).run_random_steps(60)
}

test "the whole desk and the moves fit on a phone, a tablet and a laptop" {
  set_time_limit(120s)
  tab = open_on_day(10)
  for (width, height) in [(375, 667), (820, 1100), (1366, 700)] {
    tab.resize(width, height)
    expect not tab.overflows_horizontally(css("html"))
    for part in [".desk", "#draw", "#expedite", "#stamp"] {
      box = tab.bounding_box(css(part))
      expect box.y + box.height <= F64(height)
    }
  }
}

const the_game = ".desk, #day, #slips, #score, #advice, #draw, #expedite, #stamp"

// Each of the parts is in the window, and clear of the others.
fn expect_in_sight(tab: BrowserTab, selector: Str, count: Int, width: Int, height: Int) {
  expect not tab.overflows_horizontally(css("html"))
  expect tab.bounding_box(css(".office")).y == 0.0
  parts = tab.bounding_boxes(css(selector))
  expect parts.size == count and parts.all(part => part.width > 0.0)
  for index, part in parts { expect parts[..index].all(other => not other.overlaps(part)) }
  for box in parts + tab.bounding_boxes(css(".paper, .shred")) {
    expect box.x >= 0.0 and box.x + box.width <= F64(width)
    expect box.y >= 0.0 and box.y + box.height <= F64(height)
  }
}

test "a phone that's turned sideways shows the whole game, with cards as large as before" {
  set_time_limit(120s)
  (width, height) = each((844, 390), (667, 375))
  tab = open_on_day(10)
  tab.resize(375, 667)
  wait(2s)
  upright = tab.bounding_box(css("[data-seat='1']")).width
  tab.resize(width, height)
  wait(2s)
  expect tab.bounding_boxes(css(".paper, .shred")).size == 18
  expect_in_sight(tab, the_game, 8, width, height)
  expect tab.bounding_box(css("[data-seat='1']")).width >= upright - 1.0

  // Longer advice neither pushes the moves out of the window nor shifts them under a finger.
  before = tab.bounding_boxes(css(".move"))
  for seat in [1, 2, 3, 4] { pick(tab, seat) }
  expect_in_sight(tab, the_game, 8, width, height)
  expect tab.bounding_boxes(css(".move")) == before
}

test "the game, and then the choice and every card, are in sight on a laptop and on a phone" {
  set_time_limit(120s)
  (width, height) = each((1280, 800), (375, 667), (844, 390), (667, 375))
  tab = open_on_day(9)
  tab.resize(width, height)
  wait(2s)
  expect_in_sight(tab, the_game, 8, width, height)
  tab.double_click(css("#expedite"))
  expect text_of(tab, "#day") == "9 of 48" and tab.count(css(".paper")) == 8
  expect_in_sight(tab, ".desk, #slips, .permit, .close", 11, width, height)
  expect not tab.overflows_horizontally(css("[data-permit='ghost']"))
}

test "a short window shows every card and its tag, and opening the choice doesn't scroll it" {
  set_time_limit(120s)
  (width, height) = each((960, 540), (999, 520), (375, 553))
  tab = open_on_day(0)
  tab.resize(width, height)
  for _ in 0..9 { tab.press("d") }
  wait(2s)
  expect tab.count(css(".paper")) == 8
  expect_in_sight(tab, the_game, 8, width, height)
  playing.open_choice(tab)
  playing.point_at(tab, :moat)
  expect_in_sight(tab, ".desk, .choice", 2, width, height)
  expect_in_sight(tab, ".tag", 8, width, height)
  playing.choose(tab, :moat)
  wait(2s)
  expect tab.count(css(".in-circle")) == 9
  expect_in_sight(tab, the_game, 8, width, height)
}

// The least windows that have to show the game, and others that are larger one way or both. Small
// ones come up most, since that's where room runs out.
fn promised_windows(seed: Int) -> List<(Int, Int)> {
  var rng = random.new(seed), windows = List<(Int, Int)>()
  for (width, height) in [(375, 553), (667, 375)] {
    windows.push((width, height))
    for _ in 0..12 {
      wider = rng.below([1, 300, 600, 1600][rng.below(4)])
      taller = rng.below([1, 150, 300, 700][rng.below(4)])
      windows.push((width + wider, height + taller))
    }
  }

  windows
}

// A card is at least this wide, so that its needs are in type of 9 pixels or more. A warning about
// the save may take some of that.
fn least_card_width(has_warning: Bool) -> F64 {
  if has_warning { 80.0 } else { 92.0 }
}

test "any window that's large enough shows the whole game, and the choice hides no card" {
  set_time_limit(240s)
  (seed, is_touch, has_warning) =
    each((1, false, false), (2, true, false), (3, false, true), (4, true, true))
  tab = test_tabs.open_blank_tab()
  if is_touch { tab.add_touch_screen() }
  tab.set_reduced_motion(true)
  store_save(tab, `{"file":354}`)
  tab.visit("/")
  for _ in 0..8 { tab.press("d") }
  if has_warning { store_save(tab, "nonsense") }

  // No advice is longer than this.
  for seat in [3, 5, 7, 9] { pick(tab, seat) }
  expect tab.has_text(css("#advice"), "without Dog, Fence, Hole, Castle, Ghost and Party.")

  extra = if has_warning { 2 } else { 1 }
  for (width, height) in promised_windows(seed) {
    tab.resize(width, height)
    wait(100ms)
    expect_in_sight(tab, "{the_game}, header, .alert", 8 + extra, width, height)
    desk = tab.bounding_box(css(".desk"))
    expect tab.bounding_box(css("[data-seat='1']")).width >= least_card_width(has_warning)
    tab.press("e")
    expect_in_sight(
      tab,
      ".desk, #slips, .permit, .close, header, .alert",
      11 + extra,
      width,
      height,
    )
    expect tab.bounding_box(css(".desk")) == desk
    tab.press("escape")
  }
}

test "the longest totals fit on a phone" {
  set_time_limit(120s)
  tab = playing.open_on_last_circle()
  for (width, height) in [(375, 667), (375, 553), (667, 375)] {
    tab.resize(width, height)
    wait(2s)
    expect_in_sight(tab, the_game, 8, width, height)
    expect not tab.overflows_horizontally(css(".totals"))
  }
}

test "on a phone that's held sideways, the certificate leads on to the next file" {
  set_time_limit(120s)
  tab = playing.open_on_last_circle()
  tab.resize(667, 375)
  stamp(tab)
  wait(2s)
  tab.click("Next file, please")
  tab.click("Draw the first card")
  expect text_of(tab, "#day") == "1 of 48"
}
