import test_tabs { BrowserTab, css, open_tab, wait }
import ../playing {
  choose, draw, expedite, load_with, open_choice, open_on_day, pick, seats_with, stamp, store_save,
  stored_save, text_of,
}

with test_tabs

fn is_choosing(tab: BrowserTab) -> Bool { tab.is_visible(css(".choice")) }

fn card_in(tab: BrowserTab, seat: Int) -> Text { text_of(tab, "[data-seat='{seat}'] .paper b") }

test "the choice shows each permit's cards and circle, and closing it changes nothing" {
  tab = open_on_day(9)
  expect text_of(tab, "#slips") == "1" and seats_with(tab, ".in-circle") == [3, 5, 7]
  pick(tab, 3)
  saved = stored_save(tab)
  tab.press("e")
  expect text_of(tab, ".permit b") == "Dog | Fence | Hole | Moat | Castle | Ghost | Party | Noise"
  expect tab.texts(css(".permit .left")) == [5, 5, 5, 6, 5, 6, 5, 2].map(count => "{count} left")
  expect text_of(tab, ".permit strong") == "6 | 3 | 3 | 9 | 3 | 3 to 4 | 3 to 4 | 3"

  if each(true, false) { tab.press("escape") } else { tab.click("Close the choice") }
  expect not is_choosing(tab) and tab.is_focused(css("#expedite"))
  expect text_of(tab, "#day, #slips") == "9 of 48 | 1"
  expect seats_with(tab, "[aria-pressed='true']") == [3]
  expect stored_save(tab) == saved
}

test "an expedited card arrives as a drawn one would, and the others follow in their order" {
  tab = open_on_day(9)
  pick(tab, 3)
  expect card_in(tab, 5) == "Noise | Party | 3 days"
  expedite(tab, :moat)
  expect not is_choosing(tab) and text_of(tab, "#day, #slips") == "10 of 48 | 0"
  expect card_in(tab, 6) == "Moat | Hole | 7 days" and card_in(tab, 5) == "Noise | Party | 2 days"
  expect seats_with(tab, "[aria-pressed='true']") == [] and seats_with(tab, ".in-circle").size == 9
  expect tab.is_disabled("Take back")
  expect text_of(tab, ".tally b") == "5 | 5 | 5 | 5 | 5 | 6 | 5 | 2"
  expect text_of(tab, ".memo p").starts_with("A Moat Permit requires a Hole Permit")

  stamp(tab)
  expect text_of(tab, "#slips, #score") == "1 | 750"
  tab.click("Take back")
  expect text_of(tab, "#slips, #score") == "0 | 0"
  stamp(tab)
  tab.reload()
  expect text_of(tab, "#slips, #score") == "1 | 750"
  for _ in 0..3 { draw(tab) }
  expect [1, 5, 9].map(seat => card_in(tab, seat))
    == ["Dog | Fence | 8 days", "Fence | Hole | 6 days", "Dog | Noise | Party | 12 days"]
}

test "a full desk can't expedite until there's room" {
  tab = open_on_day(10)
  tab.press("e")
  expect text_of(tab, "#slips") == "1"
    and tab.is_disabled(css("#expedite"))
    and not is_choosing(tab)
  stamp(tab)
  expect tab.is_enabled(css("#expedite")) and not is_choosing(tab)
}

test "the top card costs a slip too, and a new game has a new slip" {
  set_time_limit(120s)
  tab = open_on_day(0)
  open_choice(tab)
  expect tab.texts(css(".permit .left")) == List.filled(8, "6 left")
  expect tab.texts(css(".permit .circle")) == List.filled(8, "Circle 0")
  choose(tab, :noise)
  expect text_of(tab, "#day, #slips, .paper b") == "Noise | Dog | 7 days | 1 of 48 | 0"
  tab.press("e")
  expect tab.is_disabled(css("#expedite")) and not is_choosing(tab)
  tab.click("New game")
  tab.click("This file again")
  expect text_of(tab, "#day, #slips") == "0 of 48 | 1"
}

test "a save from before there were slips has those that its stamps earned" {
  set_time_limit(120s)
  tab = load_with(playing.before_slips)
  expect tab.is_visible("File 15, to date")
  expect text_of(tab, "#day, #slips, #score") == "39 of 48 | 2 | 970"
  open_choice(tab)
  expect text_of(tab, "[data-permit='dog'] span") == "1 left | Circle 7"
  expect text_of(tab, "[data-permit='moat'] span") == "2 left | Circle 7"
  expect text_of(tab, "[data-permit='noise'] span") == "0 left"
  expect tab.is_disabled(css("[data-permit='noise']"))
  tab.click("Close the choice")
  stamp(tab)
  expect text_of(tab, "#slips, #score") == "2 | 1,230"
  tab.click("Take back")
  expect text_of(tab, "#slips, #score") == "2 | 970"
  tab.click("New game")
  expect text_of(tab, "tbody td") == "15 | 8 | 1,610"
}

test "a permit can be chosen by keys alone, but not by a stray Enter" {
  tab = open_on_day(9)
  for key in ["e", "enter"] { tab.press(key) }
  expect is_choosing(tab) and text_of(tab, "#day") == "9 of 48"
  for _ in 0..4 { tab.press("tab") }
  tab.press(each("enter", "space"))
  expect card_in(tab, 6) == "Moat | Hole | 7 days"
  tab.press("s")
  expect text_of(tab, "#score") == "750"
}

test "any move closes the choice, in this tab or another" {
  tab = open_on_day(10)
  for seat in [1, 6] { pick(tab, seat) }
  stamp(tab)
  open_choice(tab)
  expect is_choosing(tab)
  mover = if each(true, false) { tab } else { open_tab("/") }
  mover.press(each("d", "s", "u"))
  expect not is_choosing(tab)
}

test "two tabs that both spend one slip get one card for it" {
  first = open_on_day(5)
  before = stored_save(first)
  second = open_tab("/")
  open_choice(second)
  expedite(first, :moat)
  expect not is_choosing(second) and text_of(second, "#day, #slips") == "6 of 48 | 0"

  // This time the second tab hasn't heard of it.
  spent = stored_save(first)
  store_save(second, before)
  open_choice(second)
  store_save(second, spent, is_heard: false)
  choose(second, :dog)
  expect not is_choosing(second) and text_of(second, "#day, #slips") == "6 of 48 | 0"
  expect stored_save(second) == spent
}

// It's Stet that drops the rest of a double click, once another control has taken the first's
// place.
test "a double click on a permit makes one move, which can replace a card on its last day" {
  set_time_limit(120s)
  (width, height) = each((1280, 800), (375, 667), (667, 375))
  tab = open_on_day(13, file: 9)
  tab.resize(width, height)
  wait(2s)
  expect seats_with(tab, ".in-circle").size == 9
  expect text_of(tab, "[data-seat='5'] :is(.grant, .term) b") == "Noise | Last day"
  open_choice(tab)
  expect text_of(tab, "[data-permit='noise'] span") == "4 left | Circle 9"
  expect text_of(tab, "[data-permit='dog'] span") == "5 left | Circle 0 to 3"
  tab.double_click(css("[data-permit='noise']"))
  expect text_of(tab, "#day, #score") == "14 of 48 | 0" and seats_with(tab, ".expired") == [5]
  expect text_of(tab, "[data-seat='5'] .paper b") == "Noise | Party | Ghost | 12 days"
  expect seats_with(tab, ".in-circle").size == 9
}

// Here there are two slips, all three moves are allowed, and the choice lies where they did.
fn open_on_a_phone() -> BrowserTab {
  tab = open_on_day(0)
  store_save(tab, playing.before_slips)
  tab.resize(375, 667)
  wait(2s)
  tab
}

test "the second click on a permit or on Close does nothing, whichever move is under it" {
  set_time_limit(120s)
  tab = open_on_a_phone()
  tab.press("s")
  for (target, shown) in [
    (".close", "39 of 48 | 2 | 1,230"),
    ("[data-permit='castle']", "40 of 48 | 1 | 1,230"),
  ] {
    open_choice(tab)
    tab.double_click(css(target))
    expect text_of(tab, "#day, #slips, #score") == shown
  }

  wait(1s)
  playing.draw(tab)
  expect text_of(tab, "#day") == "41 of 48"
}

fn tap_at(tab: BrowserTab, x: F64, y: F64) {
  tab.finger_down(css(".office"), x, y)
  tab.finger_up()
}

test "a double tap only opens the choice, chooses once or closes it, and a later tap is heard" {
  set_time_limit(120s)
  (first, shown, is_open) = each(
    ("#expedite", "39 of 48 | 2 | 970", true),
    ("[data-permit='castle']", "40 of 48 | 1 | 970", false),
    (".close", "39 of 48 | 2 | 970", false),
  )
  tab = open_on_a_phone()
  if first != "#expedite" { tab.press("e") }
  box = tab.bounding_box(css(first))
  (x, y) = (box.x + box.width / 2.0, box.y + box.height - 20.0)
  for stray in [0.0, 5.0] {
    tap_at(tab, x + stray, y)
    wait(300ms)
  }

  expect text_of(tab, "#day, #slips, #score") == shown and tab.is_visible(css(".choice")) == is_open
  wait(300ms)
  tap_at(tab, x, y)
  expect text_of(tab, "#day, #slips, #score") != shown
}

test "a quick tap somewhere else is heard at once" {
  set_time_limit(120s)
  tab = open_on_a_phone()
  tab.tap(css("#expedite"))
  tab.tap(css("[data-permit='dog']"))
  expect text_of(tab, "#day, #slips, #stamp b") == "40 of 48 | 1 | Stamp 7"
}

// Stet drops the second tap, but the third comes after its half second.
test "a run of taps that starts on a permit and goes on to Draw doesn't expire a lit card" {
  set_time_limit(120s)
  tab = open_on_day(7, file: 8)
  tab.resize(375, 667)
  wait(2s)
  open_choice(tab)
  box = tab.bounding_box(css("[data-permit='castle']"))
  (x, y) = (box.x + box.width / 2.0, box.y + box.height / 2.0)
  for _ in 0..4 {
    tap_at(tab, x, y)
    wait(300ms)
  }

  expect text_of(tab, "#day") == "8 of 48" and seats_with(tab, ".in-circle .last-day") != []
  wait(300ms)
  tap_at(tab, x, y)
  expect text_of(tab, "#day") == "9 of 48"
}
