// Steps that the page tests share. Most play file 3, whose first days were worked out by hand:
//
//   day  seat  card                 term  largest circle, by seat
//    1    1    Noise < Dog            7
//    2    5    Noise < Party         10
//    3    9    Noise < Dog           10
//    4    4    Dog < Fence, Moat     12
//    5    8    Hole < Moat            7
//    6    3    Party < Noise         10   3 5
//    7    7    Noise < Party          7   3 5 7
//    8    1    Fence < Dog           10   3 5 7         (the first card expires)
//    9    2    Castle < Moat         10   3 5 7
//   10    6    Dog < Fence           10   1 3 5 6 7 9   (the desk is jammed)
import test_tabs { BrowserTab, css, open_tab }
import ./rules/cards { Permit }

// It's written out here too, so that the tests fail if the page stops looking where the saves are.
const save_key = "permit-office"

pub fn stored_save(tab: BrowserTab) -> Text? { tab.stored(:local, save_key) }

// The damaged text that was last set aside.
pub fn unread_save(tab: BrowserTab) -> Text? { tab.stored(:local, "{save_key}.unread") }

// The last text that had an extra field, which Stet keeps.
pub fn replaced_save(tab: BrowserTab) -> Text? { tab.stored(:local, "{save_key}.replaced") }

// Writes the save as another tab would, or removes it.
pub fn store_save(tab: BrowserTab, save: Str?, is_heard: Bool = true) {
  tab.store(:local, save_key, save, is_heard: is_heard)
}

pub fn load_with(save: Str) -> BrowserTab {
  tab = open_on_day(0)
  store_save(tab, save)
  tab.reload()
  tab
}

pub fn open_on_day(day: Int, file: Int = 3, browser: Str = "tab") -> BrowserTab {
  tab = open_tab("/", browser: browser)
  store_save(tab, `{"file":` + "{file}" + `}`)

  // Sound would move every test to Chromium, which is slower.
  tab.store(:local, "{save_key}-muted", "true")
  for _ in 0..day { draw(tab) }
  tab
}

pub fn draw(tab: BrowserTab) { tab.click(css("#draw")) }

// Draws while storage is full, and then frees it.
pub fn draw_unsaved(tab: BrowserTab) {
  tab.set_storage_full(true)
  draw(tab)
  tab.set_storage_full(false)
}

// The click that comes at this place in a quick run, as the browser counts them.
pub fn draw_in_run(tab: BrowserTab, count: Int) {
  tab.fire_event(css("#draw"), "click", detail: "{count}")
}

pub fn open_choice(tab: BrowserTab) { tab.click(css("#expedite")) }

pub fn choose(tab: BrowserTab, permit: Permit) { tab.click(css("[data-permit='{permit.name}']")) }

pub fn point_at(tab: BrowserTab, permit: Permit) { tab.hover(css("[data-permit='{permit.name}']")) }

pub fn expedite(tab: BrowserTab, permit: Permit) {
  open_choice(tab)
  choose(tab, permit)
}

pub fn stamp(tab: BrowserTab) { tab.click(css("#stamp")) }

pub fn pick(tab: BrowserTab, seat: Int) { tab.click(css("[data-seat='{seat}'] .paper")) }

pub fn shred(tab: BrowserTab, seat: Int) { tab.click(css("[data-seat='{seat}'] .shred")) }

// Plays to the end, and stamps each circle as soon as it's lit.
pub fn finish_hastily(tab: BrowserTab) {
  while tab.count(css(".certificate")) == 0 {
    if tab.is_enabled(css("#stamp")) {
      stamp(tab)
    } else if tab.is_enabled(css("#draw")) {
      draw(tab)
    } else {
      shred(tab, 1)
    }
  }

  test_tabs.wait(2s)
}

pub fn text_of(tab: BrowserTab, selector: Str) -> Text { tab.texts(css(selector)).join(" | ") }

pub fn day_shown(tab: BrowserTab) -> Int {
  text_of(tab, "#day").cut(' ').0.to_int() else panic("the day is a number")
}

pub fn best_scores(tab: BrowserTab) -> Text {
  tab.click("New game")
  listed = text_of(tab, "tbody td")
  tab.click("Back to the desk")
  listed
}

// The seats that have something which matches the selector.
pub fn seats_with(tab: BrowserTab, selector: Str) -> List<Int> {
  List
    .filled_by(9, index => index + 1)
    .filter(seat => tab.count(css("[data-seat='{seat}'] {selector}")) > 0)
}

// One best score, as it's saved and as `best_scores` gives it.
pub const record_of_1200 = `{"file":7,"score":1200,"largest_circle":8}`
pub const record_as_listed = "7 | 8 | 1,200"

// Ends a save with that record. The game's part is all that comes before `"records"`.
pub fn with_record(game_part: Str) -> Text { game_part + `"records":[` + record_of_1200 + "]}" }

pub const damaged_game = with_record(`{"file":3,"moves":["dr?"],`)

// Day 4 of file 3.
pub fn open_with_a_record() -> BrowserTab {
  load_with(with_record(`{"file":3,"moves":["draw","draw","draw","draw"],`))
}

// The first 39 days of a game of file 15, which uses no slips.
const up_to_day_39 =
  `{"file":15,"moves":["draw","draw","draw","draw","draw","draw","draw","draw","draw",`
    + `{"shred":43},"draw",{"shred":22},"draw",{"shred":16},"draw",`
    + `{"stamp":[1,6,9,10,15,28,33,42]},"draw","draw","draw","draw","draw","draw","draw","draw",`
    + `"draw",{"shred":40},"draw",{"shred":11},"draw",{"stamp":[14,18,26,27,35,37]},"draw",`
    + `"draw","draw","draw","draw","draw",{"shred":23},"draw",{"shred":46},"draw",`
    + `{"stamp":[0,2,3,7,44]},"draw","draw","draw","draw","draw","draw","draw",{"shred":4},`
    + `"draw"`

// That game, as the page saved it before there were slips.
pub const before_slips = up_to_day_39 + `],"records":[{"file":15,"score":1610,"largest_circle":8}]}`

// The same game, up to its last stamp. Seats 1, 2, 4, 5, 7, 8 and 9 are lit.
const last_circle = up_to_day_39
  + `,{"stamp":[24,31,38,41,45,47]},"draw","draw","draw","draw","draw","draw","draw",`
  + `{"shred":36},"draw",{"shred":17},"draw"]}`

pub fn open_on_last_circle() -> BrowserTab {
  tab = open_on_day(0)
  store_save(tab, last_circle)
  tab
}
