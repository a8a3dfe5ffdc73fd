// How the page fits windows of each size.
import random
import test_tabs { BrowserTab, css, wait }
import ./playing { damaged_game, load_with, open_on_day, pick, stamp, store_save, text_of }
import ./views/layout { Shape }

with test_tabs

type Moves = below_the_desk | beside_the_desk

test "on both sides of each boundary, a window gets its desk and its place for the moves" {
  set_time_limit(120s)
  tab = open_on_day(9)
  for (width, height, shape, moves, choice_hides_draw) in [
    (639, 667, Shape.tall, Moves.below_the_desk, true),
    (640, 667, Shape.wide, Moves.below_the_desk, true),
    (999, 667, Shape.wide, Moves.below_the_desk, true),
    (666, 600, Shape.short, Moves.below_the_desk, true),
    (559, 520, Shape.short, Moves.below_the_desk, true),
    (667, 600, Shape.low, Moves.beside_the_desk, true),
    (999, 666, Shape.low, Moves.beside_the_desk, true),
    (560, 519, Shape.low, Moves.beside_the_desk, true),
    (1000, 519, Shape.low, Moves.beside_the_desk, true),
    (1000, 520, Shape.wide, Moves.beside_the_desk, false),
    (1000, 666, Shape.wide, Moves.beside_the_desk, false),
  ] {
    tab.resize(width, height)
    wait(1s)
    expect tab.count(css(".blotter > svg[viewBox='0 0 {shape.width} {shape.height}']")) == 1
    (desk, button) = (tab.bounding_box(css(".desk")), tab.bounding_box(css("#draw")))
    expect (button.y >= desk.y + desk.height) == (moves == :below_the_desk)
    expect (button.x >= desk.x + desk.width) == (moves == :beside_the_desk)
    tab.press("e")
    expect tab.is_visible(css(".choice")) and tab.is_visible(css("#draw")) == not choice_hides_draw
    tab.press("escape")
  }
}

const the_game = ".desk, #day, #slips, #score, #advice, #draw, #expedite, #stamp"

// Each of the parts is in the window, and clear of the others.
fn expect_in_sight(tab: BrowserTab, selector: Str, count: Int, width: Int, height: Int) {
  expect not tab.overflows_horizontally(css("html"))
  expect tab.bounding_box(css(".office")).y == 0.0
  parts = tab.bounding_boxes(css(selector))
  expect parts.size == count and parts.all(part => part.width > 0.0)
  for index, part in parts { expect parts[..index].all(other => not other.overlaps(part)) }
  for box in parts + tab.bounding_boxes(css(".paper, .shred")) {
    expect box.x >= 0.0 and box.x + box.width <= F64(width)
    expect box.y >= 0.0 and box.y + box.height <= F64(height)
  }
}

test "a full desk and the rest of the game are in sight on a phone, a tablet and a laptop" {
  set_time_limit(120s)
  tab = open_on_day(10)
  for (width, height) in [(375, 667), (820, 1100), (1366, 700)] {
    tab.resize(width, height)
    wait(2s)
    expect_in_sight(tab, the_game, 8, width, height)
  }
}

test "a phone that's turned sideways shows the whole game, with cards as large as before" {
  set_time_limit(120s)
  (width, height) = each((844, 390), (667, 375))
  tab = open_on_day(10)
  tab.resize(375, 667)
  wait(2s)
  upright = tab.bounding_box(css("[data-seat='1']")).width
  tab.resize(width, height)
  wait(2s)
  expect tab.bounding_boxes(css(".paper, .shred")).size == 18
  expect_in_sight(tab, the_game, 8, width, height)
  expect tab.bounding_box(css("[data-seat='1']")).width >= upright - 1.0

  // Longer advice neither pushes the moves out of the window nor shifts them under a finger.
  before = tab.bounding_boxes(css(".move"))
  for seat in [1, 2, 3, 4] { pick(tab, seat) }
  expect_in_sight(tab, the_game, 8, width, height)
  expect tab.bounding_boxes(css(".move")) == before
}

test "the game, and then the choice and every card, are in sight on a laptop and on a phone" {
  set_time_limit(120s)
  (width, height) = each((1280, 800), (375, 667), (844, 390), (667, 375))
  tab = open_on_day(9)
  tab.resize(width, height)
  wait(2s)
  expect_in_sight(tab, the_game, 8, width, height)
  tab.double_click(css("#expedite"))
  expect text_of(tab, "#day") == "9 of 48" and tab.count(css(".paper")) == 8
  expect_in_sight(tab, ".desk, #slips, .permit, .close", 11, width, height)
  expect not tab.overflows_horizontally(css("[data-permit='ghost']"))
}

test "a short window shows every card and its tag, and opening the choice doesn't scroll it" {
  set_time_limit(120s)
  (width, height) = each((960, 540), (999, 520), (375, 553))
  tab = open_on_day(0)
  tab.resize(width, height)
  for _ in 0..9 { tab.press("d") }
  wait(2s)
  expect tab.count(css(".paper")) == 8
  expect_in_sight(tab, the_game, 8, width, height)
  playing.open_choice(tab)
  playing.point_at(tab, :moat)
  expect_in_sight(tab, ".desk, .choice", 2, width, height)
  expect_in_sight(tab, ".tag", 8, width, height)
  playing.choose(tab, :moat)
  wait(2s)
  expect tab.count(css(".in-circle")) == 9
  expect_in_sight(tab, the_game, 8, width, height)
}

// The least windows that have to show the game, and others that are larger one way or both. Small
// ones come up most, since that's where room runs out.
fn promised_windows(seed: Int) -> List<(Int, Int)> {
  var rng = random.new(seed), windows = List<(Int, Int)>()
  for (width, height) in [(375, 553), (667, 375)] {
    windows.push((width, height))
    for _ in 0..12 {
      wider = rng.below([1, 300, 600, 1600][rng.below(4)])
      taller = rng.below([1, 150, 300, 700][rng.below(4)])
      windows.push((width + wider, height + taller))
    }
  }

  windows
}

// A card is at least this wide, so that its needs are in type of 9 pixels or more. A warning about
// the save may take some of that.
fn least_card_width(has_warning: Bool) -> F64 {
  if has_warning { 80.0 } else { 92.0 }
}

test "any window that's large enough shows the whole game, and the choice hides no card" {
  set_time_limit(240s)
  (seed, is_touch, has_warning) =
    each((1, false, false), (2, true, false), (3, false, true), (4, true, true))
  tab = test_tabs.open_blank_tab()
  if is_touch { tab.add_touch_screen() }
  tab.set_reduced_motion(true)
  store_save(tab, `{"file":354}`)
  tab.visit("/")
  for _ in 0..8 { tab.press("d") }
  if has_warning { store_save(tab, "nonsense") }

  // No advice is longer than this.
  for seat in [3, 5, 7, 9] { pick(tab, seat) }
  expect tab.has_text(css("#advice"), "without Dog, Fence, Hole, Castle, Ghost and Party.")

  extra = if has_warning { 2 } else { 1 }
  for (width, height) in promised_windows(seed) {
    tab.resize(width, height)
    wait(100ms)
    expect_in_sight(tab, "{the_game}, header, .alert", 8 + extra, width, height)
    desk = tab.bounding_box(css(".desk"))
    expect tab.bounding_box(css("[data-seat='1']")).width >= least_card_width(has_warning)
    tab.press("e")
    expect_in_sight(
      tab,
      ".desk, #slips, .permit, .close, header, .alert",
      11 + extra,
      width,
      height,
    )
    expect tab.bounding_box(css(".desk")) == desk
    tab.press("escape")
  }
}

test "the longest totals fit on a phone" {
  set_time_limit(120s)
  tab = playing.open_on_last_circle()
  for (width, height) in [(375, 667), (375, 553), (667, 375)] {
    tab.resize(width, height)
    wait(2s)
    expect_in_sight(tab, the_game, 8, width, height)
    expect not tab.overflows_horizontally(css(".totals"))
  }
}

test "the welcome fits the width of the smallest desk, which is the one under a warning" {
  set_time_limit(120s)
  tab = load_with(damaged_game)
  tab.resize(375, 553)
  wait(1s)
  expect not tab.overflows_horizontally(css(".notice"))
}

test "on a phone that's held sideways, the certificate leads on to the next file" {
  set_time_limit(120s)
  tab = playing.open_on_last_circle()
  tab.resize(667, 375)
  stamp(tab)
  wait(2s)
  tab.click("Next file, please")
  tab.click("Draw the first card")
  expect text_of(tab, "#day") == "1 of 48"
}
