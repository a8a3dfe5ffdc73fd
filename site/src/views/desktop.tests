import test_tabs { css, wait }
import ../playing { draw, open_on_day, seats_with }

with test_tabs

test "a card shows its grant, its demands and which of those are on the desk" {
  tab = open_on_day(8)
  expect tab.texts(css("[data-seat='4'] .paper b")) == ["Dog", "Fence", "Moat", "8 days"]
  expect tab.texts(css("[data-seat='4'] .pending b")) == ["Fence"]
  expect tab.count(css("[data-seat='4'] .pips .left")) == 8
  expect seats_with(tab, ".met") == [3, 5, 7]
  expect tab.is_visible("Dog Permit, needs Fence (pending) and Moat (missing), 8 days")
  expect tab.is_visible("Party Permit, needs Noise, 8 days, in the circle")
}

test "each draw takes one day from every waiting card" {
  tab = open_on_day(7)
  expect tab.texts(css(".paper .term b")).join(", ")
    == "Last day, 9 days, 9 days, 5 days, 7 days, 5 days, 6 days"
  draw(tab)
  expect tab.texts(css(".paper .term b")).join(", ")
    == "10 days, 8 days, 8 days, 4 days, 6 days, 4 days, 5 days"
}

test "the largest circle is highlighted as it grows" {
  tab = open_on_day(5)
  expect seats_with(tab, ".in-circle") == []
  draw(tab)
  expect seats_with(tab, ".in-circle") == [3, 5]
  for _ in 0..4 { draw(tab) }
  expect seats_with(tab, ".in-circle") == [1, 3, 5, 6, 7, 9]
}

// A high-contrast theme keeps borders, and drops shadows and backgrounds. A test can't turn one on,
// but it can measure a border.
test "just the circle's cards have a frame that a high-contrast theme would keep" {
  set_time_limit(120s)
  tab = open_on_day(10)
  for (width, height) in [(1280, 800), (375, 667)] {
    tab.resize(width, height)
    wait(2s)
    framed = seats_with(tab, ".paper").filter(seat => {
      card = "[data-seat='{seat}'] .paper"
      tab.bounding_box(css(card)).width > tab.bounding_box(css("{card} .face")).width + 3.0
    })

    expect framed == [1, 3, 5, 6, 7, 9]
  }
}

test "red tape joins the circle's cards, and thread joins the others" {
  tab = open_on_day(6)
  expect tab.count(css(".thread")) == 2 and tab.count(css(".tape")) == 2

  // Seat 3's pin is at (800, 385), and seat 5's is at (540, 586).
  expect tab.count(css(".ribbon[d^='M800 385'][d$='540 586']")) == 1
  expect tab.count(css(".ribbon[d^='M540 586'][d$='800 385']")) == 1
  expect tab.count(css(".ribbon[d^='M540 586'] ~ .arrow[transform$='rotate(-38)']")) == 1
}

test "tape runs from the card that grants a permit to the one that demands it" {
  // The Party in seat 3 vouches for the Noise in seat 7, whose pin is at (240, 450).
  expect open_on_day(7).count(css(".ribbon[d^='M800 385'][d$='240 450']")) == 1
}
