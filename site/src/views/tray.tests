import test_tabs { css }
import ../playing { draw, open_on_day, seats_with, shred, text_of }

with test_tabs

test "the in-tray counts what's left of each permit, and marks those that the desk lacks" {
  tab = open_on_day(7)
  expect text_of(tab, ".tally b") == "5 | 6 | 5 | 6 | 6 | 6 | 5 | 2"
  expect text_of(tab, ".wanted small") == "Fence | Moat"
}

test "on the first day, only the two Dogs that need just Noise would close a circle" {
  expect text_of(open_on_day(1), ".forecast p") == "2 of 47 would close a circle if drawn next."
}

test "the odds of growing count every card that would join or make a circle" {
  // Three Dogs, two Ghosts, a Party and a Noise would join. Two Moats would pair with the Hole.
  tab = open_on_day(6)
  expect text_of(tab, ".forecast p") == "9 of 42 would grow the circle, and 0 shrink it."
  expect tab.attribute(css(".odds .grows"), "style") == "flex-grow: 9;"
  expect tab.attribute(css(".odds .shrinks"), "style") == "flex-grow: 0;"
}

test "the odds of shrinking count the cards that wouldn't replace one that expires" {
  tab = open_on_day(10)
  shred(tab, 2)
  draw(tab)

  // Three Holes would join and bring a Fence with them, and eleven other cards would join alone.
  expect text_of(tab, ".forecast p") == "3 of 37 would grow the circle, and 23 shrink it."
}

test "the odds and the advice both tell of a circle that's about to lose a card" {
  tab = open_on_day(9, file: 5)
  expect seats_with(tab, ".in-circle") == [2, 3, 4, 9]
  expect text_of(tab, "#advice")
    == "Part of the circle expires on the next draw, and it could shrink to 3."
  expect text_of(tab, ".forecast p") == "10 of 39 would grow the circle, and 21 shrink it."
  for _ in 0..3 { draw(tab) }
  expect text_of(tab, "#advice")
    == "Part of the circle expires on the next draw, and it could collapse."
  expect text_of(tab, ".forecast p") == "5 of 36 would grow the circle, and 28 shrink it."
}
