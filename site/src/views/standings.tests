import test_tabs
import ../playing { draw, open_on_day, stamp, text_of }

test "the other clerks' scores keep pace with the player's day" with test_tabs {
  tab = open_on_day(5)
  expect text_of(tab, ".standings strong") == "0 | 0 | 0 | 0"
  draw(tab)
  expect text_of(tab, ".standings b") == "Mr. Hastings | You | Ms. Prudence | Dr. Grandison"
  draw(tab)
  stamp(tab)
  expect text_of(tab, ".standings b") == "You | Mr. Hastings | Ms. Prudence | Dr. Grandison"
  expect text_of(tab, ".standings strong") == "50 | 20 | 0 | 0"
  expect text_of(tab, ".standings .seal") == "3 | 2"
}
