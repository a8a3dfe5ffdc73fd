import test_tabs { css, open_tab }

with test_tabs

test "each draw adds a card, and takes a day from those that were waiting" {
  tab = open_tab("/")
  expect tab.count(css(".paper")) == 0
  tab.click("Draw")
  expect tab.texts(css(".paper b")) == ["Moat", "Hole", "7 days"]
  tab.click("Draw")
  expect tab.texts(css(".paper b"))
    == ["Moat", "Hole", "6 days", "Hole", "Moat", "Ghost", "12 days"]
  expect tab.texts(css(".paper .met b")) == ["Hole", "Moat"]
  expect tab.count(css(".paper .pips .left")) == 18
}
