import test_tabs { css, open_tab }
import ../playing { text_of }

with test_tabs

test "the notice makes way for the first card" {
  tab = open_tab("/")
  tab.click("Draw the first card")
  expect tab.count(css(".paper")) == 1 and not tab.is_visible("Draw the first card")
}

test "the handbook lists what each circle pays" {
  tab = open_tab("/")
  tab.click("How to play")
  expect text_of(tab, ".payouts .seal") == "2 | 3 | 4 | 5 | 6 | 7 | 8 | 9"
  expect text_of(tab, ".payouts b") == "20 | 50 | 100 | 170 | 260 | 380 | 540 | 750"
  tab.click("Understood")
  expect not tab.is_visible("Understood")
}

test "the notice mentions slips, and the handbook gives their rules and their key" {
  tab = open_tab("/")
  expect tab.has_text(css(".notice"), "Expedite spends a scarce express slip")
  tab.click("How to play")
  expect tab.has_text(css(".handbook"), "5 or more cards earns another, unless you already hold 2.")
  expect tab.has_text(css(".handbook"), "“Would be in” tags each waiting card that's sure to be in")
  tab.click("Keyboard shortcuts")
  expect tab.is_visible("Expedite a permit")
}
