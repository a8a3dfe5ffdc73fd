import test_tabs { css }
import ../playing { expedite, finish_hastily, open_on_day, stamp, text_of }

with test_tabs

test "a whole game ends in a certificate, and is kept as a record" {
  set_time_limit(240s)
  tab = open_on_day(0)
  finish_hastily(tab)
  expect text_of(tab, ".you .seal") == "2 | 3 | 2 | 5 | 2 | 4 | 4"
  expect text_of(tab, ".certificate h2, .outcome")
    == "Acting Deputy Clerk | for coming third, with 480 points"
  expect text_of(tab, ".audit") == "22 stamped · 19 expired · 1 shredded · 6 still waiting"
  expect text_of(tab, ".spent") == "0 express slips spent"
  expect tab.count(css(".medal")) == 5 and tab.count(css(".rosette .link")) == 7
  expect tab.is_disabled(css("#draw")) and tab.is_disabled("Take back")

  tab.click("Copy result")
  expect (tab.copied() else "").starts_with(
    "Permit Office Patience, file 3: 480 points\n🔴🔴\n🔴🔴🔴\n"
  )

  tab.click("Next file, please")
  expect text_of(tab, "#day, #score") == "0 of 48 | 0"
  tab.click("New game")
  expect text_of(tab, "tbody td") == "3 | 5 | 480"
}

test "the certificate counts the slips that were spent, and not those that were earned" {
  set_time_limit(240s)
  tab = open_on_day(9)
  expedite(tab, :moat)
  stamp(tab)
  tab.click("Take back")
  stamp(tab)
  tab.reload()
  finish_hastily(tab)
  expect text_of(tab, ".spent") == "1 express slip spent"
}
