import test_tabs
import ../playing { open_on_day, text_of }

test "the fine print explains the newest card" with test_tabs {
  expect text_of(open_on_day(4), ".memo p")
    == "A Dog Permit requires a Fence Permit to keep the dog in, and a Moat Permit for the annual bath."
}
