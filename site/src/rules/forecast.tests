import ./samples { drawn }

test "the forecast allows for a card that expires, and for one that takes its place" {
  game = drawn("dog>fence/2 fence>dog dog>fence noise>dog hole>moat", 2)
  expect of(game) == Forecast { grows: 0, holds: 1, shrinks: 2 }
}
