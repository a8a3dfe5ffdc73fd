import ./cards { FileNumber }
import ./model { Model }
import ./samples { drawn }

test "the forecast allows for a card that expires, and for one that takes its place" {
  game = drawn("dog>fence/2 fence>dog dog>fence noise>dog hole>moat", 2)
  expect of(game) == Forecast { grows: 0, holds: 1, shrinks: 2, worst: 0, gain: none }
}

test "the forecast agrees with drawing each unseen card in the model" (file: FileNumber) {
  set_time_limit(120s)
  deal = cards.shuffled(file)
  var game = Game(deal), today = Model { deal }

  // On day 8, the next draw may expire a card, or complete a circle of nine.
  for _ in 0..8 { expect game.play(:draw) and today.draw() }
  size = today.largest().size
  var changes = List<Int>()
  for card in deal[8..] {
    var tomorrow = Model { ..today, deal: deal[..8] + [card] }
    expect tomorrow.draw()
    changes.push(tomorrow.largest().size - size)
  }

  gains = changes.filter(change => change > 0).sorted().map(change => model.points(size + change))
  expect of(game) == Forecast {
    grows: changes.count(change => change > 0),
    holds: changes.count(change => change == 0),
    shrinks: changes.count(change => change < 0),
    worst: size + min(0, changes.sorted()[0]),
    gain: gains.last().map(most => Span { least: gains[0], most }),
  }
}
