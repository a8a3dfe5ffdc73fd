test "the deck has 48 different cards" {
  expect deck.size == 48
  expect Set.of(deck.map(card => card.id)).size == 48
  expect Set.of(deck.map(card => (card.grant, card.demands, card.term))).size == 48
}

test "every permit is granted six times and demanded eight times" (permit: Permit) {
  expect deck.count(card => card.grant == permit) == 6
  expect deck.count(card => card.demands.has(permit)) == 8
}

test "demands wrap round the ring" {
  dogs = deck.filter(card => card.grant == :dog)
  expect dogs.map(card => card.demands.map(demand => demand.name).join("+"))
    == ["fence", "noise", "fence", "noise", "fence+moat", "noise+party"]
}

test "a file number always gives the same order, which saved games depend on" {
  expect shuffled(1)[..6].map(card => card.id) == [19, 16, 38, 28, 10, 11]
  expect shuffled(1) != shuffled(2)
}
