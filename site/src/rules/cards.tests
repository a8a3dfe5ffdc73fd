test "the deck has 48 different cards" {
  expect deck.size == 48
  expect Set.of(deck.map(card => card.id)).size == 48
  expect Set.of(deck.map(card => (card.grant, card.demands, card.term))).size == 48
}

test "every permit is granted six times and demanded eight times" (permit: Permit) {
  expect deck.count(card => card.grant == permit) == 6
  expect deck.count(card => card.demands.has(permit)) == 8
}

test "demands wrap round the ring" {
  dogs = deck.filter(card => card.grant == :dog)
  expect dogs.map(card => card.demands.map(demand => demand.name).join("+"))
    == ["fence", "noise", "fence", "noise", "fence+moat", "noise+party"]
}

test "a file number always gives the same order, which saved games depend on" {
  expect shuffled(1)[..6].map(card => card.id) == [19, 16, 38, 28, 10, 11]
  expect shuffled(1) != shuffled(2)
  expect shuffled(20270108).map(card => card.id) == [
    0, 45, 29, 2, 28, 19, 37, 10, 17, 6, 46, 4, 14, 5, 44, 25, 24, 23, 41, 15, 12, 1, 7, 22, 20, 18,
    43, 36, 40, 9, 30, 34, 27, 11, 39, 8, 32, 33, 13, 31, 21, 42, 38, 47, 35, 3, 16, 26,
  ]
}

test "different files have different orders" (first: FileNumber, second: FileNumber) {
  expect (shuffled(first) == shuffled(second)) == (first == second)
}
