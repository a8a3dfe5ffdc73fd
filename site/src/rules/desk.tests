import ./samples { cards_of, ids }

fn desk_of(text: Str) -> Desk {
  var desk = Desk()
  for card in cards_of(text) { desk.receive(card) }
  desk
}

test "each arrival takes one day from the papers that were waiting" {
  desk = desk_of("dog>fence/7 hole>moat/7 moat>hole/12")
  expect desk.papers.map(paper => paper.days_left()) == [5, 6, 12]
}

test "a paper goes when its term is up, and its seat is used again" {
  expect ids(desk_of("dog>fence/2 hole>moat").expiring()) == [0]
  desk = desk_of("dog>fence/2 hole>moat moat>hole")
  expect desk.papers.map(paper => (paper.card.id, Int(paper.seat))) == [(1, 4), (2, 0)]
}

test "a desk of nine has room only if a paper is about to expire" {
  eight = "dog>fence ".repeat(8)
  expect desk_of(eight.trim()).has_room()
  expect not desk_of("{eight}dog>fence/2").has_room()
  expect desk_of("{eight}dog>fence/1").has_room()
}
