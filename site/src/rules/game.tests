import ./samples { cards_of, drawn, ids }

test "stamping clears the group and pays for it, and takes no time" {
  var game = drawn("dog>fence fence>dog hole>moat noise>dog party>ghost", 4)
  expect game.play(:stamp([0, 1, 3]))
  expect (game.score(), game.day, ids(game.desk.papers)) == (50, 4, [2])
  expect not game.play(:stamp([0, 1, 3]))
}

test "part of the largest circle can be stamped if it stands by itself" {
  var game = drawn("dog>fence fence>dog noise>dog", 3)
  expect not game.play(:stamp([0, 2]))
  expect not game.play(:stamp([]))
  expect game.play(:stamp([0, 1, 1, 0]))
  expect game.score() == 20
}

test "a card that expires is gone before its partner arrives" {
  expect drawn("dog>fence/3 hole>moat fence>dog", 3).circle().size == 2
  late = drawn("dog>fence/2 hole>moat fence>dog", 3)
  expect late.circle().is_empty() and late.expired == 1
}

test "a jammed desk refuses a draw until a card is shredded" {
  var game = drawn("dog>fence ".repeat(10).trim(), 9)
  expect not game.play(:draw)
  expect not game.play(:shred(9))
  expect game.play(:shred(3))
  expect not game.play(:shred(4))
  expect game.play(:draw)
  expect ids(game.desk.papers) == [0, 1, 2, 4, 5, 6, 7, 8, 9] and game.shredded == 1
}

test "the last circle can still be stamped once the in-tray is empty" {
  var game = drawn("dog>fence fence>dog", 2)
  expect not game.is_over() and not game.play(:draw)
  expect game.play(:stamp([0, 1])) and game.is_over()
}

test "the unseen cards don't give away their order" {
  deal = cards_of("dog>fence fence>dog hole>moat")
  expect Game(deal.reversed()).unseen() == deal
}

test "a stamp of five cards earns a slip, unless two are held, and one of four doesn't" {
  var game = drawn("dog>fence fence>dog ".repeat(7).trim(), 9)
  expect game.play(:stamp([0, 1, 2, 3])) and game.slips == 1
  expect game.play(:stamp([4, 5, 6, 7, 8])) and game.slips == 2
  for _ in 0..5 { expect game.play(:draw) }
  expect game.play(:stamp([9, 10, 11, 12, 13])) and game.slips == 2
}

test "an expedite draws the permit's first card, and leaves the others in their order" {
  var game = drawn("dog>fence/1 hole>moat noise>dog moat>hole party>ghost moat>castle", 1)
  expect game.play(:expedite(:moat))
  expect (game.day, game.expired, game.slips, game.slips_spent) == (2, 1, 0, 1)
  for _ in 0..4 { expect game.play(:draw) }
  expect ids(game.desk.papers) == [3, 1, 2, 4, 5]
}

test "an expedite needs a slip, room on the desk and a card that grants the permit" {
  var game = drawn("dog>fence hole>moat moat>hole", 1)
  expect not game.play(:expedite(:dog)) and game.slips == 1
  expect game.play(:expedite(:hole)) and game.slips == 0
  expect not game.play(:expedite(:moat))

  var jammed = drawn("dog>fence ".repeat(10).trim(), 9)
  expect not jammed.play(:expedite(:dog)) and jammed.slips == 1
}
