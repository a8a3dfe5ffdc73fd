import random
import ./cards { FileNumber }
import ./model { Model }
import ./samples { drawn, ids }

test "an offer allows for a card that expires, and spans what the permit's cards would give" {
  offers = of(drawn("dog>fence/2 fence>dog dog>fence dog>moat noise>dog", 2))
  expect offers[..2] == [
    Offer { permit: :dog, left: 2, sizes: Span { least: 0, most: 2 } },
    Offer { permit: :fence, left: 0, sizes: none },
  ]
  expect offers[7] == Offer { permit: :noise, left: 1, sizes: Span { least: 0, most: 0 } }
}

test "nothing is offered without a slip, room on the desk and a card to draw" {
  expect of(drawn("dog>fence hole>moat", 0).after(:expedite(:dog))) == []
  expect of(drawn("dog>fence ".repeat(10).trim(), 9)) == []
  expect of(drawn("dog>fence", 1)) == []
}

test "a card that only some of a permit's cards would bring in isn't sure, whichever is first" {
  waiting = "dog>fence fence>dog hole>moat "
  tray = each("moat>hole moat>castle", "moat>castle moat>hole")
  expect ids(sure_to_be_in(drawn(waiting + tray, 3), :moat)) == [0, 1]
  expect ids(sure_to_be_in(drawn(waiting + "moat>hole moat>dog", 3), :moat)) == [0, 1, 2]
}

test "a card on its last day isn't sure to be in, and nor is one that would be left without it" {
  current = drawn("dog>fence/2 fence>dog dog>fence hole>fence", 2)
  expect ids(sure_to_be_in(current, :dog)) == [1]
  expect sure_to_be_in(current, :hole) == []
}

test "not even a lit card is sure to be in if the permit can't be expedited" {
  current = drawn("dog>fence fence>dog hole>moat hole>moat", 2)
  expect ids(sure_to_be_in(current, :hole)) == [0, 1]
  expect sure_to_be_in(current, :moat) == []
  expect sure_to_be_in(current.after(:expedite(:hole)), :hole) == []
}

// Draws up to that day, and shreds the oldest card whenever the desk is full.
fn played_to(deal: [Card], day: Int) -> (Game, Model) {
  var game = Game(deal), plain = Model { deal }
  loop {
    if plain.can_shred() {
      oldest = plain.waiting[0].id
      expect game.play(:shred(oldest)) and plain.shred(oldest)
    }

    if plain.day == day { return (game, plain) }
    expect game.play(:draw) and plain.draw()
  }
}

test "on any day, the offers agree with the model, however the in-tray is shuffled" (
  file: FileNumber,
  days: u8,
  seed: u32,
) {
  set_time_limit(120s)
  (deal, day) = (cards.shuffled(file), Int(days) % 48)
  (game, plain) = played_to(deal, day)
  for it in Permit.all {
    sizes = plain.sizes_after(it)
    expect of(game)[Int(it)] == Offer {
      permit: it,
      left: sizes.size,
      sizes: sizes.last().map(most => Span { least: sizes[0], most }),
    }
  }

  var tray: List<Card> = deal[day..], rng = random.new(seed)
  rng.shuffle(edit tray)
  expect of(played_to(deal[..day] + tray, day).0) == of(game)
}

test "on any day, the cards that are sure to be in agree with the model, and do get in" (
  file: FileNumber,
  days: u8,
  seed: u32,
) {
  set_time_limit(120s)
  (deal, day) = (cards.shuffled(file), Int(days) % 48)
  (game, plain) = played_to(deal, day)
  var tray: List<Card> = deal[day..], rng = random.new(seed)
  rng.shuffle(edit tray)
  reordered = played_to(deal[..day] + tray, day).0
  for permit in Permit.all {
    sure = sure_to_be_in(game, permit)
    expect sure.map(paper => paper.card) == plain.tagged_by(permit)
    expect sure_to_be_in(reordered, permit) == sure
    lit = ids(game.after(:expedite(permit)).circle())
    expect ids(sure).all(id => lit.has(id))
  }
}
