import random
import ./cards { FileNumber }
import ./model { Model }
import ./samples { drawn }

test "an offer allows for a card that expires, and spans what the permit's cards would give" {
  offers = of(drawn("dog>fence/2 fence>dog dog>fence dog>moat noise>dog", 2))
  expect offers[..2] == [
    Offer { permit: :dog, left: 2, sizes: Sizes { least: 0, greatest: 2 } },
    Offer { permit: :fence, left: 0, sizes: none },
  ]
  expect offers[7] == Offer { permit: :noise, left: 1, sizes: Sizes { least: 0, greatest: 0 } }
}

test "nothing is offered without a slip, room on the desk and a card to draw" {
  expect of(drawn("dog>fence hole>moat", 0).after(:expedite(:dog))) == []
  expect of(drawn("dog>fence ".repeat(10).trim(), 9)) == []
  expect of(drawn("dog>fence", 1)) == []
}

// Draws up to that day, and shreds the oldest card whenever the desk is full.
fn played_to(deal: [Card], day: Int) -> (Game, Model) {
  var game = Game(deal), plain = Model { deal }
  loop {
    if plain.can_shred() {
      oldest = plain.waiting[0].id
      expect game.play(:shred(oldest)) and plain.shred(oldest)
    }

    if plain.day == day { return (game, plain) }
    expect game.play(:draw) and plain.draw()
  }
}

test "on any day, the offers agree with the model, however the in-tray is shuffled" (
  file: FileNumber,
  days: u8,
  seed: u32,
) {
  set_time_limit(120s)
  (deal, day) = (cards.shuffled(file), Int(days) % 48)
  (game, plain) = played_to(deal, day)
  for it in Permit.all {
    sizes = plain.sizes_after(it)
    expect of(game)[Int(it)] == Offer {
      permit: it,
      left: sizes.size,
      sizes: sizes.last().map(greatest => Sizes { least: sizes[0], greatest }),
    }
  }

  var tray: List<Card> = deal[day..], rng = random.new(seed)
  rng.shuffle(edit tray)
  expect of(played_to(deal[..day] + tray, day).0) == of(game)
}
