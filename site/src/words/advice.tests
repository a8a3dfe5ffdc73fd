import ../rules/cards { FileNumber }
import ../rules/model { Model }
import ../rules/samples { drawn, ids }

test "the advice says what the next draw could do to the circle" {
  expect about(drawn("dog>fence/3 fence>dog noise>dog", 2), [])
    == "The circle is safe for another day. The next card could make it 50 points."
  expect about(drawn("dog>fence/2 fence>dog hole>moat", 2), []).ends_with("could collapse.")
  expect about(drawn("dog>fence fence>dog noise>dog/1 hole>moat", 3), [])
    .ends_with("could shrink to 2.")
}

test "the advice doesn't warn of a collapse that every card left would prevent" {
  expect about(drawn("dog>fence/2 fence>dog dog>fence", 2), []).starts_with("The circle is safe")
}

test "the advice doesn't promise points that no card left could bring" {
  expect about(drawn("dog>fence fence>dog hole>moat", 2), [])
    == "The circle is safe for another day, but the next card can't make it larger."
}

// The size of the largest circle after each card that could come next.
fn sizes_tomorrow(current: Game, file: FileNumber) -> List<Int> {
  staying = current.desk.lasting()
  cards.shuffled(file)[current.day..]
    .map(card => Int(circles.largest(staying + [Paper { card, seat: 0 }]).size))
}

fn figures_in(said: Str) -> List<Int> {
  said.replace(".", "").split(' ').list().filter_map(word => word.to_int())
}

test "all through a game, the advice agrees with what the cards left would do" (file: FileNumber) {
  set_time_limit(120s)
  var current = Game(cards.shuffled(file))
  while current.cards_left() > 0 {
    if current.is_jammed() { expect current.play(:shred(ids(current.desk.papers)[0])) }
    today = current.circle().size
    if 0 < today < desk_size {
      (said, sizes) = (about(current, []), sizes_tomorrow(current, file).sorted())
      (worst, best) = (sizes[0], sizes[sizes.size - 1])
      expect said.contains("is safe") == (worst >= today)
      expect said.contains("collapse") == (worst == 0)
      expect said.contains("shrink to {worst}") == (0 < worst < today)

      // Each figure is what some card would bring, and those of a safe circle span all its gains.
      gains = sizes.filter(size => size > today).map(size => model.points(size))
      expect figures_in(said)
        == if worst < today {
          if worst == 0 { [] } else { [worst] }
        } else if gains.is_empty() {
          []
        } else if gains[0] == model.points(best) {
          [gains[0]]
        } else {
          [gains[0], model.points(best)]
        }
    }

    expect current.play(:draw)
  }
}

test "with no circle, the advice lists what's lacking" {
  expect about(drawn("dog>fence+moat noise>dog+party hole>moat", 2), [])
    == "No circle yet. The desk lacks Fence, Moat and Party."
}

test "the advice is to stamp when there's nothing to wait for" {
  expect about(drawn("dog>fence fence>dog", 2), []).starts_with("The in-tray is empty.")
  expect about(drawn("dog>fence fence>dog ".repeat(5).trim(), 9), []).starts_with("All nine")
}

test "a desk that has been cleared isn't said to lack anything" {
  var current = drawn("dog>fence fence>dog hole>moat", 2)
  expect current.play(:stamp([0, 1]))
  expect about(current, []).starts_with("A clear desk.")
}

test "part of a circle gets no warning while there are cards to draw" {
  for (last, said) in [("", "Stamping only these"), (" hole>moat", "The 2 cards")] {
    current = drawn("dog>fence fence>dog noise>dog{last}", 3)
    expect about(current, current.desk.group([0, 1])).starts_with(said)
  }
}

test "on the last two days, just the picks that would cut the game short get a warning" (
  file: FileNumber,
) {
  set_time_limit(120s)
  var current = Game(cards.shuffled(file)), plain = Model { deal: cards.shuffled(file) }
  while plain.day < 48 {
    if plain.can_shred() {
      oldest = plain.waiting[0].id
      expect current.play(:shred(oldest)) and plain.shred(oldest)
    }

    expect current.play(:draw) and plain.draw()
    if plain.day < 47 { continue }
    whole = plain.largest().size
    for group in plain.circles() {
      picked = group.map(card => card.id)
      var later = copy plain
      expect later.stamp(picked)
      expect about(current, current.desk.group(picked))
        == if later.is_over() and group.size < whole {
          "Stamping only these ends the game. The whole circle pays {model.points(whole)} points."
        } else {
          "The {group.size} cards you picked justify one another."
        }
    }
  }
}
