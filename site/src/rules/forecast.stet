// The odds of the next draw. They use only what a player could find out by counting cards.
import ./cards { Card }
import ./circles { payout }
import ./game { Game }
import ./spans { Span }

pub data Forecast {
  // How many of the unseen cards would leave the largest circle larger, the same size or smaller.
  grows: Int,
  holds: Int,
  shrinks: Int,
  worst: Int,   // The least that it could shrink to, or its size today if it can't shrink.
  gain: Span?,  // What it would pay, over the cards that would grow it, if any would.
}

pub fn of(current: Game) -> Forecast? {
  claim (result is none) == not current.can_draw()
  claim if result is some(odds) {
    odds.grows + odds.holds + odds.shrinks == current.cards_left()
  }

  // A warning that the circle could shrink always names a smaller size.
  claim if result is some(odds) { (odds.shrinks > 0) == (odds.worst < current.circle().size) }

  // Each figure is one that a card would really bring, and no card would bring one beyond it.
  claim if result is some(odds) { is_worst(odds.worst, current) }
  claim if result is some(odds) { is_gain(odds.gain, current) }

  if not current.can_draw() { return none }
  today = current.circle().size
  sizes = current.unseen().map(card => current.desk.circle_with(card).size)
  payouts = sizes.filter(size => size > today).map(size => payout(size))
  prove every paid in payouts {
    any card in current.unseen() { would_pay(current, card) == paid }
  }

  prove every card in current.unseen() {
    if would_pay(current, card) is some(paid) { payouts.has(paid) }
  }

  Forecast {
    grows: sizes.count(size => size > today),
    holds: sizes.count(size => size == today),
    shrinks: sizes.count(size => size < today),
    worst: sizes.filter(size => size < today).min() else today,
    gain: spans.of(payouts),
  }
}

spec fn is_worst(size: Int, current: Game) -> Bool {
  require current.can_draw()

  size <= current.circle().size
    and (every card in current.unseen() { size <= current.desk.circle_with(card).size })
    and (size == current.circle().size
      or any card in current.unseen() { size == current.desk.circle_with(card).size })
}

// Each card that would grow the circle pays within the span, and both ends are reached.
spec fn is_gain(gain: Span?, current: Game) -> Bool {
  require current.can_draw()

  points = gain else return every card in current.unseen() { would_pay(current, card) is none }
  (any card in current.unseen() { would_pay(current, card) == points.least })
    and (any card in current.unseen() { would_pay(current, card) == points.most })
    and every card in current.unseen() {
      if would_pay(current, card) is some(paid) { points.least <= paid <= points.most }
    }
}

// What the circle would pay if this card came next, or none if it wouldn't be larger.
spec fn would_pay(current: Game, card: Card) -> Int? {
  require current.can_draw() and current.unseen().has(card)

  size = current.desk.circle_with(card).size
  if size > current.circle().size { payout(size) } else { none }
}

// Nobody waits for a larger circle, and then gets one that pays less or more than they were told.
pub proof fn gain_keeps_its_word(current: Game) {
  spec size = current.after(:draw).circle().size
  claim if size > current.circle().size {
    of(current)?.gain is some(points) and points.least <= payout(size) <= points.most
  }

  if current.can_draw() {
    spec next = current.in_tray()[0]
    prove would_pay(current, next) == if size > current.circle().size { payout(size) } else { none }
  }
}

// Two games that differ in the in-tray's order get the same figures.
pub proof fn forecast_hides_the_order(first: Game, second: Game) {
  require first.desk == second.desk and is_permutation(first.in_tray(), second.in_tray())
  claim of(first) == of(second)

  game.unseen_hides_the_order(first, second)
}
