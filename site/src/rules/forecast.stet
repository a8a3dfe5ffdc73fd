// The odds of the next draw. They use only what a player could find out by counting cards.
import ./cards { Card }
import ./circles { payout }
import ./game { Game }

// How many of the unseen cards would leave the largest circle larger, the same size or smaller.
// `worst` is the least that it could shrink to, or its size today if it can't shrink.
pub data Forecast { grows: Int, holds: Int, shrinks: Int, worst: Int }

pub fn of(current: Game) -> Forecast? {
  claim (result is none) == not current.can_draw()
  claim if result is some(odds) {
    odds.grows + odds.holds + odds.shrinks == current.cards_left()
  }

  // A warning that the circle could shrink always names a smaller size.
  claim if result is some(odds) { (odds.shrinks > 0) == (odds.worst < current.circle().size) }

  // That size is the least that a card would really leave.
  claim if result is some(odds) { is_worst(odds.worst, current, current.unseen()) }

  if not current.can_draw() { return none }
  today = current.circle().size
  var odds = Forecast { grows: 0, holds: 0, shrinks: 0, worst: today }
  unseen = current.unseen()
  for at, card in unseen {
    invariant is_worst(odds.worst, current, unseen[..at])

    tomorrow = current.desk.circle_with(card).size
    odds.worst = min(odds.worst, tomorrow)
    if tomorrow > today {
      odds.grows += 1
    } else if tomorrow == today {
      odds.holds += 1
    } else {
      odds.shrinks += 1
    }
  }

  odds
}

spec fn is_worst(size: Int, current: Game, cards: [Card]) -> Bool {
  require current.can_draw() and every card in cards { current.unseen().has(card) }

  size <= current.circle().size
    and (every card in cards { size <= current.desk.circle_with(card).size })
    and (size == current.circle().size
      or any card in cards { size == current.desk.circle_with(card).size })
}

// The least and the most that the circle would pay, over the unseen cards that would grow it.
pub data Gain { least: Int, most: Int }

// Gives none if the next draw can't grow the circle.
pub fn gain(current: Game) -> Gain? {
  claim if current.can_draw() {
    if result is some(points) {
      (any card in current.unseen() { would_pay(current, card) == points.least })
        and (any card in current.unseen() { would_pay(current, card) == points.most })
        and every card in current.unseen() {
          if would_pay(current, card) is some(paid) { points.least <= paid <= points.most }
        }
    } else {
      every card in current.unseen() { would_pay(current, card) is none }
    }
  } else {
    result is none
  }

  if not current.can_draw() { return none }
  today = current.circle().size
  payouts = current.unseen()
    .map(card => current.desk.circle_with(card).size)
    .filter(size => size > today)
    .map(size => payout(size))
  Gain { least: try payouts.min(), most: try payouts.max() }
}

// What the circle would pay if this card came next, or none if it wouldn't be larger.
spec fn would_pay(current: Game, card: Card) -> Int? {
  require current.can_draw() and current.unseen().has(card)

  size = current.desk.circle_with(card).size
  if size > current.circle().size { payout(size) } else { none }
}

// Nobody waits for a larger circle, and then gets one that pays less or more than they were told.
pub proof fn gain_keeps_its_word(current: Game) {
  spec size = current.after(:draw).circle().size
  claim if size > current.circle().size {
    gain(current) is some(points) and points.least <= payout(size) <= points.most
  }

  if current.can_draw() {
    spec next = current.in_tray()[0]
    prove would_pay(current, next) == if size > current.circle().size { payout(size) } else { none }
  }
}

// Two games that differ in the in-tray's order get the same figures.
pub proof fn gives_nothing_away(first: Game, second: Game) {
  require first.desk == second.desk and is_permutation(first.in_tray(), second.in_tray())
  claim of(first)?.worst == of(second)?.worst and gain(first) == gain(second)

  game.unseen_hides_the_order(first, second)
}
