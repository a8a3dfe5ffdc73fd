// The odds of the next draw. They use only what a player could find out by counting cards.
import ./game { Game }

// How many of the unseen cards would leave the largest circle larger, the same size or smaller.
// `worst` is the least that it could shrink to, or its size today if it can't shrink.
pub data Forecast { grows: Int, holds: Int, shrinks: Int, worst: Int }

pub fn of(current: Game) -> Forecast? {
  claim (result is none) == not current.can_draw()
  claim if result is some(odds) {
    odds.grows + odds.holds + odds.shrinks == current.cards_left()
  }

  // A warning that the circle could shrink always names a smaller size.
  claim if result is some(odds) { (odds.shrinks > 0) == (odds.worst < current.circle().size) }

  if not current.can_draw() { return none }
  today = current.circle().size
  var odds = Forecast { grows: 0, holds: 0, shrinks: 0, worst: today }
  for card in current.unseen() {
    tomorrow = current.desk.circle_with(card).size
    odds.worst = min(odds.worst, tomorrow)
    if tomorrow > today {
      odds.grows += 1
    } else if tomorrow == today {
      odds.holds += 1
    } else {
      odds.shrinks += 1
    }
  }

  odds
}
