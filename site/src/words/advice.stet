// The sentence that tells the player where they stand.
import ../rules/cards { Permit }
import ../rules/circles { Paper, desk_size, payout }
import ../rules/forecast
import ../rules/game { Game, Move }
import ./figures

pub fn about(current: Game, picked: [Paper]) -> Text {
  if not picked.is_empty() { return about_picked(current, picked) }
  if current.is_over() { return "The office is closed." }
  if current.day == 0 { return "Draw a card to open the office." }
  if current.cards_left() == 0 {
    return "The in-tray is empty. Stamp the last circle to finish."
  }

  if current.desk.papers.is_empty() { return "A clear desk. Draw, before someone notices." }

  size = current.circle().size
  if size == desk_size {
    return "All nine justify one another. Magnificent. Stamp them!"
  }

  if current.is_jammed() {
    remedy = if size == 0 { "Shred a card" } else { "Stamp, or shred a card" }
    return "The desk is full. {remedy} to make room."
  }

  if size == 0 {
    return "No circle yet. The desk lacks {listed(circles.missing(current.desk.papers))}."
  }

  about_waiting(current)
}

fn about_waiting(current: Game) -> Text {
  odds = forecast.of(current) else panic("there's a card left, and room for it")
  if odds.shrinks > 0 {
    fate = if odds.worst == 0 { "collapse" } else { "shrink to {odds.worst}" }
    return "Part of the circle expires on the next draw, and it could {fate}."
  }

  gain = odds.gain
    else return "The circle is safe for another day, but the next card can't make it larger."

  "The circle is safe for another day. The next card could make it {figures.of(gain)} points."
}

fn about_picked(current: Game, picked: [Paper]) -> Text {
  if not circles.can_stamp(picked) {
    return "What you picked can't be stamped without {listed(circles.missing(picked))}."
  }

  whole = current.circle().size
  if picked.size < whole and current.after(Move.stamp_of(picked)).is_over() {
    return "Stamping only these ends the game. The whole circle pays {payout(whole)} points."
  }

  "The {picked.size} cards you picked justify one another."
}

// Gives "Dog", "Dog and Moat" or "Dog, Moat and Ghost".
pub fn listed(permits: [Permit]) -> Text {
  var text = ""
  for index, permit in permits {
    if index > 0 {
      text.add(if index == permits.size - 1 { " and " } else { ", " })
    }

    text.add(permit.label)
  }

  text
}
