// The game that's being played, and the cards that the player has picked out.
import ./rules/cards
import ./rules/game { Game, Move }

pub var current = Game(cards.shuffled(3))
var picked_ids: List<Int> = []

pub live circle = @current.circle()
pub live picked = @current.desk.group(@picked_ids)

// What the stamp would come down on.
pub live proposed = if @picked.is_empty() { @circle } else { @picked }

fn play(move: Move) {
  if @current.play(move) { put_back() }
}

pub fn draw() { play(:draw) }

pub fn stamp() { play(:stamp(@proposed.map(paper => paper.card.id))) }

pub fn shred(id: Int) { play(:shred(id)) }

pub fn toggle_pick(id: Int) {
  if @picked_ids.has(id) { @picked_ids.retain(other => other != id) } else { @picked_ids.push(id) }
}

pub fn put_back() { @picked_ids.clear() }
