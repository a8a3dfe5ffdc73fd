// The game that's being played.
import ./rules/cards
import ./rules/game { Game }

pub var current = Game(cards.shuffled(3))

pub live circle = @current.circle()

pub fn draw() { _ = @current.play(:draw) }
