// Cards and desks for tests to use.
import ./cards { Card, Permit }
import ./circles { Paper }
import ./game { Game }

// Reads cards such as "dog>fence+moat/3", which grants Dog, demands Fence and Moat, and lasts for
// three days. Their ids count from 0, and a card with no term lasts for 20 days.
pub fn cards_of(text: Str) -> List<Card> {
  var cards = List<Card>()
  for word in text.split(' ') {
    (permits, term) = word.cut('/')
    (grant, demands) = permits.cut('>')
    cards.push(Card {
      id: cards.size,
      grant: permit_named(grant),
      demands: (demands else "").split('+').list().map(name => permit_named(name)),
      term: (term else "20").to_int() else panic("the term isn't a number"),
    })
  }

  cards
}

fn permit_named(name: Str) -> Permit { Permit.from_name(name) else panic("there's no such permit") }

pub fn seated(cards: [Card]) -> List<Paper> {
  List.filled_by(cards.size, seat => Paper { card: cards[seat], seat })
}

pub fn papers_of(text: Str) -> List<Paper> { seated(cards_of(text)) }

pub fn ids(papers: [Paper]) -> List<Int> { papers.map(paper => paper.card.id) }

// A game of just these cards, after some of them have been drawn.
pub fn drawn(text: Str, draws: Int) -> Game {
  var started = Game(cards_of(text))
  for _ in 0..draws {
    if not started.play(:draw) { panic("the card can't be drawn") }
  }

  started
}
