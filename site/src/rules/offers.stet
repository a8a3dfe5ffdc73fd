// What a slip could bring. It uses only what a player could find out by counting cards.
import ./cards { Card, Permit }
import ./circles { Paper }
import ./desk { Desk }
import ./game { Game }
import ./spans { Span }

// `sizes` spans what the largest circle could be once one of the permit's cards has been drawn. A
// permit that has no cards left has none.
pub data Offer { key permit: Permit, left: Int, sizes: Span? }

// An offer for each permit, from Dog to Noise, or none at all if a slip can't be spent.
pub fn of(current: Game) -> List<Offer> {
  claim result.map(it => it.permit) == if current.can_expedite() { Permit.all } else { [] }
  claim every it in result {
    it.left == current.in_tray().count(card => card.grant == it.permit)
      and (it.sizes is not none) == current.allows(:expedite(it.permit))
  }

  claim every it in result {
    if it.sizes is some(sizes) { is_range(sizes, it.permit, current.desk, current.unseen()) }
  }

  if not current.can_expedite() { return [] }
  unseen = current.unseen()
  prove has_room_for(current.desk, unseen)
  prove every permit: Permit {
    unseen.count(card => card.grant == permit)
      == current.in_tray().count(card => card.grant == permit)
  }

  Permit.all.map(permit => offer(permit, current.desk, unseen))
}

// Each of the permit's cards would give a size in the range, and both ends are reached.
spec fn is_range(sizes: Span, permit: Permit, desk: Desk, unseen: [Card]) -> Bool {
  require has_room_for(desk, unseen)

  (every card in unseen {
    card.grant != permit or sizes.least <= desk.circle_with(card).size <= sizes.most
  })
    and (any card in unseen {
      card.grant == permit and desk.circle_with(card).size == sizes.least
    })
    and any card in unseen {
      card.grant == permit and desk.circle_with(card).size == sizes.most
    }
}

spec fn has_room_for(desk: Desk, unseen: [Card]) -> Bool {
  desk.has_room() and every card in unseen {
    every paper in desk.papers { paper.card.id != card.id }
  }
}

fn offer(permit: Permit, desk: Desk, unseen: [Card]) -> Offer {
  proved require has_room_for(desk, unseen)
  claim result.permit == permit and result.left == unseen.count(card => card.grant == permit)
  claim (result.sizes is not none) == any card in unseen { card.grant == permit }
  claim if result.sizes is some(sizes) { is_range(sizes, permit, desk, unseen) }

  sizes = unseen.filter(card => card.grant == permit).map(card => desk.circle_with(card).size)
  Offer { permit, left: sizes.size, sizes: spans.of(sizes) }
}

// The waiting papers that would be in the circle whichever of the permit's cards came. Going by the
// card that would really come would tell the player which that is.
pub fn sure_to_be_in(current: Game, permit: Permit) -> List<Paper> {
  claim if current.allows(:expedite(permit)) {
    result
      == current.desk.papers.filter(paper => is_sure(paper, permit, current.desk, current.unseen()))
  } else {
    result.is_empty()
  }

  if not current.can_expedite() { return [] }
  arrivals = current.unseen().filter(card => card.grant == permit)
  if arrivals.is_empty() { return [] }
  prove current.in_tray().has(arrivals[0])
  prove current.allows(:expedite(permit))
  outcomes = arrivals.map(card => current.desk.circle_with(card))
  prove has_room_for(current.desk, current.unseen())
  prove every paper in current.desk.papers {
    outcomes.all(circle => circle.any(it => it.card == paper.card))
      == is_sure(paper, permit, current.desk, current.unseen())
  }

  current.desk.papers.filter(
    paper => outcomes.all(circle => circle.any(it => it.card == paper.card))
  )
}

spec fn is_sure(paper: Paper, permit: Permit, desk: Desk, unseen: [Card]) -> Bool {
  require has_room_for(desk, unseen)

  every card in unseen {
    card.grant != permit or any later in desk.circle_with(card) { later.card == paper.card }
  }
}

proof fn expedite_brings_an_unseen_card(current: Game, permit: Permit) {
  claim if current.allows(:expedite(permit)) {
    any card in current.unseen() {
      card.grant == permit
        and current.desk.circle_with(card) == current.after(:expedite(permit)).circle()
    }
  }
}

// Nobody spends a slip and then gets a circle that they weren't told of.
pub proof fn keep_their_word(current: Game, chosen: Offer) {
  require of(current).has(chosen)
  claim if chosen.sizes is some(sizes) {
    sizes.least <= current.after(:expedite(chosen.permit)).circle().size <= sizes.most
  }

  expedite_brings_an_unseen_card(current, chosen.permit)
}

// Nobody spends a slip on a tagged card, and then finds it left out or expired.
pub proof fn tags_keep_their_word(current: Game, permit: Permit) {
  claim every paper in sure_to_be_in(current, permit) {
    any later in current.after(:expedite(permit)).circle() { later.card == paper.card }
  }

  claim every paper in sure_to_be_in(current, permit) { not paper.is_on_last_day() }

  expedite_brings_an_unseen_card(current, permit)
}

// Two games that differ in the in-tray's order get the same offers, and the same tags.
pub proof fn choice_hides_the_order(first: Game, second: Game) {
  require first.desk == second.desk and first.slips == second.slips
  require is_permutation(first.in_tray(), second.in_tray())
  claim of(first) == of(second)
  claim every permit: Permit {
    sure_to_be_in(first, permit) == sure_to_be_in(second, permit)
  }

  game.unseen_hides_the_order(first, second)
}
