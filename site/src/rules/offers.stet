// What a slip could bring. It uses only what a player could find out by counting cards.
import ./cards { Card, Permit }
import ./desk { Desk }
import ./game { Game }

// The sizes that the largest circle could have once one of a permit's cards has been drawn.
pub data Sizes { least: Int, greatest: Int }

// A permit that has no cards left has no sizes.
pub data Offer { key permit: Permit, left: Int, sizes: Sizes? }

// An offer for each permit, from Dog to Noise, or none at all if a slip can't be spent.
pub fn of(current: Game) -> List<Offer> {
  claim result.map(it => it.permit) == if current.can_expedite() { Permit.all } else { [] }
  claim every it in result {
    it.left == current.in_tray().count(card => card.grant == it.permit)
      and (it.sizes is not none) == current.allows(:expedite(it.permit))
  }

  // Nobody spends a slip and then gets a circle that they weren't told of.
  claim every it in result {
    if it.sizes is some(sizes) {
      sizes.least <= current.after(:expedite(it.permit)).circle().size <= sizes.greatest
    }
  }

  if not current.can_expedite() { return [] }
  unseen = current.unseen()
  Permit.all.map(permit => offer(permit, current.desk, unseen))
}

fn offer(permit: Permit, desk: Desk, unseen: [Card]) -> Offer {
  proved require desk.has_room()
  proved require every card in unseen {
    every paper in desk.papers { paper.card.id != card.id }
  }

  // Each end of the range is what one of the permit's cards would give.
  claim if result.sizes is some(sizes) {
    (any card in unseen {
      card.grant == permit and desk.circle_size_with(card) == sizes.least
    })
      and any card in unseen {
        card.grant == permit and desk.circle_size_with(card) == sizes.greatest
      }
  }

  sizes = unseen.filter(card => card.grant == permit).map(card => desk.circle_size_with(card))
  if sizes.min() is some(least) and sizes.max() is some(greatest) {
    return Offer { permit, left: sizes.size, sizes: Sizes { least, greatest } }
  }

  Offer { permit, left: 0, sizes: none }
}

pub proof fn give_nothing_away(first: Game, second: Game) {
  require first.desk == second.desk and first.slips == second.slips
  require is_permutation(first.in_tray(), second.in_tray())
  claim of(first) == of(second)
}
