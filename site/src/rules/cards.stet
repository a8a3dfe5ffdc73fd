// The permits, and the deck that grants and demands them.
import json { Json }
import random

// The permits stand in a ring. Most cards demand a neighbor, which keeps small circles common.
pub table Permit | label: Str {
  dog            | "Dog"
  fence          | "Fence"
  hole           | "Hole"
  moat           | "Moat"
  castle         | "Castle"
  ghost          | "Ghost"
  party          | "Party"
  noise          | "Noise"
}

pub Permit is Json

// A card expires when it has waited for `term` days.
pub data Card { key id: Int, grant: Permit, demands: List<Permit>, term: Int }
  where 1 <= demands.size <= 2 and not demands.has(grant) and term >= 1

// A file number names one order of the deck.
pub type FileNumber = Int where 1 <= it <= 99_999_999, "Give a number from 1 to 99999999."

// Every permit has one card of each form. `steps` says how far round the ring its demands are.
data Form { steps: List<Int>, term: Int }

const forms = [
  Form { steps: [1], term: 7 },
  Form { steps: [-1], term: 7 },
  Form { steps: [1], term: 10 },
  Form { steps: [-1], term: 10 },
  Form { steps: [1, 3], term: 12 },
  Form { steps: [-1, -2], term: 12 },
]

pub const deck: List<Card> = print_deck()

fn print_deck() -> List<Card> {
  claim every index in 0..result.size { result[index].id == index }

  var cards = List<Card>()
  for grant in Permit.all {
    for form in forms {
      demands = form.steps.map(steps => grant.round_the_ring(steps))
      cards.push(Card { id: cards.size, grant, demands, term: form.term })
    }
  }

  cards
}

fn Permit.round_the_ring(self, steps: Int) -> Permit {
  Permit.all[(Int(self) + steps).floor_mod(Permit.all.size)]
}

pub fn shuffled(file: FileNumber) -> List<Card> {
  claim is_permutation(result, deck)
  claim result.all_distinct(card => card.id)

  var cards = deck, rng = random.new(file)
  rng.shuffle(edit cards)
  proof permutation_distinct(cards, deck, card => card.id)
  cards
}
