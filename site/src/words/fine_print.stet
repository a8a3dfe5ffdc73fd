// The office's reasons for its demands.
import ../rules/cards { Card, Permit }

table reason(grant: Permit, demand: Permit) -> Str {
  :dog    | :fence  => "to keep the dog in"
  :dog    | :noise  => "in case of barking"
  :dog    | :moat   => "for the annual bath"
  :dog    | :party  => "for when you get home"
  :fence  | :hole   => "for the posts"
  :fence  | :dog    => "to show that there is something to keep in"
  :fence  | :castle => "if over four feet high"
  :fence  | :noise  => "because the gate squeaks"
  :hole   | :moat   => "in case it rains"
  :hole   | :fence  => "so that nobody falls in"
  :hole   | :ghost  => "for whoever is dug up"
  :hole   | :dog    => "for the contractor"
  :moat   | :castle => "to have something to go around"
  :moat   | :hole   => "as a moat is legally a long hole"
  :moat   | :party  => "for gatherings of three or more ducks"
  :moat   | :fence  => "for the safety of invaders"
  :castle | :ghost  => "to meet the heritage code"
  :castle | :moat   => "lest the drawbridge be just a door"
  :castle | :noise  => "for the trumpets"
  :castle | :hole   => "for the dungeon"
  :ghost  | :party  => "for the raising of spirits"
  :ghost  | :castle => "as proof of address"
  :ghost  | :dog    => "so that someone notices"
  :ghost  | :moat   => "to establish the cause of death"
  :party  | :noise  => "in case anyone knows the second verse"
  :party  | :ghost  => "if spirits are to be served"
  :party  | :fence  => "for the neighbors to complain over"
  :party  | :castle => "even if the castle is inflatable"
  :noise  | :dog    => "to have someone to blame"
  :noise  | :party  => "as all noise must have an occasion"
  :noise  | :hole   => "for filing the complaints"
  :noise  | :ghost  => "for any bumps in the night"
  _       | _       => "by law"
}

pub fn demand_in_full(grant: Permit, demand: Permit) -> Text {
  "a {demand.label} Permit {reason(grant, demand)}"
}

pub fn of(card: Card) -> Text {
  demands = card.demands.map(demand => demand_in_full(card.grant, demand))
  "A {card.grant.label} Permit requires {demands.join(", and ")}."
}

test "every demand in the deck has a reason of its own" {
  expect cards.deck.all(card => not of(card).contains("by law"))
}
