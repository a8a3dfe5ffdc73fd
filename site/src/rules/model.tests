// A slow, plain version of the game, written from README.md, for tests to compare with. It shares
// only the cards and the names of the moves with the real rules, so one mistake can't change both.
import ./cards { Card, Permit }
import ./game { Move }

const points_by_size = [0, 0, 20, 50, 100, 170, 260, 380, 540, 750]

pub data Model {
  deal: List<Card>,
  day: Int = 0,
  waiting: List<Card> = [],
  stamped_sizes: List<Int> = [],
  expired: Int = 0,
  shredded: Int = 0,
  slips: Int = 1,
  slips_spent: Int = 0,
}

pub fn points(size: Int) -> Int { points_by_size[size] }

pub fn is_circle(group: [Card]) -> Bool {
  for card in group {
    for demand in card.demands {
      if not group.any(other => other.id != card.id and other.grant == demand) { return false }
    }
  }

  not group.is_empty()
}

// Tries every group on the desk.
pub fn Model.circles(self) -> List<List<Card>> {
  var groups: List<List<Card>> = [[]]
  for card in @waiting { groups += groups.map(group => group + [card]) }
  groups.filter(group => is_circle(group))
}

pub fn Model.largest(self) -> List<Card> { @circles().max_by(group => group.size) else [] }

pub fn Model.days_left(self, card: Card) -> Int {
  arrived = 1 + (@deal.find(card) else panic("the card was dealt"))
  arrived + card.term - @day
}

pub fn Model.score(self) -> Int { @stamped_sizes.sum(points) }

fn Model.is_full(self) -> Bool { @waiting.count(card => @days_left(card) > 1) == 9 }

pub fn Model.can_draw(self) -> Bool { @day < @deal.size and not @is_full() }

pub fn Model.can_expedite(self) -> Bool { @slips > 0 and @can_draw() }

pub fn Model.can_shred(self) -> Bool { @day < @deal.size and @is_full() }

pub fn Model.is_over(self) -> Bool { @day == @deal.size and @circles().is_empty() }

// The size of the largest circle after each card that's left of this permit, least first.
pub fn Model.sizes_after(self, permit: Permit) -> List<Int> {
  var sizes = List<Int>()
  for card in @deal[@day..].filter(it => it.grant == permit) {
    var tomorrow = Model { ..self, deal: @deal[..@day] + [card] }
    if not tomorrow.draw() { panic("there's no room for a card") }
    sizes.push(tomorrow.largest().size)
  }

  sizes.sorted()
}

// The waiting cards that no card that's left of this permit would leave out of the largest circle.
pub fn Model.tagged_by(self, permit: Permit) -> List<Card> {
  granting = @deal[@day..].filter(card => card.grant == permit)
  var tagged: List<Card> = if granting.is_empty() { [] } else { @waiting }
  for card in granting {
    var tomorrow = Model { ..self, deal: @deal[..@day] + [card] }
    if not tomorrow.expedite(permit) { return [] }
    lit = tomorrow.largest()
    tagged.retain(it => lit.has(it))
  }

  tagged
}

// Each of the four moves returns false if it isn't allowed.
pub fn Model.play(edit self, move: Move) -> Bool {
  match move {
    :draw => @draw()
    :stamp(ids) => @stamp(ids)
    :shred(id) => @shred(id)
    :expedite(permit) => @expedite(permit)
  }
}

pub fn Model.draw(edit self) -> Bool {
  if not @can_draw() { return false }
  @day += 1
  @expired += @waiting.count(card => @days_left(card) == 0)
  @waiting = @waiting.filter(card => @days_left(card) > 0) + [@deal[@day - 1]]
  true
}

pub fn Model.expedite(edit self, permit: Permit) -> Bool {
  granting = @deal[@day..].filter(card => card.grant == permit)
  if granting.is_empty() or not @can_expedite() { return false }
  @deal = @deal[..@day] + [granting[0]] + @deal[@day..].filter(card => card != granting[0])
  @slips -= 1
  @slips_spent += 1
  @draw()
}

pub fn Model.stamp(edit self, ids: [Int]) -> Bool {
  group = @waiting.filter(card => ids.has(card.id))
  if not is_circle(group) { return false }
  @stamped_sizes.push(group.size)
  if group.size > 4 { @slips = min(2, @slips + 1) }
  @waiting.retain(card => not group.has(card))
  true
}

pub fn Model.shred(edit self, id: Int) -> Bool {
  index = @waiting.find_where(card => card.id == id) else return false
  if not @can_shred() { return false }
  @waiting.remove(index)
  @shredded += 1
  true
}
