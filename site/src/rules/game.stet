// A whole game: the in-tray, the desk, and what has left it.
import json { Json }
import ./cards { Card, Permit }
import ./circles { Paper, can_stamp, is_within, justifies_itself, payout }
import ./desk { Desk }

// A move names cards by their ids.
pub type Move = draw | stamp(List<Int>) | shred(Int) | expedite(Permit)
pub Move is Json

pub fn Move.stamp_of(papers: [Paper]) -> Move { :stamp(papers.map(paper => paper.card.id)) }

pub fn Move.draws_a_card(self) -> Bool { self is :draw | :expedite(_) }

pub const most_slips = 2

// A stamp of at least this many cards earns an express slip.
pub const cards_for_a_slip = 5

pub type Stamping { pub readonly day: Int, pub readonly papers: List<Paper> }
  claim can_stamp(@papers)

pub fn Stamping.points(self) -> Int { payout(@papers.size) }

pub type Game {
  deal: List<Card>,       // The cards that were drawn, in that order, and then the in-tray.
  pub readonly day: Int,  // This is also how many cards have been drawn.
  pub readonly desk: Desk,
  pub readonly stampings: List<Stamping>,
  pub readonly expired: Int,
  pub readonly shredded: Int,
  pub readonly slips: Int,
  pub readonly slips_spent: Int,
}
  claim 0 <= @day <= @deal.size
  claim @deal.all_distinct(card => card.id)
  // Each waiting card came from the deal, and its age is the number of draws since it did.
  claim every paper in @desk.papers {
    paper.age < @day and paper.card == @deal[@day - 1 - paper.age]
  }
  // The office loses nothing: each card that was drawn is waiting, stamped, expired or shredded.
  claim @day == @desk.papers.size + @stampings.sum(it => it.papers.size) + @expired + @shredded
  claim @expired >= 0 and @shredded >= 0
  claim 0 <= @slips <= 2
  // Each slip, held or spent, is the first one or was earned by a stamp that still stands.
  claim 0 <= @slips_spent <= 1 + @stampings.count(it => it.papers.size >= 5) - @slips

pub fn Game.new(take deal: List<Card>) -> Game {
  proved require deal.all_distinct(card => card.id)
  claim result.deal == old deal and result.day == 0 and result.score() == 0
  claim result.slips == 1 and result.slips_spent == 0

  Game {
    deal,
    day: 0,
    desk: Desk(),
    stampings: [],
    expired: 0,
    shredded: 0,
    slips: 1,
    slips_spent: 0,
  }
}

pub fn Game.score(self) -> Int { @stampings.sum(stamping => stamping.points()) }

pub fn Game.largest_stamped(self) -> Int {
  claim every stamping in @stampings { stamping.papers.size <= result }
  claim result == 0 or any stamping in @stampings { stamping.papers.size == result }

  @stampings.map(it => Int(it.papers.size)).max() else 0
}

pub fn Game.cards_left(self) -> Int {
  claim @day + result == @deal.size

  @deal.size - @day
}

pub fn Game.last_drawn(self) -> Card? { @deal[..@day].last() }

// The cards that haven't been drawn, in their order. Only a claim can call this.
pub spec fn Game.in_tray(self) -> [Card] { @deal[@day..] }

// The same cards. They're sorted, so that no caller can peek at the next one.
pub fn Game.unseen(self) -> List<Card> {
  claim is_permutation(result, @in_tray())
  claim every index in 1..result.size { result[index - 1].id <= result[index].id }
  claim every card in result {
    every paper in @desk.papers { paper.card.id != card.id }
  }

  @deal[@day..].sorted_by(card => card.id)
}

pub proof fn unseen_hides_the_order(first: Game, second: Game) {
  require is_permutation(first.in_tray(), second.in_tray())
  claim identical(first.unseen(), second.unseen())

  permutation_sorted(first.unseen(), second.unseen(), (a, b) => a.id < b.id)
}

pub fn Game.circle(self) -> List<Paper> {
  claim justifies_itself(result)

  // Its ids name just its papers, so stamping by those ids stamps what's highlighted.
  claim result == @named(result.map(paper => paper.card.id))
  claim every ids: List<Int> {
    if justifies_itself(@named(ids)) {
      is_within(@named(ids), result) and @named(ids).size <= result.size
    }
  }

  circle = circles.largest(@desk.papers)
  spec circle_ids = circle.map(paper => paper.card.id)
  prove every paper in @desk.papers { circle_ids.has(paper.card.id) == circle.has(paper) }
  prove every ids: List<Int> {
    if is_within(@named(ids), circle) { @named(ids).size <= circle.size }
  } by {
    pigeonhole(@named(ids), paper => paper.card.id, circle_ids)
  }

  circle
}

pub fn Game.is_circle_expiring(self) -> Bool {
  claim result == any paper in @circle() { paper.is_on_last_day() }

  // If it says no, a draw takes none of the circle's cards off the desk.
  claim result or every paper in @circle() {
    any later in @after(:draw).desk.papers { later.card == paper.card }
  }

  @circle().any(paper => paper.is_expiring())
}

pub fn Game.can_draw(self) -> Bool {
  claim result == @allows(:draw)

  @cards_left() > 0 and @desk.has_room()
}

pub fn Game.can_expedite(self) -> Bool {
  claim result == any permit: Permit { @allows(:expedite(permit)) }

  @slips > 0 and @can_draw()
}

// There's a card to draw, and nowhere to put it.
pub fn Game.is_jammed(self) -> Bool {
  claim result == (@day < @deal.size and @desk.stays_full())

  @cards_left() > 0 and not @desk.has_room()
}

pub fn Game.is_over(self) -> Bool {
  // Nobody is sent home with a move left to make, or kept at the desk without one.
  claim result == every move: Move { not @allows(move) }

  prove @allows(:draw) == @can_draw()
  prove if @is_jammed() { @allows(:shred(@desk.papers[0].card.id)) }
  prove @circle().is_empty() or @allows(:stamp(@circle().map(paper => paper.card.id)))
  @cards_left() == 0 and @circle().is_empty()
}

// The waiting papers that have these ids.
pub spec fn Game.named(self, ids: [Int]) -> [Paper] {
  @desk.papers.filter(paper => ids.has(paper.card.id))
}

// The rules for each move. They call none of the code that they judge.
pub spec fn Game.allows(self, move: Move) -> Bool {
  match move {
    :draw => @day < @deal.size and not @desk.stays_full()
    :stamp(ids) => not @named(ids).is_empty() and justifies_itself(@named(ids))
    :shred(id) => @day < @deal.size and @desk.stays_full() and not @named([id]).is_empty()
    :expedite(permit) => @slips >= 1
      and not @desk.stays_full()
      and any card in @in_tray() { card.grant == permit }
  }
}

// Returns false if the move isn't allowed.
pub fn Game.play(edit self, move: Move) -> Bool {
  claim result == (old self).allows(move)
  claim result or identical(self, old self)
  claim move is :expedite(_) or (@deal == old @deal and @slips_spent == old @slips_spent)
  claim is_permutation(@deal, old @deal)  // No card is lost or doubled.
  claim never panics
  claim if result {
    match move {
      :draw => is_draw(old self, self, old @deal[old @day]) and @slips == old @slips
      :stamp(ids) => is_stamp(old self, self, ids)
      :shred(id) => is_shred(old self, self, id)
      :expedite(permit) => is_expedite(old self, self, permit)
    }
  }

  match move {
    :draw => @draw()
    :stamp(ids) => @stamp(ids)
    :shred(id) => @shred(id)
    :expedite(permit) => @expedite(permit)
  }
}

// The position that a move leads to, for claims and for looking ahead.
pub fn Game.after(self, move: Move) -> Game {
  var next = self
  _ = next.play(move)
  next
}

// Every waiting paper ages by one day or expires, and the card arrives.
spec fn is_draw(before: Game, after: Game, card: Card) -> Bool {
  (waiting, papers) = (before.desk.papers, after.desk.papers)
  newest = papers.last() else return false
  after.day == before.day + 1
    and papers[..papers.size - 1]
      == waiting.filter(it => not it.is_on_last_day()).map(it => Paper { ..it, age: it.age + 1 })
    and newest.card == card
    and newest.age == 0
    and after.stampings == before.stampings
    and after.score() == before.score()
    and after.shredded == before.shredded
}

fn Game.draw(edit self) -> Bool {
  claim if result { is_draw(old self, self, old @deal[old @day]) }

  if not @can_draw() { return false }
  @expired += @desk.expiring().size
  @desk.receive(@deal[@day])
  @day += 1
  true
}

// A slip is spent, and the in-tray's first card for the permit is drawn. No other card moves.
spec fn is_expedite(before: Game, after: Game, permit: Permit) -> Bool {
  (drawn, tray) = (before.deal[..before.day], before.in_tray())
  at = tray.find_where(card => card.grant == permit) else return false
  is_draw(before, after, tray[at])
    and after.deal == drawn + [tray[at]] + tray[..at] + tray[at + 1..]
    and after.slips == before.slips - 1
    and after.slips_spent == before.slips_spent + 1
}

fn Game.expedite(edit self, permit: Permit) -> Bool {
  claim if result { is_expedite(old self, self, permit) }

  if not @can_expedite() { return false }
  at = @deal[@day..].find_where(card => card.grant == permit) else return false
  card = @deal.remove(@day + at)
  @deal.insert(@day, card)
  @slips -= 1
  @slips_spent += 1
  @draw()
}

// Just those papers go, and no time passes.
spec fn is_clearing(before: Game, after: Game, ids: [Int]) -> Bool {
  after.desk.papers == before.desk.papers.filter(paper => not ids.has(paper.card.id))
    and after.day == before.day
    and after.expired == before.expired
}

spec fn is_stamp(before: Game, after: Game, ids: [Int]) -> Bool {
  latest = after.stampings.last() else return false
  earned = if before.named(ids).size >= 5 and before.slips != 2 { 1 } else { 0 }
  is_clearing(before, after, ids)
    and after.stampings[..after.stampings.size - 1] == before.stampings
    and latest.papers == before.named(ids)
    and latest.day == before.day
    and after.score() == before.score() + payout(before.named(ids).size)
    and after.shredded == before.shredded
    and after.slips == before.slips + earned
}

fn Game.stamp(edit self, ids: [Int]) -> Bool {
  claim if result { is_stamp(old self, self, ids) }

  papers = @desk.group(ids)
  if not can_stamp(papers) { return false }
  if papers.size >= cards_for_a_slip and @slips < most_slips { @slips += 1 }
  @stampings.push(Stamping { day: @day, papers })
  @desk.clear(ids)
  true
}

spec fn is_shred(before: Game, after: Game, id: Int) -> Bool {
  is_clearing(before, after, [id])
    and after.stampings == before.stampings
    and after.score() == before.score()
    and after.shredded == before.shredded + 1
    and after.slips == before.slips
}

fn Game.shred(edit self, id: Int) -> Bool {
  claim if result { is_shred(old self, self, id) }

  count = @desk.group([id]).size
  if count == 0 or not @is_jammed() { return false }
  @shredded += count
  @desk.clear([id])
  true
}
