// A whole game: the in-tray, the desk, and what has left it.
import json { Json }
import ./cards { Card }
import ./circles { Paper, can_stamp, justifies_itself, payout }
import ./desk { Desk }

// A move names cards by their ids.
pub type Move = draw | stamp(List<Int>) | shred(Int)
pub Move is Json

pub type Stamping { pub readonly day: Int, pub readonly papers: List<Paper> }
  claim can_stamp(@papers)

pub fn Stamping.points(self) -> Int { payout(@papers.size) }

pub type Game {
  deal: List<Card>,
  pub readonly day: Int,  // This is also how many cards have been drawn.
  pub readonly desk: Desk,
  pub readonly stampings: List<Stamping>,
  pub readonly expired: Int,
  pub readonly shredded: Int,
}
  claim 0 <= @day <= @deal.size
  claim @deal.all_distinct(card => card.id)
  // Each waiting card came from the deal, and its age is the number of draws since it did.
  claim every paper in @desk.papers {
    paper.age < @day and paper.card == @deal[@day - 1 - paper.age]
  }
  // The office loses nothing: each card that was drawn is waiting, stamped, expired or shredded.
  claim @day == @desk.papers.size + @stampings.sum(it => it.papers.size) + @expired + @shredded

pub fn Game.new(take deal: List<Card>) -> Game {
  proved require deal.all_distinct(card => card.id)

  Game { deal, day: 0, desk: Desk(), stampings: [], expired: 0, shredded: 0 }
}

pub fn Game.score(self) -> Int { @stampings.sum(stamping => stamping.points()) }

pub fn Game.largest_stamped(self) -> Int { @stampings.map(it => Int(it.papers.size)).max() else 0 }

pub fn Game.cards_left(self) -> Int { @deal.size - @day }

pub fn Game.last_drawn(self) -> Card? { @deal[..@day].last() }

// The cards that haven't been drawn. They're sorted, so that no caller can peek at the next one.
pub fn Game.unseen(self) -> List<Card> { @deal[@day..].sorted_by(card => card.id) }

pub fn Game.circle(self) -> List<Paper> { circles.largest(@desk.papers) }

pub fn Game.can_draw(self) -> Bool { @cards_left() > 0 and @desk.has_room() }

// There's a card to draw, and nowhere to put it.
pub fn Game.is_jammed(self) -> Bool { @cards_left() > 0 and not @desk.has_room() }

pub fn Game.is_over(self) -> Bool { @cards_left() == 0 and @circle().is_empty() }

// Returns false if the move isn't allowed.
pub fn Game.play(edit self, move: Move) -> Bool {
  claim result or identical(self, old self)

  match move {
    :draw => @draw()
    :stamp(ids) => @stamp(ids)
    :shred(id) => @shred(id)
  }
}

fn Game.draw(edit self) -> Bool {
  claim result == old @can_draw()
  claim if result { @day == old @day + 1 }
  claim if result {
    every paper in old @desk.papers {
      paper.days_left() == 1 or @desk.papers.has(Paper { ..paper, age: paper.age + 1 })
    }
  }

  if not @can_draw() { return false }
  @expired += @desk.expiring().size
  @desk.receive(@deal[@day])
  @day += 1
  true
}

fn Game.stamp(edit self, ids: [Int]) -> Bool {
  spec chosen = (old @desk.papers).filter(paper => ids.has(paper.card.id))
  claim result == (not chosen.is_empty() and justifies_itself(chosen))
  claim if result { @score() == old @score() + payout(chosen.size) }

  // Just those papers go, and the others get no older.
  claim if result {
    @desk.papers == (old @desk.papers).filter(it => not ids.has(it.card.id))
  }

  papers = @desk.group(ids)
  if not can_stamp(papers) { return false }
  @stampings.push(Stamping { day: @day, papers })
  @desk.clear(ids)
  true
}

fn Game.shred(edit self, id: Int) -> Bool {
  claim result == (old @is_jammed() and (old @desk.papers).any(paper => paper.card.id == id))
  claim if result {
    @desk.papers == (old @desk.papers).filter(paper => paper.card.id != id)
  }

  claim if result { @desk.papers.size == (old @desk.papers).size - 1 }

  count = @desk.group([id]).size
  if count == 0 or not @is_jammed() { return false }
  @shredded += count
  @desk.clear([id])
  true
}
