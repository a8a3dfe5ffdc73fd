// The desk, where papers wait, age and expire.
import ./cards { Card }
import ./circles { Paper, Seat, desk_size }

// Cards that arrive together sit across from each other, so that the desk fills evenly.
const seating_order: List<Seat> = [0, 4, 8, 3, 7, 2, 6, 1, 5]

pub type Desk { pub readonly papers: List<Paper> }
  claim @papers.size <= 9
  claim every paper in @papers { 0 <= paper.age < paper.card.term }
  // A move names a card by its id, and the page finds it by its seat.
  claim @papers.all_distinct(paper => paper.card.id)
  claim @papers.all_distinct(paper => paper.seat)

pub fn Desk.new() -> Desk { Desk { papers: [] } }

// The papers that will still be here after the next draw.
pub fn Desk.lasting(self) -> List<Paper> {
  claim result == @papers.filter(paper => not paper.is_on_last_day())

  @papers.filter(paper => not paper.is_expiring())
}

pub fn Desk.expiring(self) -> List<Paper> {
  claim result == @papers.filter(paper => paper.is_on_last_day())

  @papers.filter(paper => paper.is_expiring())
}

// A full desk still has room if a paper expires as the next card arrives.
pub spec fn Desk.stays_full(self) -> Bool {
  @papers.size == 9 and every paper in @papers { not paper.is_on_last_day() }
}

pub fn Desk.has_room(self) -> Bool {
  claim result == not @stays_full()

  @lasting().size < desk_size
}

// A day passes, and the card arrives.
pub fn Desk.receive(edit self, card: Card) {
  proved require @has_room()
  proved require every paper in @papers { paper.card.id != card.id }

  // Every waiting paper ages by exactly one day, and stays unless that ends its term.
  claim @papers[..@papers.size - 1]
    == (old @papers)
      .filter(paper => paper.age + 1 < paper.card.term)
      .map(paper => Paper { ..paper, age: paper.age + 1 })
  claim @papers.last() is some(newest) and newest.card == card and newest.age == 0

  var papers = @lasting().map(paper => Paper { ..paper, age: paper.age + 1 })
  papers.push(Paper { card, seat: free_seat(papers) })
  @papers = papers
}

// What the largest circle would be if this card came next.
pub fn Desk.circle_with(self, card: Card) -> List<Paper> {
  proved require @has_room()
  proved require every paper in @papers { paper.card.id != card.id }

  var tomorrow = self
  tomorrow.receive(card)
  circles.largest(tomorrow.papers)
}

fn free_seat(papers: [Paper]) -> Seat {
  proved require papers.size < desk_size
  claim every paper in papers { paper.seat != result }
  claim never panics

  free = seating_order.first_where(seat => circles.at_seat(papers, seat) is none)

  // It would take nine papers to fill every seat.
  prove if free is none { papers.size >= seating_order.size } by {
    pigeonhole(seating_order, seat => Int(seat), papers.map(paper => Int(paper.seat)))
  }

  free else panic("a desk with room has a free seat")
}

pub fn Desk.group(self, ids: [Int]) -> List<Paper> {
  // An id never names more than one paper.
  claim result.size <= ids.size by { pigeonhole(result, paper => paper.card.id, ids) }

  @papers.filter(paper => ids.has(paper.card.id))
}

pub fn Desk.clear(edit self, ids: [Int]) {
  @papers = @papers.filter(paper => not ids.has(paper.card.id))
}
