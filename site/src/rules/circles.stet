// Which groups can be stamped, which of them is the largest, and what they pay.
import ./cards { Card, Permit }

pub const desk_size = 9

pub type Seat = Int where 0 <= it < desk_size

// A card that's waiting on the desk. Its age is in days.
pub data Paper { card: Card, seat: Seat, age: Int = 0 }

pub fn Paper.days_left(self) -> Int {
  claim @age + result == @card.term

  @card.term - @age
}

// The next draw would bring its age up to its term.
pub spec fn Paper.is_on_last_day(self) -> Bool { @age + 1 >= @card.term }

pub fn Paper.is_expiring(self) -> Bool {
  claim result == @is_on_last_day()

  @days_left() <= 1
}

pub fn at_seat(papers: [Paper], seat: Seat) -> Paper? {
  papers.first_where(paper => paper.seat == seat)
}

// The rule, as the brief words it: every demand in the group is granted by another card in it.
pub spec fn justifies_itself(group: [Paper]) -> Bool {
  every paper in group {
    every demand in paper.card.demands {
      any other in group { other != paper and other.card.grant == demand }
    }
  }
}

// No card demands its own permit, so whichever card grants a demand is another one.
pub fn grants(group: [Paper], permit: Permit) -> Bool {
  group.any(paper => paper.card.grant == permit)
}

fn is_satisfied(paper: Paper, group: [Paper]) -> Bool {
  paper.card.demands.all(demand => grants(group, demand))
}

pub fn can_stamp(group: [Paper]) -> Bool {
  claim result == (not group.is_empty() and justifies_itself(group))
  claim if result { group.size >= 2 }  // No card gets through on its own word.

  not group.is_empty() and group.all(paper => is_satisfied(paper, group))
}

// The permits that the group demands and doesn't grant.
pub fn missing(group: [Paper]) -> List<Permit> {
  claim result.is_empty() == justifies_itself(group)
  claim every permit: Permit {
    is_demanded = any paper in group { paper.card.demands.has(permit) }
    result.has(permit) == (is_demanded and every paper in group { paper.card.grant != permit })
  }

  Permit.all.filter(
    permit => group.any(paper => paper.card.demands.has(permit)) and not grants(group, permit)
  )
}

// Two circles together are also a circle, so the largest one contains all the others. It's what is
// left after the unsatisfied papers have been set aside, over and over. It may be empty.
pub fn largest(papers: [Paper]) -> List<Paper> {
  claim justifies_itself(result)
  claim result.size <= papers.size and every paper in result { papers.has(paper) }
  claim result == papers.filter(paper => result.has(paper))
  claim every group: List<Paper> {
    if justifies_itself(group) and is_within(group, papers) { is_within(group, result) }
  }

  claim terminates

  var kept: List<Paper> = papers
  loop {
    // Papers are only ever set aside, and never repeated or reordered.
    invariant kept == papers.filter(paper => kept.has(paper))

    satisfied = kept.filter(paper => is_satisfied(paper, kept))
    if satisfied.size == kept.size { return kept }
    proof filtering_keeps_the_order(papers, kept, paper => is_satisfied(paper, kept))
    kept = satisfied
  }
}

proof fn filtering_keeps_the_order(papers: [Paper], kept: [Paper], stays: fn(Paper) -> Bool) {
  require kept == papers.filter(paper => kept.has(paper))
  claim kept.filter(stays) == papers.filter(paper => kept.filter(stays).has(paper))

  filter_twice(papers, paper => kept.has(paper), stays)
}

proof fn filter_twice(papers: [Paper], first: fn(Paper) -> Bool, second: fn(Paper) -> Bool) {
  claim papers.filter(first).filter(second) == papers.filter(it => first(it) and second(it))

  if papers.size > 0 { filter_twice(papers[..papers.size - 1], first, second) }
}

pub spec fn is_within(group: [Paper], papers: [Paper]) -> Bool {
  every paper in group { papers.has(paper) }
}

pub table payout(cards: Int) -> Int {
  2    => 20
  3    => 50
  4    => 100
  5    => 170
  6    => 260
  7    => 380
  8    => 540
  9    => 750
  else => 0
}

// Stamping two circles together always pays more than stamping them apart.
claim every first in 2..=desk_size {
  every second in 2..=desk_size - first { payout(first + second) > payout(first) + payout(second) }
}

// Each extra card raises what every card in the circle earns.
claim every size in 2..desk_size { payout(size + 1) * size > payout(size) * (size + 1) }
