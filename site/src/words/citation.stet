// The words on the certificate.
import ../rules/cards { Permit }
import ../rules/circles { Paper }
import ../rules/game { Game }

pub table rank(place: Int) -> Str {
  1    => "Permanent Secretary"
  2    => "Senior Registrar"
  3    => "Acting Deputy Clerk"
  else => "Member of the Public"
}

pub table ordinal(place: Int) -> Str {
  1    => "first"
  2    => "second"
  3    => "third"
  else => "last"
}

// Follows the circle's demands until they come back round, and spells out that argument.
pub fn reasoning(circle: [Paper]) -> Text {
  longest = circle.map(paper => loop_from(paper, circle)).max_by(it => it.size) else return ""
  first = longest[0].label
  others = longest[1..].map(permit => "the {permit.label} Permit, which rests on ").join("")
  "The {first} Permit rests on {others}the {first} Permit. All is in order."
}

fn loop_from(start: Paper, circle: [Paper]) -> List<Permit> {
  var trail = List<Permit>(), card = copy start.card
  loop {
    if trail.find(card.grant) is some(index) { return trail[index..] }
    trail.push(card.grant)
    demand = card.demands[card.demands.size - 1]
    next: read Paper? = circle.first_where(paper => paper.card.grant == demand)
    card = next?.card else panic("a circle grants all that it demands")
  }
}

pub fn boast(file: Int, finished: Game) -> Text {
  heading = "Permit Office Patience, file {file}: {finished.score().with_commas()} points"
  heading + finished.stampings.map(it => "\n" + "🔴".repeat(it.papers.size)).join("")
}
