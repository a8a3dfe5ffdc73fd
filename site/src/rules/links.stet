// Which paper vouches for which.
import ./circles { Paper }

// `from` grants a permit that `to` demands. The link holds if both are in the largest circle.
pub data Link { from: Paper, to: Paper, holds: Bool }

// There's one link for each demand that the desk grants. If several papers could meet a demand, it
// goes to one in the circle, and then to the one that will last longest.
pub fn between(papers: [Paper]) -> List<Link> {
  circle = circles.largest(papers)
  var links = List<Link>()
  for to in papers {
    for demand in to.card.demands {
      granting = papers.filter(paper => paper.card.grant == demand)
      from = granting.max_by(paper => (circle.has(paper), paper.days_left())) else continue
      links.push(Link { from, to, holds: circle.has(to) })
    }
  }

  links
}
