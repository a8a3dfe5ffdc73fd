import ./cards { FileNumber }
import ./samples { papers_of, seated }

test "a demand goes to the longest-lived paper in the circle" {
  papers = papers_of("dog>fence fence>dog/3 fence>dog/5 fence>hole/9 noise>dog+party")
  expect between(papers).map(link => (link.from.card.id, link.to.card.id, link.holds))
    == [(2, 0, true), (0, 1, true), (0, 2, true), (0, 4, false)]
}

test "each of the circle's demands has a link from inside the circle" (file: FileNumber) {
  papers = seated(cards.shuffled(file)[..9])
  circle = circles.largest(papers)
  holding = between(papers).filter(link => link.holds)
  expect holding.size == circle.sum(paper => paper.card.demands.size)
  expect holding.all(link => circle.has(link.from) and circle.has(link.to))
}
