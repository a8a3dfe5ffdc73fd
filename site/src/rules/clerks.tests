import ./samples { drawn }

test "each clerk has the habit that the page describes" {
  safe = drawn("dog>fence/3 fence>dog hole>moat", 2)
  expect Clerk.all.map(clerk => clerk.choose(safe)) == [:stamp([0, 1]), :draw, :draw]
  at_risk = drawn("dog>fence/2 fence>dog hole>moat", 2)
  expect Clerk.all.map(clerk => clerk.choose(at_risk)) == [:stamp([0, 1]), :stamp([0, 1]), :draw]
}

test "any file can be played to its end, with each card in a seat of its own" (
  file: FileNumber,
  clerk: Clerk,
) {
  deal = cards.shuffled(file)
  var current = Game(deal)
  while not current.is_over() {
    expect current.play(clerk.choose(current))
    papers = current.desk.papers
    expect Set.of(papers.map(paper => paper.seat)).size == papers.size
    expect papers.all(paper => deal[current.day - 1 - paper.age] == paper.card)
  }

  expect rivals(file)[Int(clerk)] == Rival { clerk, finished: current }
}

test "over many files, patience pays better than haste or greed" {
  results = List.filled_by(100, index => rivals(index + 1))
  totals = Clerk.all.map(clerk => results.sum(it => it[Int(clerk)].finished.score()))
  expect totals[Int(Clerk.careful)] > max(totals[Int(Clerk.hasty)], totals[Int(Clerk.grand)])
}
