import ./model { Model }
import ./samples { drawn }

test "each clerk has the habit that the page describes" {
  safe = drawn("dog>fence/3 fence>dog hole>moat", 2)
  expect Clerk.all.map(clerk => clerk.choose(safe)) == [:stamp([0, 1]), :draw, :draw]
  at_risk = drawn("dog>fence/2 fence>dog hole>moat", 2)
  expect Clerk.all.map(clerk => clerk.choose(at_risk)) == [:stamp([0, 1]), :stamp([0, 1]), :draw]
}

test "any file can be played to its end, with each card in a seat of its own" (
  file: FileNumber,
  clerk: Clerk,
) {
  var current = Game(cards.shuffled(file)), plain = Model { deal: cards.shuffled(file) }
  while not current.is_over() {
    move = clerk.choose(current)
    expect current.play(move) and plain.play(move)
    papers = current.desk.papers
    expect Set.of(papers.map(paper => paper.seat)).size == papers.size
    expect papers.all(paper => plain.deal[current.day - 1 - paper.age] == paper.card)
  }

  expect rivals(file)[Int(clerk)] == Rival { clerk, finished: current }
}

test "over many files, patience pays better than haste or greed" {
  results = List.filled_by(100, index => rivals(index + 1))
  totals = Clerk.all.map(clerk => results.sum(it => it[Int(clerk)].finished.score()))
  expect totals[Int(Clerk.careful)] > max(totals[Int(Clerk.hasty)], totals[Int(Clerk.grand)])
}

test "the clerks' scores in three files" {
  expect [3, 9, 15].map(file => rivals(file).map(it => it.finished.score()))
    == [[480, 1890, 850], [1280, 2960, 2250], [1090, 3100, 3100]]
}

test "a clerk expedites the earliest permit that's sure to make the largest circle of seven or more" {
  six = "dog>fence fence>dog ".repeat(3)
  for (cards, draws, move) in [
    ("{six}noise>dog moat>dog", 6, Move.expedite(:moat)),
    ("{six}noise>dog moat>dog moat>hole", 6, :expedite(:noise)),
    ("{six}hole>noise noise>dog moat>dog", 7, :expedite(:noise)),
    ("{six}noise>dog moat>dog", 5, :draw),
    ("{six}noise>dog moat>hole", 7, :draw),
  ] {
    expect Clerk.grand.choose(drawn(cards, draws)) == move
  }
}

// The rule, as README.md words it.
fn draw_or_expedite(plain: Model) -> Move {
  if plain.slips == 0 { return :draw }
  sure = Permit.all.map(permit => plain.sizes_after(permit).first() else 0)
  greatest = sure.sorted()[7]
  if greatest < 7 or greatest <= plain.largest().size { return :draw }
  :expedite(Permit.all.filter(permit => sure[Int(permit)] == greatest)[0])
}

test "in any file, a clerk who is about to draw uses a slip just when the model would" (
  file: FileNumber,
  clerk: Clerk,
) {
  set_time_limit(120s)
  var current = Game(cards.shuffled(file)), plain = Model { deal: cards.shuffled(file) }
  while not current.is_over() {
    move = clerk.choose(current)
    if move is :draw | :expedite(_) { expect move == draw_or_expedite(plain) }
    expect current.play(move) and plain.play(move)
  }
}
