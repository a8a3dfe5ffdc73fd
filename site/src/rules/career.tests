import random
import ./cards { Permit }
import ./model { Model }
import ./saves

test "the file of the day is its date" {
  expect time.Date.parse("2027-01-08").map(date => Int(file_of_the_day(date))) == 20270108
}

test "only a file's best finish is kept" {
  var career = Career { file: 1 }
  for (file, score) in [(1, 500), (2, 100), (1, 400), (2, 300)] {
    career.keep_if_best(Record { file, score, largest_circle: 4 })
  }

  expect career.records.map(it => (Int(it.file), it.score)) == [(1, 500), (2, 300)]
}

test "a move that's refused isn't saved" {
  var career = Career { file: 3 }
  expect career.play(:draw) and not career.play(:stamp([42]))
  expect career.moves == [:draw]
}

test "an expedite is saved by its permit's name, and can't be taken back" {
  var career = Career { file: 3 }
  expect career.play(:expedite(:moat)) and not career.take_back()
  expect json.encode(career) == `{"file":3,"moves":[{"expedite":"moat"}],"records":[]}`
}

// Many of these moves aren't allowed. Good stamps are rare, so that the desk often fills.
fn random_move(model: Model, edit rng: random.Rng) -> Move {
  ids = model.waiting.map(card => card.id) + [rng.below(50)]
  match rng.below(13) {
    0 => {
      circles = model.circles()
      if circles.is_empty() { return :stamp([]) }
      :stamp(circles[rng.below(circles.size)].map(card => card.id))
    }
    1..=2 => :stamp(List.filled_by(rng.below(9), _ => ids[rng.below(ids.size)]))
    3..=5 => :shred(ids[rng.below(ids.size)])
    6 => :expedite(Permit.all[rng.below(8)])
    else => :draw
  }
}

fn expect_alike(played: Game, model: Model) {
  expect played.desk.papers.map(paper => (paper.card, paper.days_left()))
    == model.waiting.map(card => (card, model.days_left(card)))
  expect played.circle().map(paper => paper.card) == model.largest()
  expect (played.day, played.score(), played.expired, played.shredded)
    == (model.day, model.score(), model.expired, model.shredded)
  expect (played.slips, played.slips_spent, played.can_expedite())
    == (model.slips, model.slips_spent, model.can_expedite())
  expect played.unseen() == model.deal[model.day..].sorted_by(card => card.id)
  expect played.last_drawn() == model.deal[..model.day].last()
  expect (played.can_draw(), played.is_jammed(), played.is_over())
    == (model.can_draw(), model.can_shred(), model.is_over())
}

test "a whole game, with refused moves and Take back, agrees with the model" (
  file: FileNumber,
  seed: u32,
) {
  set_time_limit(120s)
  var career = Career { file }, model = Model { deal: cards.shuffled(file) }
  var since_draw = List<Model>(), rng = random.new(seed)
  while not model.is_over() {
    expect career.records == [] and career.can_take_back() == not since_draw.is_empty()
    if rng.below(8) == 0 {
      expect career.take_back() == not since_draw.is_empty()
      if since_draw.pop() is some(earlier) { model = earlier }
    } else {
      (move, before) = (random_move(model, edit rng), copy model)
      is_allowed = model.play(move)
      expect career.play(move) == is_allowed
      if not is_allowed { continue }
      if model.day > before.day { since_draw.clear() } else { since_draw.push(before) }
    }

    expect_alike(career.game(), model)
  }

  largest_circle = model.stamped_sizes.max() else 0
  expect career.records == [Record { file, score: model.score(), largest_circle }]
  expect not career.can_take_back()
  expect saves.read(json.encode(career)) == :sound(career)
}
