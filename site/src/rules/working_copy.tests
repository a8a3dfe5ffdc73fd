import json

const game_part = `{"file":3,"moves":["draw","draw","draw","draw","draw","draw","draw","draw",`
  + `{"expedite":"castle"},"draw",{"shred":27},{"stamp":[2,9]},"draw"],`

const scores_part = `"records":[{"file":7,"score":1200,"largest_circle":8},`
  + `{"file":15,"score":900,"largest_circle":9}]}`

const whole = game_part + scores_part

// Each move adds a day, a stamp or a shred.
fn moves_made(opened: WorkingCopy) -> Int {
  played = opened.career.game()
  played.day + played.stampings.size + played.shredded
}

test "a whole save opens with every move and score" {
  opened = WorkingCopy(whole, 5)
  expect opened.damage is none and moves_made(opened) == 13 and opened.career.records.size == 2
}

test "one damaged character never costs a move or a score that the player isn't told of" {
  set_time_limit(120s)
  for at in 0..whole.size {
    for junk in ["", "x", "4", " ", `"`, ",", "]"] {
      opened = WorkingCopy("{whole[..at]}{junk}{whole[at + 1..]}", 5)
      if opened.damage is none { expect moves_made(opened) == 13 }
      if opened.damage is none or opened.damage == :game { expect opened.career.records.size == 2 }
      if at < game_part.size {
        expect opened.career.records == WorkingCopy(whole, 5).career.records
      }
    }
  }
}

test "whatever is cut out of a save, no score that's still in it is dropped without a word" {
  set_time_limit(120s)
  records = WorkingCopy(whole, 5).career.records
  for from in 0..whole.size {
    for to in from..=whole.size {
      damaged = "{whole[..from]}{whole[to..]}"
      opened = WorkingCopy(damaged, 5)
      if opened.damage is none or opened.damage == :game {
        for record in records {
          expect opened.career.records.has(record) or not damaged.contains(json.encode(record))
        }
      }
    }
  }
}
