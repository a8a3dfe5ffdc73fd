test "scores are salvaged wherever they stand in a save, but only if they're whole" {
  (first, second) =
    (`{"file":7,"score":900,"largest_circle":9}`, `{"file":8,"score":20,"largest_circle":2}`)
  both = `"records" : [` + "{first}, {second}]"
  for save in ["\{{both},\"file\":0}", `{"moves":["records",dra,` + "{both}}"] {
    expect read(save) is :damaged_game(records) and records.map(it => it.score) == [900, 20]
  }

  expect read(`{"file":0}`) == :damaged_game([])
  for records in ["[{first},{first}]}", "[{first},{second},{first}]}", "[{first},", "[7]}", "7}"] {
    expect read(`{"file":0,"records":` + records) == :damaged_scores
  }

  for save in ["", "nonsense", "[]", "null", `{"file":3,"mov`] {
    expect read(save) == :damaged_scores
  }
}

test "a save may leave out a list or have an extra field, but not have a list by another name" {
  record = `{"file":7,"score":900,"largest_circle":9}`
  for rest in ["", `,"moves":[]`, `,"note":"x"`, `,"moves":[],"records":[],"tags":[1]`] {
    expect read(`{"file":3` + rest + `}`) == :sound(Career(3))
  }

  for (rest, are_scores_lost) in [
    (`"mxves":["draw"]`, false),
    (`"mxves":[],"records":[]`, false),
    (`"moves":["draw"],"recxrds":[]`, true),
    (`"recxrds":[` + record + `]`, true),
    (`"mxves":[],"recxrds":[` + record + `]`, true),
    (`"moves":["draw",` + record + `]`, true),
  ] {
    expect read(`{"file":3,` + rest + `}`)
      == if are_scores_lost { :damaged_scores } else { :damaged_game([]) }
  }
}

test "a name that's given twice damages only the game" {
  expect read(`{"file":3,"moves":[],"note":[],"note":[]}`) == :damaged_game([])
}

test "a forged save that spends more slips than it has is refused" {
  one_spent = `{"file":3,"moves":[{"expedite":"moat"}`
  expect read(one_spent + `]}`) is :sound(found)
    and (found.game().day, found.game().slips, found.game().slips_spent) == (1, 0, 1)
  expect read(one_spent + `,{"expedite":"dog"}]}`) == :damaged_game([])
}
