test "the file of the day is its date" {
  expect time.Date.parse("2027-01-08").map(date => Int(file_of_the_day(date))) == 20270108
}

test "only a file's best finish is kept" {
  var career = Career { file: 1 }
  for (file, score) in [(1, 500), (2, 100), (1, 400), (2, 300)] {
    career.keep_if_best(Record { file, score, largest_circle: 4 })
  }

  expect career.records.map(it => (Int(it.file), it.score)) == [(1, 500), (2, 300)]
}

test "a move that's refused isn't saved" {
  var career = Career { file: 3 }
  expect career.play(:draw) and not career.play(:stamp([42]))
  expect career.moves == [:draw]
}
