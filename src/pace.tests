fn pace_after(turns: [Duration]) -> Pace {
  var pace = Pace(30s)
  for turn in turns { pace.record(turn) }
  pace
}

test "the guess stands until a turn is measured" {
  expect Pace(30s).quick_turn() == 30s and Pace(30s).slow_turn() == 30s
}

test "a newcomer is believed quick at once, but slow only after three turns" {
  expect pace_after([2s]).quick_turn() == 2s
  expect pace_after([90s, 80s]).quick_turn() == 30s
  expect pace_after([90s, 80s, 100s]).quick_turn() == 80s
}

test "one odd turn doesn't move a settled pace" {
  pace = pace_after([30s, 10m, 30s, 1s])
  expect pace.quick_turn() == 30s and pace.slow_turn() == 30s
}

test "only the latest fifteen turns count" {
  turns = List.filled_by(16, i => i * 1s)
  expect pace_after(turns).turns == turns[1..]
}

test "the latest turn can be extended" {
  var pace = pace_after([5s])
  pace.extend(1, 40s)
  expect pace.turns == [30s, 45s]
}

test "an earlier turn can be extended for as long as it counts" {
  var pace = pace_after(List.filled(16, 5s))
  pace.extend(1, 1h)
  pace.extend(2, 40s)
  expect pace.turns[0] == 45s and pace.turns[1..] == List.filled(14, 5s)
}

test "at most a quarter of the turns fall outside each estimate" (turns: List<Duration>) {
  pace = pace_after(turns)
  expect pace.turns.count(turn => turn < pace.quick_turn()) * 4 <= pace.turns.size
  expect pace.turns.count(turn => turn > pace.slow_turn()) * 4 <= pace.turns.size
}
