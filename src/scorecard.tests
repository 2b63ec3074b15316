test "a reader who gives up counts as late, but not in the means" {
  var card = Scorecard()
  expect card.mean() is none and card.worst is none

  card.record(:replied, Delay { projected: 20s, real: 10s }, 60s)
  card.record(:unanswered, Delay { projected: 20s, real: 90s }, 60s)
  card.record(:replied, Delay { projected: 40s, real: 60s }, 60s)
  expect card.mean() == Delay { projected: 30s, real: 35s }
  expect (card.replies, card.unanswered, card.late) == (2, 1, 1)
  expect card.worst == 90s
}
