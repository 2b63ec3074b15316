test "a reader who gives up counts as late, but not in the means" {
  var card = Scorecard()
  expect card.projected_mean() is none and card.real_mean() is none and card.worst is none

  card.record(:replied, Delay { projected: 20s, real: 10s }, 60s)
  card.record(:unanswered, Delay { projected: 20s, real: 90s }, 60s)
  card.record(:replied, Delay { projected: 40s, real: 60s }, 60s)
  expect card.projected_mean() == 30s and card.real_mean() == 35s
  expect (card.replies, card.unanswered, card.late) == (2, 1, 1)
  expect card.worst == 90s
}

test "a total is late only in the wait that takes it over the limit" {
  (real, total, late) =
    each((10s, 60s, 0), (10s, 61s, 1), (10s, 70s, 1), (10s, 71s, 0), (61s, 200s, 1))
  var card = Scorecard()
  card.record(:replied, Delay { projected: 20s, real, total }, 60s)
  expect card.late == late
  expect card.projected_mean() == 20s and card.real_mean() == real and card.worst == real
}
