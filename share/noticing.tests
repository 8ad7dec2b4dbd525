const panel: List<Outcome> = [
  :threshold(25), :not_found, :threshold(5), :unfinished, :threshold(25),
]

test "a person notices a blend from their threshold up" {
  expect share_at(panel, 4.9) == Share { noticing: 0, finished: 4 }
  expect share_at(panel, 5) == Share { noticing: 1, finished: 4 }
  expect share_at(panel, 24.9) == Share { noticing: 1, finished: 4 }
  expect share_at(panel, 25) == Share { noticing: 3, finished: 4 }
  expect share_at(panel, 100) == Share { noticing: 3, finished: 4 }
}

test "a panel on which nobody finished tells us nothing" {
  share = share_at([:unfinished], 50)
  expect share.percent() == 0 and share.likely_range() == Range { low: 0, high: 100 }
}

expect Share { noticing: 1, finished: 3 }.percent() == 33
expect Share { noticing: 2, finished: 3 }.percent() == 67
expect Share { noticing: 1, finished: 8 }.percent() == 13

test "the likely range agrees with published Wilson intervals" {
  expect Share { noticing: 0, finished: 10 }.likely_range() == Range { low: 0, high: 28 }
  expect Share { noticing: 5, finished: 10 }.likely_range() == Range { low: 24, high: 76 }
  expect Share { noticing: 10, finished: 10 }.likely_range() == Range { low: 72, high: 100 }
  expect Share { noticing: 81, finished: 263 }.likely_range() == Range { low: 26, high: 37 }
}

test "the likely range always has the panel's own share in it" (noticing: u8, others: u8) {
  share = Share { noticing, finished: Int(noticing) + others }
  expect share.likely_range().low <= share.percent() <= share.likely_range().high
}
