import ./blend { Blend, max_rounds }

const panel: List<Outcome> = [
  :threshold(25), :not_found, :threshold(5), :unfinished, :threshold(25),
]

test "a person notices a blend from their threshold up" {
  expect share_at(panel, 4.9) == Share { noticing: 0, finished: 4 }
  expect share_at(panel, 5) == Share { noticing: 1, finished: 4 }
  expect share_at(panel, 24.9) == Share { noticing: 1, finished: 4 }
  expect share_at(panel, 25) == Share { noticing: 3, finished: 4 }
  expect share_at(panel, 100) == Share { noticing: 3, finished: 4 }
}

test "a panel on which nobody finished tells us nothing" {
  share = share_at([:unfinished], 50)
  expect share.percent() == 0 and share.likely_range() == Range { low: 0, high: 100 }
}

expect Share { noticing: 1, finished: 3 }.percent() == 33
expect Share { noticing: 2, finished: 3 }.percent() == 67
expect Share { noticing: 1, finished: 8 }.percent() == 13

test "the likely range agrees with published Wilson intervals" {
  expect Share { noticing: 0, finished: 10 }.likely_range() == Range { low: 0, high: 28 }
  expect Share { noticing: 5, finished: 10 }.likely_range() == Range { low: 24, high: 76 }
  expect Share { noticing: 10, finished: 10 }.likely_range() == Range { low: 72, high: 100 }
  expect Share { noticing: 81, finished: 263 }.likely_range() == Range { low: 26, high: 37 }
}

test "the likely range always has the panel's own share in it" (noticing: u8, others: u8) {
  share = Share { noticing, finished: Int(noticing) + others }
  expect share.likely_range().low <= share.percent() <= share.likely_range().high
}

test "neither end of the likely range falls as more notice, on any panel of up to 2,000" {
  for finished in 1..=2000 {
    ranges = List.filled_by(finished + 1, noticing => Share { noticing, finished }.likely_range())
    expect every i in 1..=finished {
      ranges[i - 1].low <= ranges[i].low and ranges[i - 1].high <= ranges[i].high
    }
  }
}

// A blend, in tenths of a percent.
type Tenths = Int where 1 <= it <= 1000

test "wherever between two tasted blends people really begin to notice, the range allows for it" (
  tenths: List<Tenths>,
  true_thresholds: List<Tenths>,
) {
  rungs = Set.of(tenths + [125, 500]).keys().map(it => Blend(Percent.units(it)))
  ladder = Ladder.of(rungs[..min(rungs.size, max_rounds)].sorted()) else never
  truth = true_thresholds.map(it => Outcome.threshold(Blend(Percent.units(it))))
  measured = true_thresholds.map(it => {
    ladder.first_where(rung => rung.units >= it).map(rung => Outcome.threshold(rung))
      else :not_found
  })

  var last = Range { low: 0, high: 0 }
  for units in 1..=ladder[ladder.size - 1].units {
    mix = Mix(Percent.units(units))
    shown = range_at(ladder, measured, mix) else panic("it's within the ladder")
    if_tasted = share_at(truth, mix).likely_range()
    expect shown.low <= if_tasted.low and if_tasted.high <= shown.high
    expect last.low <= shown.low and last.high <= shown.high
    last = shown
  }
}
