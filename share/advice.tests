import ./blend { Percent }

const ladder: Ladder = [5, 12.5, 25, 50]

fn panel_of(groups: [(Size, Outcome)]) -> List<Outcome> {
  groups.flat_map(((people, outcome)) => List.filled(people, outcome))
}

test "eight people can only advise a weak blend, and only for a high limit" {
  panel = panel_of([
    (2, :threshold(12.5)), (3, :threshold(25)), (2, :threshold(50)), (1, :not_found),
    (1, :unfinished),
  ])

  expect strongest_within(ladder, panel, each(25, 31)) is none
  expect strongest_within(ladder, panel, each(32, 58)) == 5
  expect strongest_within(ladder, panel, 59) == 12.5
}

test "with forty people, the advice moves up where the limit meets the top of a range" {
  panel =
    panel_of([(2, :threshold(12.5)), (6, :threshold(25)), (12, :threshold(50)), (20, :not_found)])
  expect strongest_within(ladder, panel, 8) is none
  expect strongest_within(ladder, panel, each(9, 16)) == 5
  expect strongest_within(ladder, panel, each(17, 34)) == 12.5
  expect strongest_within(ladder, panel, each(35, 64)) == 25
  expect strongest_within(ladder, panel, 65) == 50
}

test "nothing is advised if half notice the weakest blend, or if nobody finished" {
  expect strongest_within(ladder, panel_of([(10, :threshold(5)), (10, :not_found)]), 25) is none
  expect strongest_within(ladder, panel_of([(each(0, 300), :unfinished)]), 99) is none
}

test people_needed {
  1  => 253
  8  => 42
  25 => 12
  31 => 9
  32 => 8
  78 => 2
  79 => 1
  99 => 1
}

test "a panel that noticed nothing gets advice just when it has the people that it takes" {
  for percent in 1..=99 {
    limit = Limit(percent)
    for people in 0..=400 {
      advised = strongest_within(ladder, List.filled(people, Outcome.not_found), limit)
      expect advised == if people >= people_needed(limit) { some(Blend(50)) } else { none }
    }
  }
}

test "the advice is the strongest tasted blend within the limit, and all below it are too" (
  at_rung: [u8; 4],
  not_found: u8,
  limit: Limit,
) {
  panel = panel_of(List.filled_by(4, i => (Size(at_rung[i] / 8), Outcome.threshold(ladder[i]))))
    + List.filled(not_found, Outcome.not_found)
  advised = strongest_within(ladder, panel, limit)
  expect advised == ladder.filter(rung => top_at(panel, rung) <= limit).max()
  for units in 1..=(advised?.units else 0) {
    expect top_at(panel, Mix(Percent.units(units))) <= limit
  }
}

fn top_at(panel: [Outcome], mix: Mix) -> Int { range_at(ladder, panel, mix)?.high else never }
