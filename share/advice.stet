// Answers the planner's question: how strong can a blend be?
import ./blend { Blend, Ladder, Mix }
import ./noticing { range_at, unnoticed_range }
import ./threshold { Outcome }

// The share of customers that we can accept noticing, as a percentage.
pub type Limit = Int where 1 <= it <= 99, "Enter a whole percentage from 1 to 99."

// The strongest tasted blend whose likely range keeps within the limit.
pub fn strongest_within(ladder: Ladder, panel: [Outcome], limit: Limit) -> Blend? {
  claim (result is none) == not keeps_within(ladder, panel, ladder[0], limit)
  claim if result is some(advised) { ladder.has(advised) }

  // Nothing up to it looks worse than the limit, whether or not it was tasted.
  claim if result is some(advised) {
    every mix: Mix {
      if 0 < mix <= advised { keeps_within(ladder, panel, mix, limit) }
    }
  }

  claim if noticing.interval_rises_with_count(panel) {
    every rung in ladder {
      if keeps_within(ladder, panel, rung, limit) { result is some(advised) and rung <= advised }
    }
  }

  first_over =
    ladder.find_where(rung => not keeps_within(ladder, panel, rung, limit)) else ladder.size
  if first_over == 0 { none } else { ladder[first_over - 1] }
}

fn keeps_within(ladder: Ladder, panel: [Outcome], mix: Mix, limit: Limit) -> Bool {
  range_at(ladder, panel, mix) is some(range) and range.high <= limit
}

// The fewest people who could show that a blend keeps within the limit, if none of them noticed it.
pub fn people_needed(limit: Limit) -> Size {
  claim unnoticed_range(result).high <= limit
  claim every fewer in 0..result { unnoticed_range(fewer).high > limit }

  var people: Size = 0
  while unnoticed_range(people).high > limit { people += 1 }
  people
}
