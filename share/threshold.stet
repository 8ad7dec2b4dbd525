// Finds one person's threshold from the cups that they picked.
import ./blend { Blend, Ladder }

// Each round has three cups. One holds the blend, and the others hold the usual water.
pub table Cup | letter: Str {
  a           | "A"
  b           | "B"
  c           | "C"
}

// `not_found` is for someone who tasted the strongest blend and missed it.
pub type Outcome = threshold(Blend) | not_found | unfinished

// `odd_cups` and `picks` have a cup for each round, starting with the weakest blend's.
pub fn outcome(ladder: Ladder, odd_cups: [Cup], picks: [Cup]) -> Outcome {
  require odd_cups.size >= ladder.size

  spec last = ladder.size - 1
  claim (result is :unfinished) == (picks.size < ladder.size)
  claim (result is :not_found) == (picks.size >= ladder.size and picks[last] != odd_cups[last])

  // A threshold is on the ladder, and the blends that are at least that strong are just those that
  // the person got right along with every stronger one.
  claim if result is :threshold(found) {
    ladder.has(found) and every round in 0..ladder.size {
      (ladder[round] >= found) == is_right_from(ladder, odd_cups, picks, ladder[round])
    }
  }

  // A lucky guess never gets someone credit for a blend that's weaker than one they missed.
  claim if result is :threshold(found) {
    every round in 0..ladder.size { picks[round] == odd_cups[round] or ladder[round] < found }
  }

  if picks.size < ladder.size { return :unfinished }

  var first = ladder.size
  while first > 0 and picks[first - 1] == odd_cups[first - 1] { first -= 1 }
  if first == ladder.size { :not_found } else { :threshold(ladder[first]) }
}

spec fn is_right_from(ladder: [Blend], odd_cups: [Cup], picks: [Cup], weakest: Blend) -> Bool {
  every round in 0..ladder.size {
    ladder[round] < weakest or picks.get(round) == odd_cups.get(round)
  }
}

// Orders outcomes from the weakest threshold to the strongest, then none found, then unfinished.
pub fn Outcome.rank(self) -> Int {
  match self {
    :threshold(weakest) => weakest.units
    :not_found => Int.max_value() - 1
    :unfinished => Int.max_value()
  }
}
