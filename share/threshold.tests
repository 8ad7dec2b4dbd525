// The odd cup is always A here, so "baab" is wrong, right, right, wrong.
fn outcome_of(picks: Str) -> Outcome {
  var cups = List<Cup>()
  for letter in picks.chars { cups.push(Cup.from_name("{letter}") else never) }
  outcome([5, 12.5, 25, 50], List.filled(4, Cup.a), cups)
}

test "a threshold is where the last run of right picks begins" {
  expect outcome_of("aaaa") == :threshold(5)
  expect outcome_of("baaa") == :threshold(12.5)
  expect outcome_of("bcaa") == :threshold(25)
  expect outcome_of("cbca") == :threshold(50)
}

test "a right pick below a miss doesn't count" {
  expect outcome_of("abaa") == :threshold(25)
  expect outcome_of("aaca") == :threshold(50)
}

test "missing the strongest blend means that no threshold was found" {
  expect outcome_of(each("aaab", "bbbb", "baac")) == :not_found
}

test "someone who stopped early has no threshold, however well they were doing" {
  expect outcome_of(each("", "a", "aaa")) == :unfinished
}
