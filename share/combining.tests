test combined {
  [:threshold(5), :threshold(25), :threshold(12.5)]              => :threshold(12.5)
  [:threshold(25), :not_found, :threshold(5)]                    => :threshold(25)
  [:threshold(25), :threshold(5)]                                => :threshold(25)
  [:not_found, :threshold(50)]                                   => :not_found
  [:not_found, :threshold(100), :threshold(100)]                 => :threshold(100)
  [:threshold(50), :threshold(5), :threshold(25), :threshold(5)] => :threshold(25)
  [:unfinished, :threshold(25)]                                  => :threshold(25)
  [:unfinished, :unfinished, :threshold(5), :threshold(5), :not_found] => :threshold(5)
  [:unfinished, :unfinished]                                     => :unfinished
}

table Found | outcome: Outcome {
  weak      | :threshold(5)
  middling  | :threshold(12.5)
  strong    | :threshold(100)
  nothing   | :not_found
  left      | :unfinished
}

test "it's what is left when the weakest and the strongest are struck out in turn" (
  sittings: List<Found>,
) {
  var rest = Deque<Found>()
  for kind in [Found.weak, :middling, :strong, :nothing] {
    for sitting in sittings {
      if sitting == kind { rest.push_back(kind) }
    }
  }

  var last = Found.left
  while rest.pop_front() is some(weakest) { last = rest.pop_back() else weakest }
  expect combined(sittings.map(it => it.outcome)) == last.outcome
}
