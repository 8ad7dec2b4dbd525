// A blend is known by how much of it comes from the new source, as a percentage.

pub type Percent = Decimal(1)
pub type Blend = Percent where 0 < it <= 100, "Enter a percentage from 0.1 to 100."

// A blend, or else the usual water by itself.
pub type Mix = Percent where 0 <= it <= 100, "Enter a percentage from 0 to 100."

// A palate tires, so a longer ladder would measure fatigue.
pub const max_rounds = 10

// The blends that a panel tastes, one in each round.
pub type Ladder = List<Blend>
  where 2 <= it.size <= max_rounds and is_ascending(it),
    "List 2 to 10 blends, each stronger than the one before."

pub fn is_ascending(blends: [Blend]) -> Bool {
  claim result == (every i in 0..blends.size {
    every j in 0..i { blends[j] < blends[i] }
  })

  for i in 1..blends.size {
    if blends[i] <= blends[i - 1] { return false }
  }

  true
}

// Writes 12.5 as "12.5%", and 25.0 as "25%".
pub fn label(percent: Percent) -> Text {
  if percent.units % 10 == 0 { "{percent.units / 10}%" } else { "{percent}%" }
}

expect label(12.5) == "12.5%" and label(25) == "25%" and label(0.1) == "0.1%"
expect is_ascending([5, 10, 20]) and not is_ascending([5, 5]) and not is_ascending([5, 20, 10])
