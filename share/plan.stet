// What a technician says about a session. A form shows the message that follows each `where`.
import time
import ./blend { Blend, Ladder, Mix }

pub type Name = Text
  where not it.is_blank() and it.char_count() <= 80, "Enter a name of up to 80 characters."

// Total dissolved solids, in mg/L. The limit is about that of seawater.
pub type Solids = Int where 0 <= it <= 35_000, "Enter a whole number from 0 to 35,000."

pub data Water { name: Name, solids: Solids? = none }

pub data Plan {
  title: Name,
  day: time.Date,
  usual_water: Water,
  new_source: Water,
  proposed: Blend,
  ladder: Ladder,
}

pub table Stage | label: Str {
  preparing     | "Preparing"
  open          | "Open"
  closed        | "Closed"
}

// The dissolved solids in a blend, to the nearest mg/L, if those of both waters are known.
pub fn Plan.solids_in(self, blend: Mix) -> Int? {
  (usual, new) = (try @usual_water.solids, try @new_source.solids)
  (usual * (1000 - blend.units) + new * blend.units + 500) / 1000
}
