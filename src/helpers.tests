// What the scenes share.
import time
import ../share/plan { Plan, Water }

pub fn sample_plan() -> Plan {
  Plan {
    title: "Bore blend",
    day: time.Date.of(2027, 3, 1) else never,
    usual_water: Water { name: "Mundaring Weir", solids: 200 },
    new_source: Water { name: "Leederville bore", solids: 1000 },
    proposed: 20,
    ladder: [5, 12.5, 25, 50],
  }
}
