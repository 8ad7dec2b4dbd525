// What the scenes share.
import time
import server/scenarios { TestClient }
import ../share/plan { Plan, Water }
import ./bench { Bench, Setup }
import ./overview
import ./sessions

pub fn sample_plan() -> Plan {
  Plan {
    title: "Bore blend",
    day: time.Date.of(2027, 3, 1) else never,
    usual_water: Water { name: "Mundaring Weir", solids: 200 },
    new_source: Water { name: "Leederville bore", solids: 1000 },
    proposed: 20,
    ladder: [5, 12.5, 25, 50],
  }
}

// Returns the new session's id.
pub fn planned(technician: TestClient) -> Text {
  technician.send(Server.sessions.create(sample_plan()))
}

pub fn bench_of(technician: TestClient, id: Str) -> Bench {
  :bench(bench) = technician.send(Server.overview.of(id)).body else panic("they don't run it")
  bench
}

pub fn setup_of(technician: TestClient, id: Str) -> Setup { bench_of(technician, id).setup }
