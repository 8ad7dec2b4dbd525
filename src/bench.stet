// What the technicians who run a session see of it until it's closed.
import ../share/plan { Plan, Stage }
import ./account
import ./state { Session, State }

// What a technician's decision about a session rests on. If a colleague changes any of it first,
// the decision is refused.
pub data Setup { key id: Text, stage: Stage, plan: Plan, trays: List<Int>, sheet_version: Int }

pub data Taster { key id: Text, name: Text, tray: Int, rounds_done: Int }

pub data Bench { setup: Setup, tasters: List<Taster> }

pub fn of(db: State, id: Str, session: Session) -> Bench {
  Bench { setup: setup_of(db, id, session), tasters: tasters(db, id) }
}

pub fn setup_of(db: State, id: Str, session: Session) -> Setup {
  trays = tasters(db, id).map(taster => taster.tray)
  Setup {
    id,
    stage: session.stage,
    plan: session.plan,
    trays,
    sheet_version: session.sheet_version,
  }
}

// A session's panel, in the order of their trays.
pub fn tasters(db: State, id: Str) -> List<Taster> {
  panel = db.seats.all().under(id).map(row => {
    person = row.key().1
    Taster {
      id: person,
      name: account.name_of(db, person),
      tray: row.value().tray,
      rounds_done: db.rounds_done(id, person),
    }
  })

  panel.sorted_by(taster => taster.tray)
}
