// What the technicians who run a session see of it until it's closed.
import ../share/plan { Plan, Stage }
import ./account
import ./numbering
import ./seats { Seated }
import ./state { Session, State }

// What a technician's decision about a session rests on. If a colleague changes any of it first,
// the decision is refused.
pub data Setup {
  key id: Text,
  number: Int,
  stage: Stage,
  plan: Plan,
  trays: List<Int>,
  sheet_version: Int,
}

pub data Taster { key id: Text, name: Text, tray: Int, rounds_done: Int }

pub data Bench { setup: Setup, tasters: List<Taster> }

pub fn of(db: State, id: Str, session: Session) -> Bench {
  Bench { setup: setup_of(db, id, session), tasters: tasters(db, id) }
}

pub fn setup_of(db: State, id: Str, session: Session) -> Setup {
  trays = seats.in_order(db, id).map(seated => seated.tray)
  Setup {
    id,
    number: numbering.number_of(db, id),
    stage: session.stage,
    plan: session.plan,
    trays,
    sheet_version: session.sheet_version,
  }
}

fn tasters(db: State, id: Str) -> List<Taster> {
  // It has the whole panel, each with their own tray and name.
  claim result.map(it => Seated { person: it.id, tray: it.tray }) == seats.in_order(db, id)
  claim every it in result { it.name == account.name_of(db, it.id) }

  seats.in_order(db, id).map(seated => Taster {
    id: seated.person,
    name: account.name_of(db, seated.person),
    tray: seated.tray,
    rounds_done: db.rounds_done(id, seated.person),
  })
}
