// What the technicians who run a session see of it until it's closed.
import ../share/plan { Plan, Stage }
import ./account
import ./numbering
import ./state { Session, State }

// What a technician's decision about a session rests on. If a colleague changes any of it first,
// the decision is refused.
pub data Setup {
  key id: Text,
  number: Int,
  stage: Stage,
  plan: Plan,
  trays: List<Int>,
  sheet_version: Int,
}

pub data Taster { key id: Text, name: Text, tray: Int, rounds_done: Int }

pub data Bench { setup: Setup, tasters: List<Taster> }

pub fn of(db: State, id: Str, session: Session) -> Bench {
  Bench { setup: setup_of(db, id, session), tasters: tasters(db, id) }
}

pub fn setup_of(db: State, id: Str, session: Session) -> Setup {
  trays = panelists(db, id).map(panelist => panelist.tray)
  Setup {
    id,
    number: numbering.number_of(db, id),
    stage: session.stage,
    plan: session.plan,
    trays,
    sheet_version: session.sheet_version,
  }
}

pub fn tasters(db: State, id: Str) -> List<Taster> {
  panelists(db, id).map(panelist => Taster {
    id: panelist.id,
    name: panelist.name,
    tray: panelist.tray,
    rounds_done: db.rounds_done(id, panelist.id),
  })
}

pub data Panelist { id: Text, name: Text, tray: Int }

// A session's panel, in the order of their trays.
pub fn panelists(db: State, id: Str) -> List<Panelist> {
  // It has everyone on the panel just once, with their own tray and name.
  claim result.size == db.seats.count_in(:under(id))
  claim every person: Text {
    if db.seats.row((id, person)) is not none {
      any panelist in result { panelist.id == person }
    }
  }

  claim every panelist in result {
    db.seats.row((id, panelist.id))?.tray == panelist.tray
      and panelist.name == account.name_of(db, panelist.id)
  }

  claim result.all_distinct(panelist => panelist.id)
  claim every i in 1..result.size { result[i - 1].tray <= result[i].tray }

  keys = db.seats.keys_in(:under(id))
  panel = keys.map(key => Panelist {
    id: key.1,
    name: account.name_of(db, key.1),
    tray: db.seats.get(key)?.tray else never,
  })

  prove every person: Text {
    if db.seats.row((id, person)) is not none { keys.has((id, person)) }
  }

  prove every key in keys {
    any panelist in panel { panelist.id == key.1 }
  }

  prove panel.all_distinct(panelist => panelist.id)
  proof permutation_distinct(
    panel.sorted_by(panelist => panelist.tray),
    panel,
    panelist => panelist.id,
  )
  panel.sorted_by(panelist => panelist.tray)
}
