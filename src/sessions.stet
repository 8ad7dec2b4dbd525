// How technicians plan a session.
import fields
import time
import server/backend { Staff, Tx }
import ../share/plan { Plan, Stage }
import ./account
import ./state { Session, State }

pub data Listing { key id: Text, title: Text, day: time.Date, stage: Stage, run_by: Text }

pub Listing is fields.Fields

export query list(_: Staff, db: State) -> List<Listing> {
  db.sessions.all().reversed().map(row => listing(db, row.key(), row.value()))
}

fn listing(db: State, id: Str, session: Session) -> Listing {
  Listing {
    id,
    title: session.plan.title,
    day: session.plan.day,
    stage: session.stage,
    run_by: session.crew.map(member => account.name_of(db, member)).join(", "),
  }
}

export mutation create(_: Staff, edit db: State, edit tx: Tx, plan: Plan) -> Text {
  id = tx.new_id()
  db.sessions.insert(id, Session { plan, crew: [tx.user_id] })
  id
}
