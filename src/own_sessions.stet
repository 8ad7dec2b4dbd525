// The sessions that the user is on the panel of.
import time
import server/backend { User }
import ../share/plan { Stage }
import ../share/threshold { Outcome }
import ./access
import ./state { State }
import ./tasting { OwnTray }

// `outcome` is none until the session is closed.
pub data OwnSession {
  key id: Text,
  title: Text,
  day: time.Date,
  stage: Stage,
  tray: OwnTray,
  outcome: Outcome?,
}

// The latest come first.
export query list(user: User, db: State) -> List<OwnSession> {
  keys = db.seats.all_with_key(it => it.person, user.id).keys()
  keys.map(key => describe(db, user, key.0)).sorted_by(session => session.day).reversed()
}

fn describe(db: State, user: User, id: Str) -> OwnSession {
  session = access.session(db, user, id)
  tray = tasting.own_tray(db, user, id, session)
  outcome = access.odd_cups(db, user, id, user.id)
    .map(odd_cups => threshold.outcome(session.plan.ladder, odd_cups, tray.picks))

  OwnSession {
    id,
    title: session.plan.title,
    day: session.plan.day,
    stage: session.stage,
    tray,
    outcome,
  }
}
