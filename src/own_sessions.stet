// The sessions that the user is on the panel of.
import time
import server/backend { User }
import ../share/plan { Stage }
import ../share/threshold { Outcome }
import ./access
import ./invariants
import ./results
import ./state { State }
import ./tasting { OwnTray }

// `outcome` is none until the session is closed.
pub data OwnSession {
  key id: Text,
  title: Text,
  day: time.Date,
  stage: Stage,
  tray: OwnTray,
  outcome: Outcome?,
}

// The latest come first.
export query list(user: User, db: State) -> List<OwnSession> {
  claim if invariants.is_sound(db) { succeeds }
  claim if succeeds {
    every listed in result { is_own(listed, db, user) }
  }

  claim if succeeds {
    every id: Text {
      if db.seats.row((id, user.id)) is not none {
        any listed in result { listed.id == id }
      }
    }
  }

  keys = db.seats.all_with_key(it => it.person, user.id).keys()
  keys.map(key => describe(db, user, key.0)).sorted_by(session => session.day).reversed()
}

// The tray and the picks are the user's own, and so is the threshold, which waits for the close.
spec fn is_own(listed: OwnSession, db: State, user: User) -> Bool {
  (id, picks) = (listed.id, listed.tray.picks)
  tasting.is_own_tray(listed.tray, db, user, id) and match listed.outcome {
    some(outcome) => db.sessions.row(id)?.stage == :closed
      and results.is_outcome_of(outcome, picks, db, id, user.id)
    none => db.sessions.row(id)?.stage != :closed or not invariants.is_sound(db)
  }
}

fn describe(db: State, user: User, id: Str) -> OwnSession {
  claim if succeeds { result.id == id and is_own(result, db, user) }

  session = access.session(db, user, id)
  tray = tasting.own_tray(db, user, id, session)
  outcome = access.odd_cups(db, user, id, user.id)
    .map(odd_cups => threshold.outcome(session.plan.ladder, odd_cups, tray.picks))

  OwnSession {
    id,
    title: session.plan.title,
    day: session.plan.day,
    stage: session.stage,
    tray,
    outcome,
  }
}
