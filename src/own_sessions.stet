// The sessions that the user is on the panel of.
import time
import server/backend { User }
import ../share/plan { Stage }
import ../share/threshold { Outcome }
import ./access
import ./invariants
import ./results
import ./state { State }
import ./tasting { OwnTray }

// `outcome` is none until the session is closed.
pub data OwnSession {
  key id: Text,
  title: Text,
  day: time.Date,
  stage: Stage,
  tray: OwnTray,
  outcome: Outcome?,
}

export query list(user: User, db: State) -> List<OwnSession> {
  claim if invariants.is_sound(db) { succeeds }
  claim if succeeds {
    ids = latest_first(db, user.id)
    result.size == ids.size
      and every i in 0..ids.size { result[i].id == ids[i] and is_own(result[i], db, user) }
  }

  latest_first(db, user.id).map(id => describe(db, user, id))
}

// The ids of this person's sessions.
fn latest_first(db: State, person: Str) -> List<Text> {
  claim every id in result { db.seats.row((id, person)) is not none }
  claim every id: Text {
    if db.seats.row((id, person)) is not none { result.has(id) }
  }

  keys = db.seats.all_with_key(it => it.person, person).keys()
  prove every key in keys { key.1 == person and db.seats.row(key) is not none }
  prove every id: Text {
    if db.seats.row((id, person)) is not none { keys.has((id, person)) }
  }

  ids = keys.map(key => copy key.0)
  prove every id in ids { db.seats.row((id, person)) is not none }
  prove every key in keys { ids.has(key.0) }
  ids
    .sorted_by(id => db.sessions.get(id)?.plan.day else panic("every seat has a session"))
    .reversed()
}

// The tray and the picks are the user's own, and so is the threshold, which waits for the close.
spec fn is_own(listed: OwnSession, db: State, user: User) -> Bool {
  (id, picks) = (listed.id, listed.tray.picks)
  db.sessions.row(id) is some(session)
    and (listed.title, listed.day, listed.stage)
      == (session.plan.title, session.plan.day, session.stage)
    and listed.tray.rounds == session.plan.ladder.size
    and tasting.is_own_tray(listed.tray, db, user, id)
    and match listed.outcome {
      some(outcome) => db.sessions.row(id)?.stage == :closed
        and results.is_outcome_of(outcome, picks, db, id, user.id)
      none => db.sessions.row(id)?.stage != :closed or access.saved_cups(db, id, user.id) is none
    }
}

fn describe(db: State, user: User, id: Str) -> OwnSession {
  claim if succeeds { result.id == id and is_own(result, db, user) }

  session = access.session(db, user, id)
  tray = tasting.own_tray(db, user, id, session)
  outcome = access.odd_cups(db, user, id, user.id)
    .map(odd_cups => threshold.outcome(session.plan.ladder, odd_cups, tray.picks))

  OwnSession {
    id,
    title: session.plan.title,
    day: session.plan.day,
    stage: session.stage,
    tray,
    outcome,
  }
}
