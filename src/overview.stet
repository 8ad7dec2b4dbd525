// What a session's screen shows, which depends on who is looking and on the session's stage.
import time
import server/backend { User }
import ../share/plan { Stage }
import ./access
import ./account
import ./bench { Bench }
import ./results { Results }
import ./roles { Role }
import ./state { State }
import ./tasting { OwnTray }

pub data Overview {
  number: Int?,
  title: Text,
  day: time.Date,
  stage: Stage,
  run_by: Text,
  body: Body,
}

pub type Body = bench(Bench) | tasting(OwnTray) | offer_to_help | results(Results)

export query of(user: User, db: State, id: Text) -> Overview {
  // A panelist sees just the sessions that they're on the panel of.
  claim succeeds
    == (db.sessions.row(id) is not none
      and (db.seats.row((id, user.id)) is not none or user.role >= Role.technician.rank()))

  claim if succeeds {
    result.number == if user.role >= Role.technician.rank() { db.numbers.row(id) } else { none }
  }

  // Once it's closed they get the results, in which each threshold is from that person's own rows.
  claim if succeeds {
    (result.body is :results(_)) == (db.sessions.row(id)?.stage == :closed)
  }

  claim if succeeds and result.body is :results(shown) {
    results.are_results_of(shown, db, user, id)
  }

  // Until then, only its crew gets the plan, and a panelist gets their own tray.
  claim if succeeds and result.body is :bench(_) { access.is_run_by(db, user, id) }
  claim if succeeds and result.body is :tasting(tray) { tasting.is_own_tray(tray, db, user, id) }

  session = access.session(db, user, id)
  body: Body = match access.part_in(db, user, id) {
    _ if session.stage is :closed => :results(results.of(db, user, id, session))
    :crew => :bench(bench.of(db, id, session))
    :panel => :tasting(tasting.own_tray(db, user, id, session))
    :onlooker | :stranger => :offer_to_help
  }

  Overview {
    number: access.session_number(db, user, id),
    title: session.plan.title,
    day: session.plan.day,
    stage: session.stage,
    run_by: account.names_of(db, session.crew),
    body,
  }
}
