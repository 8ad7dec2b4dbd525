// What a session's screen shows, which depends on who is looking and on the session's stage.
import time
import server/backend { User }
import ../share/plan { Stage }
import ./access
import ./account
import ./bench { Bench }
import ./results { Results }
import ./state { State }
import ./tasting { OwnTray }

pub data Overview { title: Text, day: time.Date, stage: Stage, run_by: Text, body: Body }

pub type Body = bench(Bench) | tasting(OwnTray) | offer_to_help | results(Results)

export query of(user: User, db: State, id: Text) -> Overview {
  session = access.session(db, user, id)
  body: Body = match access.part_in(db, user, id) {
    _ if session.stage is :closed => :results(results.of(db, user, id, session))
    :crew => :bench(bench.of(db, id, session))
    :panel => :tasting(tasting.own_tray(db, user, id, session))
    :onlooker | :stranger => :offer_to_help
  }

  Overview {
    title: session.plan.title,
    day: session.plan.day,
    stage: session.stage,
    run_by: account.names_of(db, session.crew),
    body,
  }
}
