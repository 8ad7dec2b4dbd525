// What a closed session found. It's worked out afresh from the cups and the picks, which can no
// longer change.
import server/backend { User }
import ../share/plan { Plan }
import ../share/threshold { Cup, Outcome }
import ./access
import ./bench
import ./state { Session, State }

// One person's tray, and what they made of it. `picks` is short if they didn't finish.
pub data Scorecard {
  key tray: Int,
  name: Text,
  is_yours: Bool,
  odd_cups: List<Cup>,
  picks: List<Cup>,
  outcome: Outcome,
}

pub data Results { plan: Plan, scorecards: List<Scorecard> }

pub fn of(db: State, user: User, id: Str, session: Session) -> Results {
  ladder = session.plan.ladder
  scorecards = bench.tasters(db, id).map(taster => {
    odd_cups =
      access.odd_cups(db, user, id, taster.id) else panic("a closed session has no secrets")
    picks = access.picks(db, user, id, taster.id)
    Scorecard {
      tray: taster.tray,
      name: taster.name,
      is_yours: taster.id == user.id,
      odd_cups: odd_cups[..ladder.size],
      picks,
      outcome: threshold.outcome(ladder, odd_cups, picks),
    }
  })

  Results { plan: session.plan, scorecards }
}
