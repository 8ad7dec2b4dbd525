// What a closed session found. It's worked out afresh from the cups and the picks, which can no
// longer change.
import server/backend { User }
import ../share/plan { Plan }
import ../share/threshold { Cup, Outcome }
import ./access
import ./account
import ./seats
import ./state { Session, State }

// One person's tray, and what they made of it. `picks` is short if they didn't finish.
pub data Scorecard {
  key tray: Int,
  name: Text,
  is_yours: Bool,
  odd_cups: List<Cup>,
  picks: List<Cup>,
  outcome: Outcome,
}

pub data Results { plan: Plan, scorecards: List<Scorecard> }

// Whether this is the outcome of this person's own saved picks, against their own saved cups.
pub spec fn is_outcome_of(outcome: Outcome, picks: [Cup], db: State, id: Str, person: Str) -> Bool {
  db.sessions.row(id) is some(session)
    and access.saved_cups(db, id, person) is some(odd_cups)
    and access.are_saved_picks(picks, db, id, person)
    and outcome == threshold.outcome(session.plan.ladder, odd_cups, picks)
}

spec fn is_card_of(card: Scorecard, db: State, user: User, id: Str, person: Str) -> Bool {
  db.seats.row((id, person))?.tray == card.tray
    and card.name == account.name_of(db, person)
    and card.is_yours == (person == user.id)
    and access.are_served_cups(card.odd_cups, db, id, person)
    and is_outcome_of(card.outcome, card.picks, db, id, person)
}

// There's one card for each person on the panel, and no others.
pub spec fn are_results_of(results: Results, db: State, user: User, id: Str) -> Bool {
  (cards, panel) = (results.scorecards, seats.in_order(db, id))
  db.sessions.row(id)?.plan == results.plan
    and cards.size == panel.size
    and every i in 0..panel.size { is_card_of(cards[i], db, user, id, panel[i].person) }
}

pub fn of(db: State, user: User, id: Str, session: Session) -> Results {
  proved require identical(db.sessions.row(id), some(session))
    and access.is_revealed_to(db, user, id)
  claim are_results_of(result, db, user, id)

  ladder = session.plan.ladder
  scorecards = seats.in_order(db, id).map(seated => {
    odd_cups =
      access.odd_cups(db, user, id, seated.person) else panic("a closed session has no secrets")
    picks = access.picks(db, user, id, seated.person)
    Scorecard {
      tray: seated.tray,
      name: account.name_of(db, seated.person),
      is_yours: seated.person == user.id,
      odd_cups: odd_cups[..ladder.size],
      picks,
      outcome: threshold.outcome(ladder, odd_cups, picks),
    }
  })

  Results { plan: session.plan, scorecards }
}
