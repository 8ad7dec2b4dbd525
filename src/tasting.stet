// A panelist's part in a session. Nothing here reads the correct cups, so no answer or refusal can
// say whether a pick was right.
import calls
import server/backend { Tx, User }
import server/private_rows { Private }
import ../share/threshold { Cup }
import ./access
import ./state { Session, State }

// The blends' strengths are left out, so that they can't colour what a panelist expects to taste.
pub data OwnTray { number: Int, rounds: Int, picks: List<Cup> }

pub spec fn is_own_tray(tray: OwnTray, db: State, user: User, id: Str) -> Bool {
  db.seats.row((id, user.id))?.tray == tray.number
    and access.are_saved_picks(tray.picks, db, id, user.id)
}

pub fn own_tray(db: State, user: User, id: Str, session: Session) -> OwnTray {
  OwnTray {
    number: access.own_seat(db, user.id, id).tray,
    rounds: session.plan.ladder.size,
    picks: access.picks(db, user, id, user.id),
  }
}

// `round` counts from 0. The page sends it so that a screen which is behind can't put its pick in
// a later round. It sends `tray` so that a pick isn't scored against a tray that has replaced the
// one that was tasted.
export mutation pick(
  _: User,
  edit db: State,
  edit tx: Tx,
  id: Text,
  round: Int,
  cup: Cup,
  tray: Int,
) {
  // The rules would all hold if every pick were refused, so this says just when one is accepted.
  claim succeeds
    == (is_next_round(old db, tx.user_id, id, round)
      and (old db).seats.row((id, tx.user_id))?.tray == tray)
  claim if succeeds { access.saved_pick(db, id, tx.user_id, round) == cup }

  check_pick(db, tx.user_id, id, round, tray)
  db.picks.insert((id, tx.user_id, round), Private(tx.user_id, cup))
}

spec fn is_next_round(db: State, person: Str, id: Str, round: Int) -> Bool {
  db.seats.row((id, person)) is not none
    and db.sessions.row(id) is some(saved)
    and saved.stage is :open
    and 0 <= round < saved.plan.ladder.size
    and db.picks.row((id, person, round)) is none
    and (round == 0 or db.picks.row((id, person, round - 1)) is not none)
}

fn check_pick(db: State, person: Str, id: Str, round: Int, tray: Int) {
  seat = access.own_seat(db, person, id)
  session = db.sessions.get(id) else fail calls.not_found()
  match session.stage {
    :preparing => fail calls.invalid("This session hasn't opened yet.")
    :closed => fail calls.invalid("The session has been closed, so that pick wasn't saved.")
    :open => {}
  }

  if tray != seat.tray {
    fail calls.invalid("You now have tray {seat.tray}, so that pick wasn't saved.")
  }

  if not (0 <= round < session.plan.ladder.size) { fail calls.invalid("There's no such round.") }
  if db.picks.has((id, person, round)) {
    fail calls.invalid("You've already picked a cup in round {round + 1}, and that pick stands.")
  }

  if round > 0 and not db.picks.has((id, person, round - 1)) {
    fail calls.invalid("Taste the earlier rounds first.")
  }
}
