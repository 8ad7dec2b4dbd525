// How technicians choose a session's panel. Each panelist gets a numbered tray, with its own order
// of cups, so that watching a neighbour doesn't help.
import calls
import server/backend { After, Staff, Tx }
import ../share/blend { max_rounds }
import ../share/threshold { Cup }
import ./access
import ./account
import ./seats { Newcomer }
import ./state { database, OddCups, SeatKey, Session, State }

pub data Candidate { id: Text, name: Text, email: Text }

// The people who could be added to this session's panel.
export query candidates(staff: Staff, id: Text) -> List<Candidate> {
  db = database.state()
  session = access.session_to_run(db, staff.id, id)
  database.members()
    .list().items
    .filter(member => {
      not (member.disabled or session.crew.has(member.id) or db.seats.has((id, member.id)))
    })
    .map(member => Candidate {
      id: member.id,
      name: account.name_of(db, member.id),
      email: member.name,
    })
}

// Every cup is as likely as the others in every round, so no round gives another away.
pub fn draw_odd_cups() -> OddCups {
  // Each round has a draw of its own, of one in three, and nothing else decides its cup.
  claim before Random.below(choices) { choices == 3 }
  claim result.map(cup => some(Int(cup))) == Random.below.calls.map(draw => draw.result)

  var cups = List<Cup>()
  for _ in 0..max_rounds { cups.push(Cup.all[Random.below(Cup.all.size)]) }
  cups
}

// ## Adding people

// A transaction can't draw random numbers, so they're drawn here and saved by Seating. Returns
// the new trays of those who were put back, which have to be poured anew.
export mutation add(_: Staff, id: Text, people: List<Text>) -> After<Seating, List<Int>> {
  // Each tray has a draw of its own.
  claim if succeeds {
    result.value.chosen.map(it => some(it.odd_cups)) == draw_odd_cups.calls.map(draw => draw.result)
  }

  After(Seating {
    id,
    chosen: people.map(person => Newcomer { person, odd_cups: draw_odd_cups() }),
  })
}

data Seating { id: Text, chosen: List<Newcomer> }

Seating is backend.Change {
  fn save(self, _: Staff, edit db: State, edit tx: Tx) -> List<Int> {
    // The rules would all hold if everyone were refused, so this says that a fair choice isn't.
    claim if @is_fair(old db, old tx) { succeeds }

    // Only those who were chosen are seated, in turn, each with the cups that were drawn for them.
    claim if succeeds { @gives_own_draws(old db, db) and @seats_in_turn(old db, db) }

    // The reply names just the trays to pour anew, and there's a new version just if it names any.
    claim if succeeds { are_trays_put_back(result, old db, db, @id) }
    claim if succeeds {
      @changes_only(old db, db, if result.is_empty() { 0 } else { 1 })
    }

    session = access.session_to_run(db, tx.user_id, @id)
    newcomers = not_yet_seated(db, @id, @chosen)
    for newcomer in newcomers { check_may_sit(db, tx, session, newcomer.person) }
    seats.add(edit db, @id, newcomers)
    to_pour_anew = trays_put_back(db, @id, newcomers)
    if not to_pour_anew.is_empty() { _ = db.sessions.update(@id, it => it.sheet_version += 1) }
    to_pour_anew
  }
}

// A colleague may have just added someone, and poured their tray. Anyone who is chosen twice is
// listed once.
fn not_yet_seated(db: State, id: Str, chosen: [Newcomer]) -> List<Newcomer> {
  claim every it in result { chosen.has(it) }
  claim if are_all_new(chosen, db, id) { result == chosen }

  var newcomers = List<Newcomer>(), listed = Set<Text>()
  for done, it in chosen {
    // The claims are true so far, and only someone who came earlier can be listed.
    invariant every kept in newcomers { chosen.has(kept) }
    invariant if are_all_new(chosen, db, id) { newcomers == chosen[..done] }
    invariant every person: Text {
      if listed.has(person) { chosen[..done].any(earlier => earlier.person == person) }
    }

    if not db.seats.has((id, it.person)) and listed.add(it.person) { newcomers.push(it) }
  }

  newcomers
}

fn check_may_sit(db: State, tx: Tx, session: Session, person: Str) {
  if not has_account(tx, person) {
    fail calls.invalid("Someone that you chose no longer has an account.")
  }

  if session.crew.has(person) {
    fail calls.invalid("{account.name_of(db, person)} runs this session, so can't be on its panel.")
  }
}

pub fn has_account(tx: Tx, person: Str) -> Bool { tx.members.get(person)?.disabled == false }

// A printed sheet may still have the old cups of anyone who was once taken off.
fn trays_put_back(db: State, id: Str, newcomers: [Newcomer]) -> List<Int> {
  newcomers
    .filter(it => db.taken_off.has((id, it.person)))
    .map(it => db.seats.get((id, it.person))?.tray else panic("they've just been seated"))
}

// ## What the claims about adding people mean

// Whether the caller runs a session that isn't closed, and chose only people who may sit in it.
spec fn Seating.is_fair(self, db: State, tx: Tx) -> Bool {
  db.sessions.row(@id) is some(session)
    and session.stage is not :closed
    and session.crew.has(tx.user_id)
    and @chosen.all(it => {
      tx.members.get(it.person)?.disabled == false and not session.crew.has(it.person)
    })
}

// Whether everyone with a new tray was chosen, and has a draw that was made for them.
spec fn Seating.gives_own_draws(self, before: State, after: State) -> Bool {
  every person: Text {
    if before.seats.row((@id, person)) is none and after.seats.row((@id, person)) is not none {
      any it in @chosen {
        it.person == person and access.saved_cups(after, @id, person) == it.odd_cups
      }
    }
  }
}

// Whether they have the next trays in the order that they were chosen, provided that all are new.
spec fn Seating.seats_in_turn(self, before: State, after: State) -> Bool {
  if not are_all_new(@chosen, before, @id) { return true }
  before.sessions.row(@id) is some(was)
    and seats.are_seated_in_turn(@chosen, after, @id, was.last_tray)
}

// Whether none of them has a tray yet, and none is listed twice.
spec fn are_all_new(chosen: [Newcomer], db: State, id: Str) -> Bool {
  every i in 0..chosen.size {
    db.seats.row((id, chosen[i].person)) is none
      and every j in 0..i { chosen[j].person != chosen[i].person }
  }
}

// Whether these are the trays of everyone who was put back, and no others.
spec fn are_trays_put_back(trays: [Int], before: State, after: State, id: Str) -> Bool {
  has_each = every person: Text {
    if is_put_back((id, person), before, after) and after.seats.row((id, person)) is some(seat) {
      trays.has(seat.tray)
    }
  }

  has_each and every tray in trays {
    any person: Text {
      is_put_back((id, person), before, after) and after.seats.row((id, person))?.tray == tray
    }
  }
}

spec fn is_put_back(key: SeatKey, before: State, after: State) -> Bool {
  before.taken_off.row(key) is not none
    and before.seats.row(key) is none
    and after.seats.row(key) is not none
}

// Whether all that changed is the session's panel, its count of trays and its sheet's version.
spec fn Seating.changes_only(self, before: State, after: State, new_versions: Int) -> Bool {
  seats.differ_only_in(@id, before, after)
    and identical(after.numbers, before.numbers)
    and before.sessions.row(@id) is some(was)
    and after.sessions.row(@id) is some(now)
    and now == Session {
      ..was,
      last_tray: now.last_tray,
      sheet_version: was.sheet_version + new_versions,
    }
}

// ## Taking someone off

// `tray` is the one that the technician was told won't be used.
export mutation remove(_: Staff, edit db: State, edit tx: Tx, id: Text, person: Text, tray: Int) {
  // No other tray is taken away, since it may have been poured.
  claim every key: SeatKey {
    if (old db).seats.row(key) is some(seat) and (key.0, key.1, seat.tray) != (id, person, tray) {
      db.seats.row(key) == seat
    }
  }

  // It makes no new version of the sheet.
  claim identical(db.sessions, (old db).sessions)

  _ = access.session_to_run(db, tx.user_id, id)
  seat = db.seats.get((id, person)) else return
  if seat.tray != tray {
    fail calls.invalid(
      "{account.name_of(db, person)} now has tray {seat.tray}, so wasn't taken off."
    )
  }

  if db.picks.has((id, person, 0)) {
    fail calls.invalid("{account.name_of(db, person)} has started tasting, so stays on the panel.")
  }

  db.seats.remove((id, person))
  db.odd_cups.remove((id, person))
  db.taken_off.put((id, person), ())
}
