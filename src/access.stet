// Who may see and do what. Queries and mutations get their rows from these functions, and don't
// test the user themselves.
import calls
import server/backend { User }
import server/private_rows { Private }
import ../share/blend { max_rounds }
import ../share/threshold { Cup }
import ./invariants
import ./numbering
import ./roles { Role }
import ./state { OddCups, Seat, Session, State, Study }

// What someone has to do with a session. An onlooker is a technician who has no other part in it.
pub type Part = panel | crew | onlooker | stranger

pub fn part_in(db: State, user: User, id: Str) -> Part {
  session = db.sessions.get(id) else return :stranger
  if db.seats.has((id, user.id)) { return :panel }
  if user.role < Role.technician.rank() { return :stranger }
  if session.crew.has(user.id) { :crew } else { :onlooker }
}

// A stranger is told the same whether or not the session exists.
pub fn session(db: State, user: User, id: Str) -> Session {
  if db.sessions.get(id) is some(saved) and part_in(db, user, id) is not :stranger { return saved }
  fail calls.not_found(not_yours)
}

// Only technicians are told a session's number.
pub fn session_number(db: State, user: User, id: Str) -> Int? {
  if user.role < Role.technician.rank() { return none }
  numbering.number_of(db, id)
}

pub fn own_seat(db: State, person: Str, id: Str) -> Seat {
  db.seats.get((id, person)) else fail calls.not_found(not_yours)
}

const not_yours = "That session has been deleted, or you aren't on its panel."

// Returns a session that this technician runs, and that can still be changed. It's for exports
// that take `Staff`. A mutation passes `tx.user_id`, which is the id that the rules go by.
pub fn session_to_run(db: State, technician_id: Str, id: Str) -> Session {
  saved = unclosed_session(db, id)
  if not saved.crew.has(technician_id) {
    fail calls.forbidden("Only the technicians who run this session can do that.")
  }

  saved
}

// Returns a session that this technician may join in running.
pub fn session_to_join(db: State, technician_id: Str, id: Str) -> Session {
  saved = unclosed_session(db, id)
  if db.seats.has((id, technician_id)) {
    fail calls.forbidden("You're on this session's panel, so you can't help to run it.")
  }

  saved
}

// What any technician may do with a closed session.
pub table Purpose | words: Str {
  run_again       | "be run again"
  study           | "be in a study"
}

// It's for exports that take `Staff`. A technician may be on the panel of a session that isn't
// closed, so is told nothing else about it.
pub fn closed_session(db: State, id: Str, purpose: Purpose) -> Session {
  saved = existing_session(db, id)
  if saved.stage is not :closed {
    fail calls.invalid("That session isn't closed, so it can't {purpose.words}.")
  }

  saved
}

fn unclosed_session(db: State, id: Str) -> Session {
  saved = existing_session(db, id)
  if saved.stage is :closed { fail calls.invalid("This session has been closed.") }
  saved
}

fn existing_session(db: State, id: Str) -> Session {
  db.sessions.get(id) else fail calls.not_found("That session has been deleted.")
}

// ## Studies

// This is for exports that take `Staff`, since every technician may see and change every study.
pub fn study(db: State, id: Str) -> Study {
  db.studies.get(id) else fail calls.not_found("That study has been deleted.")
}

// ## Secrets
// main.stet claims that only `odd_cups` and `picks` look inside a saved tray or pick.

fn may_see_results(db: State, user: User, id: Str) -> Bool {
  db.sessions.get(id)?.stage == :closed and part_in(db, user, id) is not :stranger
}

// Claims use these two, so that a slip in `part_in` can't make them true.
pub spec fn is_revealed_to(db: State, user: User, id: Str) -> Bool {
  db.sessions.row(id) is some(saved)
    and saved.stage is :closed
    and (db.seats.row((id, user.id)) is not none or user.role >= Role.technician.rank())
}

pub spec fn is_run_by(db: State, user: User, id: Str) -> Bool {
  db.sessions.row(id) is some(saved)
    and saved.crew.has(user.id)
    and user.role >= Role.technician.rank()
    and db.seats.row((id, user.id)) is none
}

pub spec fn saved_cups(db: State, id: Str, person: Str) -> OddCups? {
  stored = try db.odd_cups.row((id, person))
  copy try stored.read(private_rows.read_as(id))
}

// Whether these are the odd cups on this person's tray, for as many rounds as the ladder has.
pub spec fn are_served_cups(cups: [Cup], db: State, id: Str, person: Str) -> Bool {
  db.sessions.row(id) is some(saved)
    and saved_cups(db, id, person) is some(odd_cups)
    and cups == odd_cups[..saved.plan.ladder.size]
}

pub spec fn saved_pick(db: State, id: Str, person: Str, round: Int) -> Cup? {
  stored = try db.picks.row((id, person, round))
  copy try stored.read(private_rows.read_as(person))
}

// Whether these are all of this person's picks, from the first round on.
pub spec fn are_saved_picks(cups: [Cup], db: State, id: Str, person: Str) -> Bool {
  cups.size <= max_rounds
    and (cups.size == max_rounds or db.picks.row((id, person, cups.size)) is none)
    and every round in 0..cups.size { saved_pick(db, id, person, round) == cups[round] }
}

// Returns which cups hold the blends on this person's tray, or none if the user may not know.
pub fn odd_cups(db: State, user: User, id: Str, person: Str) -> OddCups? {
  claim if is_run_by(db, user, id) or is_revealed_to(db, user, id) {
    result == saved_cups(db, id, person)
  } else {
    result is none
  }

  // The sheet and the results would panic if someone on the panel had no cups to show.
  claim if invariants.is_sound(db) and db.seats.row((id, person)) is not none {
    (result is not none) == (is_run_by(db, user, id) or is_revealed_to(db, user, id))
  }

  if part_in(db, user, id) is not :crew and not may_see_results(db, user, id) { return none }
  stored = try db.odd_cups.get((id, person))
  copy try stored.read(private_rows.read_as(id))
}

// Returns this person's picks so far, or an empty list if the user may not know them.
pub fn picks(db: State, user: User, id: Str, person: Str) -> List<Cup> {
  claim if person == user.id or is_revealed_to(db, user, id) {
    are_saved_picks(result, db, id, person)
  } else {
    result.is_empty()
  }

  if person != user.id and not may_see_results(db, user, id) { return [] }
  open_picks(List.filled_by(max_rounds, round => db.picks.get((id, person, round))), person)
}

// This isn't given the table, so that privacy.stet can tell that it depends on no other row.
fn open_picks(rows: [Private<Cup>?], person: Str) -> List<Cup> {
  var cups = List<Cup>()
  for row in rows {
    stored = row else break
    cups.push(stored.read(private_rows.read_as(person)) else panic("a pick is its maker's"))
  }

  cups
}
