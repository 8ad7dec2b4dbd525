// Who may see and do what. Queries and mutations get their rows from these functions, and don't
// test the user themselves.
import calls
import server/backend { Staff, User }
import ./roles { Role }
import ./state { Session, State }

// What someone has to do with a session. An onlooker is a technician who has no other part in it.
pub type Part = crew | onlooker | stranger

pub fn part_in(user: User, session: Session) -> Part {
  if user.role < Role.technician.rank() { return :stranger }
  if session.crew.has(user.id) { :crew } else { :onlooker }
}

// A stranger is told the same whether or not the session exists.
pub fn session(db: State, user: User, id: Str) -> Session {
  if db.sessions.get(id) is some(saved) and part_in(user, saved) is not :stranger { return saved }
  fail calls.not_found("That session has been deleted, or you aren't on its panel.")
}

// Returns a session that this technician runs, and that can still be changed.
pub fn session_to_run(db: State, staff: Staff, id: Str) -> Session {
  saved = session(db, User.of_staff(staff), id)
  if not saved.crew.has(staff.id) {
    fail calls.forbidden("Only the technicians who run this session can do that.")
  }

  check_not_closed(saved)
  saved
}

// Returns a session that this technician may join in running.
pub fn session_to_join(db: State, staff: Staff, id: Str) -> Session {
  saved = session(db, User.of_staff(staff), id)
  check_not_closed(saved)
  saved
}

fn check_not_closed(saved: Session) {
  if saved.stage is :closed { fail calls.invalid("This session has been closed.") }
}
