// Sessions are numbered 1, 2, 3 and so on. That's how people tell apart two with the same title and
// date, and their pouring sheets.
import server/rules
import ./state { database, State }

// No two sessions have the same number, even if one was deleted, and nobody has the next one.
pub spec fn are_distinct(db: State) -> Bool {
  every id: Text {
    if db.numbers.row(id) is some(number) {
      1 <= number <= db.numbers.count_in(:all) and every other: Text {
        if db.numbers.row(other) == number { other == id }
      }
    }
  }
}

// That's so of a new server, and of one whose sessions were saved before there were numbers.
pub proof fn none_are_distinct(db: State) {
  require identical(db.numbers, State {}.numbers)
  claim are_distinct(db)
}

pub fn number_of(db: State, id: Str) -> Int {
  db.numbers.get(id) else panic("a session is numbered as it's made, or as the server starts")
}

pub fn give_next(edit db: State, id: Str) { db.numbers.insert(id, db.numbers.size() + 1) }

// Numbers the sessions that were saved before there were numbers.
pub fn number_earlier_sessions() {
  saved = database.state()
  if saved.sessions.all().keys().all(id => saved.numbers.has(id)) { return }
  database.change(rules.no_caller(), (db, _) => number_the_rest(edit db))
}

// Ids sort in the order that they were made.
fn number_the_rest(edit db: State) {
  claim identical(db, State { ..old db, numbers: db.numbers })

  for id in db.sessions.all().keys() {
    invariant db.numbers.count_in(:all) >= (old db).numbers.count_in(:all)
    invariant every other: Text {
      db.numbers.row(other) == (old db).numbers.row(other)
        or ((old db).numbers.row(other) is none
          and db.sessions.row(other) is not none
          and db.numbers.row(other) is some(number)
          and (old db).numbers.count_in(:all) < number <= db.numbers.count_in(:all))
    }

    if not db.numbers.has(id) { give_next(edit db, id) }
  }
}
