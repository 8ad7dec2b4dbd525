// How the saved rows agree with one another. `State.invariants` tests these after every change, and
// on all the rows when a new release starts. The proof of `is_sound` needs them to be inline.
import unicode
import ../share/plan { Plan }
import ./state { SeatKey, Session, State }

// What the screens take for granted. It's true whenever the invariants have passed.
pub spec fn is_sound(db: State) -> Bool {
  has_cups_for_each_seat(db)
    and has_right_owners(db)
    and has_counted_trays(db)
    and has_no_shared_trays(db)
    and has_sessions_for_taken_off(db)
}

pub proof fn a_new_server_is_sound() { claim is_sound(State {}) }

pub spec fn has_cups_for_each_seat(db: State) -> Bool {
  every key: SeatKey {
    (db.seats.row(key) is none) == (db.odd_cups.row(key) is none)
  }
}

// This could be broken from either side, and by adding a row or by removing one.
pub inline fn seats_and_cups_go_together(before: State, after: State) -> Bool {
  seats_match = after.seats.all_changes(before.seats, (key, _, seat) => {
    (seat is not none) == after.odd_cups.has(key)
  })

  seats_match and after.odd_cups.all_changes(before.odd_cups, (key, _, cups) => {
    (cups is not none) == after.seats.has(key)
  })
}

pub spec fn has_right_owners(db: State) -> Bool {
  cups_do = every key: SeatKey {
    if db.odd_cups.row(key) is some(cups) { cups.owner == key.0 }
  }

  cups_do and every key: (Text, Text, Int) {
    if db.picks.row(key) is some(pick) { pick.owner == key.1 }
  }
}

// access.stet can't open a row that has some other owner.
pub inline fn secrets_have_their_owners(before: State, after: State) -> Bool {
  cups_do = after.odd_cups.all_changes(before.odd_cups, (key, _, cups) => {
    cups is none or cups?.owner == key.0
  })

  cups_do and after.picks.all_changes(before.picks, (key, _, pick) => {
    pick is none or pick?.owner == key.1
  })
}

spec fn has_counted_trays(db: State) -> Bool {
  every key: SeatKey {
    if db.seats.row(key) is some(seat) {
      db.sessions.row(key.0) is some(session) and seat.tray <= session.last_tray
    }
  }
}

// Every seat has a session, which counts its tray as given out. That count never goes down.
pub inline fn trays_are_counted(before: State, after: State) -> Bool {
  seats_are = after.seats.all_changes(before.seats, (key, _, new_seat) => {
    seat = new_seat else return true
    after.sessions.get(key.0) is some(session) and seat.tray <= session.last_tray
  })

  seats_are and after.sessions.all_changes(before.sessions, (id, old_session, new_session) => {
    match (old_session, new_session) {
      (some(was), some(now)) => now.last_tray >= was.last_tray
      (some(_), none) => after.seats.count_under(id) == 0
      (none, _) => true
    }
  })
}

pub spec fn has_no_shared_trays(db: State) -> Bool {
  every one: SeatKey {
    every other: SeatKey {
      tray = db.seats.row(one)?.tray
      if one.0 == other.0 and tray is not none and db.seats.row(other)?.tray == tray {
        one == other
      }
    }
  }
}

pub inline fn trays_are_not_shared(before: State, after: State) -> Bool {
  // Every seat is new at a start. A proof can follow this walk, but not the loop in the closure
  // below.
  if before.seats.size() == 0 { return all_trays_differ(after) }
  after.seats.all_changes(before.seats, (key, _, new_seat) => {
    seat = new_seat else return true
    is_only_holder(after, key, seat.tray)
  })
}

fn all_trays_differ(db: State) -> Bool {
  claim if result { has_no_shared_trays(db) }

  db.seats.all().to_list().all(((key, seat)) => is_only_holder(db, key, seat.tray))
}

fn is_only_holder(db: State, key: SeatKey, tray: Int) -> Bool {
  claim result == every other: SeatKey {
    if other.0 == key.0 and db.seats.row(other)?.tray == tray { other == key }
  }

  db.seats.keys_in(:under(key.0)).all(other => other == key or db.seats.get(other)?.tray != tray)
}

spec fn has_sessions_for_taken_off(db: State) -> Bool {
  every key: SeatKey {
    if db.taken_off.row(key) is not none { db.sessions.row(key.0) is not none }
  }
}

pub inline fn taken_off_have_sessions(before: State, after: State) -> Bool {
  rows_do = after.taken_off.all_changes(before.taken_off, (key, _, row) => {
    row is none or after.sessions.has(key.0)
  })

  rows_do and after.sessions.all_changes(before.sessions, (id, _, session) => {
    session is not none or after.taken_off.count_under(id) == 0
  })
}

// A change to a session can't break this, since `rules` lets no closed one change.
pub fn studies_hold_matching_sessions(before: State, after: State) -> Bool {
  after.studies.all_changes(before.studies, (_, _, new_study) => {
    study = new_study else return true
    study.sessions.all(held => {
      is_closed_like(after.sessions.get(held), after.sessions.get(study.sessions[0]))
    })
  })
}

// Whether a session is closed, and has the ladder and the two waters of another.
pub fn is_closed_like(session: Session?, other_session: Session?) -> Bool {
  (some(one), some(other)) = (session, other_session) else return false
  one.stage is :closed and are_alike(one.plan, other.plan)
}

pub fn are_alike(plan: Plan, other: Plan) -> Bool {
  plan.ladder == other.ladder
    and unicode.name_key(plan.usual_water.name) == unicode.name_key(other.usual_water.name)
    and unicode.name_key(plan.new_source.name) == unicode.name_key(other.new_source.name)
}
