// How the saved rows agree with one another. `State.invariants` tests these after every change, and
// on all the rows when a new release starts. The proof of `is_sound` needs them to be inline.
import ./state { SeatKey, State }

// What the screens take for granted. It's true whenever the invariants have passed.
pub spec fn is_sound(db: State) -> Bool { has_cups_for_each_seat(db) and has_right_owners(db) }

pub proof fn a_new_server_is_sound() { claim is_sound(State {}) }

spec fn has_cups_for_each_seat(db: State) -> Bool {
  every key: SeatKey {
    (db.seats.row(key) is none) == (db.odd_cups.row(key) is none)
  }
}

// This could be broken from either side, and by adding a row or by removing one.
pub inline fn seats_and_cups_go_together(before: State, after: State) -> Bool {
  seats_match = after.seats.all_changes(before.seats, (key, _, seat) => {
    (seat is not none) == after.odd_cups.has(key)
  })

  seats_match and after.odd_cups.all_changes(before.odd_cups, (key, _, cups) => {
    (cups is not none) == after.seats.has(key)
  })
}

spec fn has_right_owners(db: State) -> Bool {
  cups_do = every key: SeatKey {
    if db.odd_cups.row(key) is some(cups) { cups.owner == key.0 }
  }

  cups_do and every key: (Text, Text, Int) {
    if db.picks.row(key) is some(pick) { pick.owner == key.1 }
  }
}

// access.stet can't open a row that has some other owner.
pub inline fn secrets_have_their_owners(before: State, after: State) -> Bool {
  cups_do = after.odd_cups.all_changes(before.odd_cups, (key, _, cups) => {
    cups is none or cups?.owner == key.0
  })

  cups_do and after.picks.all_changes(before.picks, (key, _, pick) => {
    pick is none or pick?.owner == key.1
  })
}
