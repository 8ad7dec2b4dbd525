// Who is on a session's panel, and how each of them is given a tray.
import server/private_rows { Private }
import ./access
import ./invariants
import ./state { OddCups, Seat, SeatKey, Session, State }

pub data Seated { person: Text, tray: Int }

// A session's panel, in the order of their trays.
pub fn in_order(db: State, id: Str) -> List<Seated> {
  // It has everyone on the panel just once, with their own tray.
  claim result.size == db.seats.count_in(:under(id))
  claim every person: Text {
    if db.seats.row((id, person)) is not none {
      any it in result { it.person == person }
    }
  }

  claim every it in result { db.seats.row((id, it.person))?.tray == it.tray }
  claim result.all_distinct(it => it.person)
  claim every i in 1..result.size { result[i - 1].tray <= result[i].tray }

  keys = db.seats.keys_in(:under(id))
  panel = keys.map(key => Seated { person: key.1, tray: db.seats.get(key)?.tray else never })
  prove every person: Text {
    if db.seats.row((id, person)) is not none { keys.has((id, person)) }
  }

  prove every key in keys {
    any it in panel { it.person == key.1 }
  }

  prove panel.all_distinct(it => it.person)
  proof permutation_distinct(panel.sorted_by(it => it.tray), panel, it => it.person)
  panel.sorted_by(it => it.tray)
}

// ## Seating people

// Someone to seat, and the cups that were drawn for their tray.
pub data Newcomer { person: Text, odd_cups: OddCups }

// Gives each of them the session's next tray. The caller has checked that they may have one, and
// that none has one already.
pub fn add(edit db: State, id: Str, newcomers: [Newcomer]) {
  // They have the next trays, and no other seat or cups change.
  claim (old db).sessions.row(id) is some(was)
    and are_seated_in_turn(newcomers, db, id, was.last_tray)
  claim are_only_additions(newcomers, old db, db, id)

  // The session counts those trays, and is otherwise as it was. So is everything else.
  claim (old db).sessions.row(id) is some(was)
    and db.sessions.row(id) == Session { ..was, last_tray: was.last_tray + newcomers.size }
  claim differ_only_in(id, old db, db) and identical(db.numbers, (old db).numbers)

  // So the rows still agree with one another, which the proof of `State.invariants` needs.
  claim if invariants.is_sound(old db) { invariants.is_sound(db) }

  var session = db.sessions.get(id) else panic("only a saved session has a panel")
  spec last_before = session.last_tray
  for done, newcomer in newcomers {
    // The first two claims are true of those who have been seated so far.
    invariant session.last_tray == last_before + done
    invariant are_seated_in_turn(newcomers[..done], db, id, last_before)
    invariant are_only_additions(newcomers[..done], old db, db, id)

    session.last_tray += 1
    db.seats.insert((id, newcomer.person), Seat { tray: session.last_tray })
    db.odd_cups.insert((id, newcomer.person), Private(id, newcomer.odd_cups))
  }

  db.sessions.put(id, session)
}

// Whether they have the trays that follow `last_tray`, in order, each with its own draw.
pub spec fn are_seated_in_turn(newcomers: [Newcomer], db: State, id: Str, last_tray: Int) -> Bool {
  every i in 0..newcomers.size {
    db.seats.row((id, newcomers[i].person))?.tray == last_tray + i + 1
      and access.saved_cups(db, id, newcomers[i].person) == newcomers[i].odd_cups
  }
}

// Whether every seat and its cups are as they were, unless they're new and a newcomer's.
spec fn are_only_additions(newcomers: [Newcomer], before: State, after: State, id: Str) -> Bool {
  every key: SeatKey {
    if key.0 == id and newcomers.any(it => it.person == key.1) {
      before.seats.row(key) is none and before.odd_cups.row(key) is none
    } else {
      identical(after.seats.row(key), before.seats.row(key))
        and identical(after.odd_cups.row(key), before.odd_cups.row(key))
    }
  }
}

// Whether nothing has changed but this session, its number, its seats and its cups.
pub spec fn differ_only_in(id: Str, before: State, after: State) -> Bool {
  identical(after, State {
    ..before,
    sessions: after.sessions,
    numbers: after.numbers,
    seats: after.seats,
    odd_cups: after.odd_cups,
  })
    and after.sessions.differs_only_at(before.sessions, id)
    and after.numbers.differs_only_at(before.numbers, id)
    and every key: SeatKey {
      key.0 == id
        or (identical(after.seats.row(key), before.seats.row(key))
          and identical(after.odd_cups.row(key), before.odd_cups.row(key)))
    }
}
