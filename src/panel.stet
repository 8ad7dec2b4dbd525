// How technicians choose a session's panel. Each panelist gets a numbered tray, with its own order
// of cups, so that watching a neighbour doesn't help.
import calls
import server/backend { After, Staff, Tx }
import server/private_rows { Private }
import ../share/blend { max_rounds }
import ../share/threshold { Cup }
import ./access
import ./account
import ./invariants
import ./state { database, OddCups, Seat, SeatKey, Session, State }

pub data Candidate { id: Text, name: Text, email: Text }

// The people who could be added to this session's panel.
export query candidates(staff: Staff, id: Text) -> List<Candidate> {
  db = database.state()
  session = access.session_to_run(db, staff.id, id)
  database.members()
    .list().items
    .filter(member => {
      not (member.disabled or session.crew.has(member.id) or db.seats.has((id, member.id)))
    })
    .map(member => Candidate {
      id: member.id,
      name: account.name_of(db, member.id),
      email: member.name,
    })
}

// Every cup is as likely as the others in every round, so no round gives another away.
pub fn draw_odd_cups() -> OddCups {
  // Each round has a draw of its own, of one in three, and nothing else decides its cup.
  claim before Random.below(choices) { choices == 3 }
  claim result.map(cup => some(Int(cup))) == Random.below.calls.map(draw => draw.result)

  var cups = List<Cup>()
  for _ in 0..max_rounds { cups.push(Cup.all[Random.below(Cup.all.size)]) }
  cups
}

// A transaction can't draw random numbers, so they're drawn here and saved by Seating. Returns
// the new trays of those who were put back, which have to be poured anew.
export mutation add(_: Staff, id: Text, people: List<Text>) -> After<Seating, List<Int>> {
  // Each tray has a draw of its own.
  claim if succeeds {
    result.value.newcomers.map(it => some(it.1)) == draw_odd_cups.calls.map(draw => draw.result)
  }

  After(Seating { id, newcomers: people.map(person => (copy person, draw_odd_cups())) })
}

pub data Seating { id: Text, newcomers: List<(Text, OddCups)> }

spec fn has_own_draws(newcomers: [(Text, OddCups)], before: State, after: State, id: Str) -> Bool {
  every person: Text {
    if before.seats.row((id, person)) is none and after.seats.row((id, person)) is not none {
      any newcomer in newcomers {
        newcomer.0 == person and access.saved_cups(after, id, person) == newcomer.1
      }
    }
  }
}

// Whether none of them has a tray yet, and none is listed twice.
pub spec fn are_all_new(newcomers: [(Text, OddCups)], db: State, id: Str) -> Bool {
  every i in 0..newcomers.size {
    db.seats.row((id, newcomers[i].0)) is none
      and every j in 0..i { newcomers[j].0 != newcomers[i].0 }
  }
}

// Whether they have the trays that follow `last_tray`, in order, each with its own draw.
spec fn are_seated_in_turn(
  newcomers: [(Text, OddCups)],
  db: State,
  id: Str,
  last_tray: Int,
) -> Bool {
  every i in 0..newcomers.size {
    db.seats.row((id, newcomers[i].0))?.tray == last_tray + i + 1
      and access.saved_cups(db, id, newcomers[i].0) == newcomers[i].1
  }
}

spec fn is_put_back(key: SeatKey, before: State, after: State) -> Bool {
  before.taken_off.row(key) is not none
    and before.seats.row(key) is none
    and after.seats.row(key) is not none
}

spec fn are_trays_put_back(trays: [Int], before: State, after: State, id: Str) -> Bool {
  has_each = every person: Text {
    if is_put_back((id, person), before, after) and after.seats.row((id, person)) is some(seat) {
      trays.has(seat.tray)
    }
  }

  has_each and every tray in trays {
    any person: Text {
      is_put_back((id, person), before, after) and after.seats.row((id, person))?.tray == tray
    }
  }
}

// Whether nothing has changed but this session, its seats and its cups.
pub spec fn differ_only_in(id: Str, before: State, after: State) -> Bool {
  identical(after, State {
    ..before,
    sessions: after.sessions,
    seats: after.seats,
    odd_cups: after.odd_cups,
  })
    and after.sessions.differs_only_at(before.sessions, id)
    and every key: SeatKey {
      key.0 == id
        or (identical(after.seats.row(key), before.seats.row(key))
          and identical(after.odd_cups.row(key), before.odd_cups.row(key)))
    }
}

pub Seating is backend.Change {
  fn save(self, _: Staff, edit db: State, edit tx: Tx) -> List<Int> {
    // A fair choice is never refused.
    claim if (old db).sessions.row(@id) is some(was)
        and was.stage is not :closed
        and was.crew.has(tx.user_id)
        and @newcomers.all(
          it => (old tx).members.get(it.0)?.disabled == false and not was.crew.has(it.0)
        ) {
      succeeds
    }

    // Each new tray is given a draw that was made for its panelist.
    claim if succeeds { has_own_draws(@newcomers, old db, db, @id) }
    claim if succeeds and are_all_new(@newcomers, old db, @id) {
      (old db).sessions.row(@id) is some(was)
        and are_seated_in_turn(@newcomers, db, @id, was.last_tray)
    }

    // Nobody else is seated, and nothing else changes.
    claim if succeeds {
      every person: Text {
        if db.seats.row((@id, person)) is not none {
          (old db).seats.row((@id, person)) is not none or @newcomers.any(it => it.0 == person)
        }
      }
    }

    claim if succeeds {
      differ_only_in(@id, old db, db)
        and (old db).sessions.row(@id) is some(was)
        and db.sessions.row(@id) is some(now)
        and now == Session {
          ..was,
          last_tray: now.last_tray,
          sheet_version: was.sheet_version + if result.is_empty() { 0 } else { 1 },
        }
    }

    // The reply has the trays of those who were put back, and no others.
    claim if succeeds { are_trays_put_back(result, old db, db, @id) }

    var session = access.session_to_run(db, tx.user_id, @id)
    var to_pour_anew = List<Int>()
    spec last_before = session.last_tray
    for done, (person, odd_cups) in @newcomers {
      // Trays that were there are left alone, and each new one has a later number.
      invariant every key: SeatKey {
        (old db).odd_cups.row(key) is none
          or identical(db.odd_cups.row(key), (old db).odd_cups.row(key))
      }

      invariant has_own_draws(@newcomers, old db, db, @id)
      invariant are_trays_put_back(to_pour_anew, old db, db, @id)
      invariant session.last_tray >= last_before
      invariant every key: SeatKey {
        identical(db.seats.row(key), (old db).seats.row(key))
          or ((old db).seats.row(key) is none
            and key.0 == @id
            and db.seats.row(key) is some(seat)
            and last_before < seat.tray <= session.last_tray)
      }

      invariant every other: Text {
        if db.seats.row((@id, other)) is not none {
          (old db).seats.row((@id, other)) is not none
            or any i in 0..done { @newcomers[i].0 == other }
        }
      }

      invariant if are_all_new(@newcomers, old db, @id) {
        session.last_tray == last_before + done
          and are_seated_in_turn(@newcomers[..done], db, @id, last_before)
      }

      invariant if invariants.is_sound(old db) { invariants.has_no_shared_trays(db) }
      invariant if invariants.is_sound(old db) { invariants.has_cups_for_each_seat(db) }
      invariant if invariants.is_sound(old db) { invariants.has_right_owners(db) }

      // A colleague may have just added them, and poured their tray.
      if db.seats.has((@id, person)) { continue }
      if tx.members.get(person)?.disabled != false {
        fail calls.invalid("Someone that you chose no longer has an account.")
      }

      if session.crew.has(person) {
        fail calls.invalid(
          "{account.name_of(db, person)} runs this session, so can't be on its panel."
        )
      }

      session.last_tray += 1
      db.seats.insert((@id, person), Seat { tray: session.last_tray })
      db.odd_cups.insert((@id, person), Private(@id, odd_cups))
      if db.taken_off.has((@id, person)) { to_pour_anew.push(session.last_tray) }
    }

    if not to_pour_anew.is_empty() { session.sheet_version += 1 }
    db.sessions.put(@id, session)
    to_pour_anew
  }
}

// `tray` is the one that the technician was told won't be used.
export mutation remove(_: Staff, edit db: State, edit tx: Tx, id: Text, person: Text, tray: Int) {
  // No other tray is taken away, since it may have been poured.
  claim every key: SeatKey {
    if (old db).seats.row(key) is some(seat) and (key.0, key.1, seat.tray) != (id, person, tray) {
      db.seats.row(key) == seat
    }
  }

  // It makes no new version of the sheet.
  claim identical(db.sessions, (old db).sessions)

  _ = access.session_to_run(db, tx.user_id, id)
  seat = db.seats.get((id, person)) else return
  if seat.tray != tray {
    fail calls.invalid(
      "{account.name_of(db, person)} now has tray {seat.tray}, so wasn't taken off."
    )
  }

  if db.picks.has((id, person, 0)) {
    fail calls.invalid("{account.name_of(db, person)} has started tasting, so stays on the panel.")
  }

  db.seats.remove((id, person))
  db.odd_cups.remove((id, person))
  db.taken_off.put((id, person), ())
}
