// The pouring sheet, which tells a session's technicians where each tray's blends go.
import calls { Seen }
import fields
import server/backend { After, Staff, Tx, User }
import server/private_rows { Private }
import ../share/threshold { Cup }
import ./access
import ./account
import ./bench { Setup }
import ./invariants
import ./panel
import ./seats
import ./state { database, OddCups, SeatKey, State }

pub data Tray { key number: Int, name: Text, odd_cups: List<Cup> }

pub Tray is fields.Fields

pub data Sheet { setup: Setup, trays: List<Tray> }

spec fn is_tray_of(tray: Tray, db: State, id: Str, person: Str) -> Bool {
  db.seats.row((id, person))?.tray == tray.number
    and tray.name == account.name_of(db, person)
    and access.are_served_cups(tray.odd_cups, db, id, person)
}

export query of(staff: Staff, db: State, id: Text) -> Sheet {
  // Each tray is poured with the cups that its panelist will be scored against.
  claim if succeeds {
    (trays, panelists) = (result.trays, seats.in_order(db, id))
    trays.size == panelists.size
      and every i in 0..trays.size { is_tray_of(trays[i], db, id, panelists[i].person) }
  }

  claim if succeeds {
    db.sessions.row(id) is some(saved)
      and db.numbers.row(id) == result.setup.number
      and result.setup.sheet_version == saved.sheet_version
      and result.setup.plan == saved.plan
  }

  session = access.session_to_run(db, staff.id, id)
  trays = seats.in_order(db, id).map(seated => {
    odd_cups = access.odd_cups(db, User.of_staff(staff), id, seated.person)
      else panic("the crew can see every tray")
    Tray {
      number: seated.tray,
      name: account.name_of(db, seated.person),
      odd_cups: odd_cups[..session.plan.ladder.size],
    }
  })

  Sheet { setup: bench.setup_of(db, id, session), trays }
}

// Draws every tray's cups again, for when a panelist may have seen the sheet.
export mutation reshuffle(_: Staff, seen: Seen<Setup>) -> After<Reshuffle, ()> {
  // Each tray has a draw of its own.
  claim if succeeds {
    result.value.draws.map(it => some(it)) == panel.draw_odd_cups.calls.map(draw => draw.result)
  }

  trays = database.state().seats.count_under(seen.value.id)
  After(Reshuffle { seen, draws: List.filled_by(trays, _ => panel.draw_odd_cups()) })
}

data Reshuffle { seen: Seen<Setup>, draws: List<OddCups> }

Reshuffle is backend.Change {
  fn save(self, _: Staff, edit db: State, edit tx: Tx) {
    // Each tray is given the draw that was made for it.
    claim if succeeds {
      every i, key in (old db).seats.keys_in(:under(@seen.value.id)) {
        access.saved_cups(db, key.0, key.1) == @draws.get(i)
      }
    }

    id = @seen.value.id
    var session = access.session_to_run(db, tx.user_id, id)
    if session.stage is not :preparing {
      fail calls.invalid("The cups can't be reshuffled now that the session is open.")
    }

    @seen.check_unchanged(bench.setup_of(db, id, session))
    keys = db.seats.keys_in(:under(id))
    for index, key in keys {
      invariant every i in 0..index { access.saved_cups(db, id, keys[i].1) == @draws.get(i) }
      invariant every other: SeatKey {
        other.0 == id or identical(db.odd_cups.row(other), (old db).odd_cups.row(other))
      }

      invariant if invariants.is_sound(old db) { invariants.is_sound(db) }

      odd_cups = @draws.get(index) else fail calls.invalid("The panel has just changed. Try again.")
      db.odd_cups.put(key, Private(id, odd_cups))
    }

    session.sheet_version += 1
    db.sessions.put(id, session)
  }
}
