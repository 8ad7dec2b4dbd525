// How a technician runs a closed session again, with the same plan and panel but new cups.
import time
import server/backend { After, Staff, Tx }
import ../share/plan { Plan }
import ./access
import ./account
import ./invariants
import ./panel { has_account }
import ./seats { Newcomer, Seated }
import ./sessions
import ./state { database, OddCups, State }

// The new session, and who is missing from its panel.
pub data Rerun {
  id: Text,
  lost_accounts: List<Text>,  // the names of those whose accounts are disabled or gone
  is_runner_left_off: Bool,   // Whoever runs a session sees its cups, so can't be on its panel.
}

// `today` comes from the page, since the server doesn't know where the technician is.
export mutation start(_: Staff, id: Text, today: time.Date) -> After<Copying, Rerun> {
  claim if succeeds { result.value.old_id == id and result.value.today == today }

  // Each tray has a draw of its own, and nothing else decides its cups.
  claim if succeeds {
    result.value.draws.map(it => some(it)) == panel.draw_odd_cups.calls.map(draw => draw.result)
  }

  // Once it's closed its panel can't grow, so these draws will be enough when they're saved.
  db = database.state()
  _ = access.closed_session(db, id, :run_again)
  draws = List.filled_by(db.seats.count_under(id), _ => panel.draw_odd_cups())
  After(Copying { old_id: id, today, draws })
}

data Copying { old_id: Text, today: time.Date, draws: List<OddCups> }

spec fn stays(tx: Tx, person: Str) -> Bool {
  person != tx.user_id and tx.members.get(person) is some(member) and not member.disabled
}

Copying is backend.Change {
  fn save(self, _: Staff, edit db: State, edit tx: Tx) -> Rerun {
    claim succeeds == ((old db).sessions.row(@old_id)?.stage == :closed)

    // It makes one new session, and leaves every other and every study as it was.
    claim if succeeds {
      (old db).sessions.row(result.id) is none and seats.differ_only_in(result.id, old db, db)
    }

    // It has a closed session's plan, but for the date, and the first version of the sheet. Just
    // the caller runs it.
    claim if succeeds {
      (old db).sessions.row(@old_id) is some(was)
        and was.stage is :closed
        and db.sessions.row(result.id) is some(now)
        and now.plan == Plan { ..was.plan, day: @today }
        and now.stage is :preparing
        and now.sheet_version == 1
        and now.crew == [tx.user_id]
    }

    // Its panel is the old one, less the caller and anyone without an account.
    claim if succeeds and invariants.is_sound(old db) {
      every person: Text {
        (db.seats.row((result.id, person)) is not none)
          == ((old db).seats.row((@old_id, person)) is not none and stays(old tx, person))
      }
    }

    // They have trays from 1 in the old order, and each has the cups that were drawn for that tray.
    claim if succeeds and invariants.is_sound(old db) {
      every i, seated in seats.in_order(old db, @old_id).filter(it => stays(old tx, it.person)) {
        db.seats.row((result.id, seated.person))?.tray == i + 1
          and access.saved_cups(db, result.id, seated.person) == @draws.get(i)
      }
    }

    // Nobody is left off without a word.
    claim if succeeds {
      every it in seats.in_order(old db, @old_id) {
        stays(old tx, it.person)
          or result.lost_accounts.has(account.name_of(old db, it.person))
          or (it.person == tx.user_id and result.is_runner_left_off)
      }
    }

    // The proof of `State.invariants` needs this.
    claim if succeeds and invariants.is_sound(old db) { invariants.is_sound(db) }

    plan = Plan { ..access.closed_session(db, @old_id, :run_again).plan, day: @today }
    kept = kept_panel(db, tx, @old_id)
    lost_accounts = names_without_accounts(db, tx, @old_id)

    id = sessions.save_new(edit db, edit tx, plan)
    newcomers =
      List.filled_by(kept.size, i => Newcomer { person: kept[i].person, odd_cups: @draws[i] })

    seats.add(edit db, id, newcomers)
    Rerun { id, lost_accounts, is_runner_left_off: db.seats.has((@old_id, tx.user_id)) }
  }
}

// Those on a session's panel who can be on the caller's new one, in the order of their trays.
fn kept_panel(db: State, tx: Tx, id: Str) -> List<Seated> {
  claim identical(result, seats.in_order(db, id).filter(it => stays(tx, it.person)))
  claim result.all_distinct(it => it.person)
  claim every it in result {
    db.seats.row((id, it.person)) is not none and stays(tx, it.person)
  }

  claim every person: Text {
    if db.seats.row((id, person)) is not none and stays(tx, person) {
      any it in result { it.person == person }
    }
  }

  seats.in_order(db, id).filter(it => has_account(tx, it.person) and it.person != tx.user_id)
}

fn names_without_accounts(db: State, tx: Tx, id: Str) -> List<Text> {
  claim every it in seats.in_order(db, id) {
    has_account(tx, it.person) or result.has(account.name_of(db, it.person))
  }

  seats.in_order(db, id)
    .filter(it => not has_account(tx, it.person))
    .map(it => account.name_of(db, it.person))
}
