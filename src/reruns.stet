// How a technician runs a closed session again, with the same plan and panel but new cups.
import time
import server/backend { After, Staff, Tx }
import ../share/plan { Plan }
import ./access
import ./bench
import ./panel { Seating }
import ./state { database, OddCups, Session, State }

// The new session, and who is missing from its panel.
pub data Rerun {
  id: Text,
  lost_accounts: List<Text>,  // the names of those whose accounts are disabled or gone
  is_runner_left_off: Bool,   // Whoever runs a session sees its cups, so can't be on its panel.
}

// `today` comes from the page, since the server doesn't know where the technician is.
export mutation start(_: Staff, id: Text, today: time.Date) -> After<Copying, Rerun> {
  // Once it's closed its panel can't grow, so these draws will be enough when they're saved.
  db = database.state()
  _ = access.session_to_run_again(db, id)
  draws = List.filled_by(db.seats.count_under(id), _ => panel.draw_odd_cups())
  After(Copying { old_id: id, today, draws })
}

data Copying { old_id: Text, today: time.Date, draws: List<OddCups> }

Copying is backend.Change {
  fn save(self, staff: Staff, edit db: State, edit tx: Tx) -> Rerun {
    plan = Plan { ..access.session_to_run_again(db, @old_id).plan, day: @today }
    old_panel = bench.panelists(db, @old_id)
    lost = old_panel.filter(it => not has_account(tx, it.id))
    kept = old_panel.filter(it => has_account(tx, it.id) and it.id != tx.user_id)

    id = tx.new_id()
    db.sessions.insert(id, Session { plan, crew: [tx.user_id] })
    newcomers = List.filled_by(kept.size, i => (copy kept[i].id, copy @draws[i]))
    Seating { id, newcomers }.save(staff, edit db, edit tx)

    Rerun {
      id,
      lost_accounts: lost.map(it => it.name),
      is_runner_left_off: db.seats.has((@old_id, tx.user_id)),
    }
  }
}

fn has_account(tx: Tx, person: Str) -> Bool { tx.members.get(person)?.disabled == false }
