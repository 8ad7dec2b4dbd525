// How technicians plan a session, and take it from one stage to the next.
import calls { Edit, Seen }
import fields
import time
import server/backend { Staff, Tx }
import ../share/plan { Plan, Stage }
import ./access
import ./account
import ./bench { Setup }
import ./numbering
import ./state { Session, State }

pub data Listing {
  key id: Text,
  number: Int,
  title: Text,
  day: time.Date,
  stage: Stage,
  run_by: Text,
}

pub Listing is fields.Fields

export query list(_: Staff, db: State) -> List<Listing> {
  db.sessions.all().reversed().map(row => listing(db, row.key(), row.value()))
}

pub fn listing(db: State, id: Str, session: Session) -> Listing {
  Listing {
    id,
    number: numbering.number_of(db, id),
    title: session.plan.title,
    day: session.plan.day,
    stage: session.stage,
    run_by: account.names_of(db, session.crew),
  }
}

export mutation create(_: Staff, edit db: State, edit tx: Tx, plan: Plan) -> Text {
  save_new(edit db, edit tx, plan)
}

// Saves a session that the caller runs, and returns its id.
pub fn save_new(edit db: State, edit tx: Tx, plan: Plan) -> Text {
  id = tx.new_id()
  db.sessions.insert(id, Session { plan, crew: [tx.user_id] })
  numbering.give_next(edit db, id)
  id
}

export query plan_to_edit(staff: Staff, db: State, id: Text) -> Setup {
  bench.setup_of(db, id, access.session_to_run(db, staff.id, id))
}

spec fn is_mixed_alike(was: Plan, now: Plan) -> Bool {
  now.ladder == was.ladder
    and now.usual_water.name == was.usual_water.name
    and now.new_source.name == was.new_source.name
}

export mutation change_plan(
  _: Staff,
  edit db: State,
  edit tx: Tx,
  id: Text,
  change: Edit<Plan>,
) -> Plan {
  // A save makes one new version of the sheet if trays would be mixed differently, and else none.
  claim if succeeds {
    (old db).sessions.row(id) is some(was)
      and db.sessions.row(id) is some(now)
      and now.plan == result
      and now.sheet_version
        == was.sheet_version + if is_mixed_alike(was.plan, now.plan) { 0 } else { 1 }
  }

  var session = access.session_to_run(db, tx.user_id, id)
  plan = change.over(session.plan)
  has_new_ladder = plan.ladder != session.plan.ladder

  // A corrected spelling can't be told from another source, so any change to a name counts.
  has_new_water = plan.usual_water.name != session.plan.usual_water.name
    or plan.new_source.name != session.plan.new_source.name
  if has_new_ladder or has_new_water {
    if session.stage is not :preparing {
      part = if has_new_ladder { "ladder" } else { "waters' names" }
      fail calls.invalid("The {part} can't change now that the session is open.")
    }

    session.sheet_version += 1
  }

  db.sessions.put(id, Session { ..session, plan })
  plan
}

// There's no way to leave a crew, since nobody can forget the correct cups.
export mutation join_crew(_: Staff, edit db: State, edit tx: Tx, id: Text) {
  var session = access.session_to_join(db, tx.user_id, id)
  if session.crew.has(tx.user_id) { return }
  session.crew.push(tx.user_id)
  db.sessions.put(id, session)
}

export mutation open(_: Staff, edit db: State, edit tx: Tx, seen: Seen<Setup>) {
  // Whoever is told that it's open has seen the sheet that its picks will be scored against.
  claim if succeeds {
    db.sessions.row(seen.value.id) is some(saved)
      and saved.stage is :open
      and db.numbers.row(seen.value.id) == seen.value.number
      and saved.sheet_version == seen.value.sheet_version
  }

  id = seen.value.id
  session = access.session_to_run(db, tx.user_id, id)
  setup = bench.setup_of(db, id, session)
  if session.stage is :open {
    // A colleague got there first, which is fine if nothing else has changed.
    return seen.check_unchanged(
      Setup { ..setup, stage: seen.value.stage },
      message: "Someone else has changed this session and opened it. Check the trays against the pouring sheet.",
    )
  }

  seen.check_unchanged(setup)
  if db.seats.count_under(id) == 0 { fail calls.invalid("Put someone on the panel first.") }
  db.sessions.put(id, Session { ..session, stage: :open })
}

export mutation close(_: Staff, edit db: State, edit tx: Tx, seen: Seen<Setup>) {
  id = seen.value.id
  session = access.session_to_run(db, tx.user_id, id)
  if session.stage is :preparing { fail calls.invalid("This session hasn't been opened.") }
  seen.check_unchanged(bench.setup_of(db, id, session))
  db.sessions.put(id, Session { ..session, stage: :closed })
}

export mutation delete(_: Staff, edit db: State, edit tx: Tx, seen: Seen<Setup>) {
  id = seen.value.id
  seen.check_unchanged(bench.setup_of(db, id, access.session_to_run(db, tx.user_id, id)))
  if db.picks.count_under(id) > 0 {
    fail calls.invalid("People have started tasting, so this session can't be deleted.")
  }

  _ = db.seats.remove_range(:under(id))
  _ = db.odd_cups.remove_range(:under(id))
  _ = db.taken_off.remove_range(:under(id))
  db.sessions.remove(id)
}
