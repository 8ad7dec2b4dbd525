// The rules about saved data. Each compares the State before a change with the State after it, and
// `State.rules` applies them all to every change, in the order that they have here.
import ../share/plan { Plan, Stage }
import ./state { Session, State }

// Whoever is making a change.
pub data Actor { id: Text, is_technician: Bool }

// ## People's names

pub fn only_technicians_name_others(before: State, after: State, actor: Actor) -> Bool {
  actor.is_technician or after.names.all_changes(before.names, (id, _, _) => id == actor.id)
}

// Trays and picks go by account, so another name on one would hand them to another person.
pub fn only_you_change_your_name(before: State, after: State, actor: Actor) -> Bool {
  after.names.all_changes(before.names, (id, old_name, new_name) => {
    old_name is none or new_name is none or id == actor.id
  })
}

// ## A session's crew

pub fn only_crew_changes_sessions(before: State, after: State, actor: Actor) -> Bool {
  after.sessions.all_changes(before.sessions, (_, old_session, new_session) => {
    actor.is_technician and match (old_session, new_session) {
      (some(was), some(now)) => adds_nobody_else(was, now, actor)
        and (was.crew.has(actor.id) or now == Session { ..was, crew: now.crew })
      (some(was), none) => was.crew.has(actor.id)
      (none, some(now)) => now.crew.size == 1 and now.crew.has(actor.id)
      (none, none) => true
    }
  })
}

// Joining a crew rules out ever being on that panel, so nobody can do it for you.
fn adds_nobody_else(was: Session, now: Session, actor: Actor) -> Bool {
  now.crew.all(member => member == actor.id or was.crew.has(member))
}

pub fn nobody_leaves_a_crew(before: State, after: State) -> Bool {
  after.sessions.all_changes(before.sessions, (_, old_session, new_session) => {
    (some(was), some(now)) = (old_session, new_session) else return true
    was.crew.all(member => now.crew.has(member))
  })
}

// ## A session's number

// A session that was saved before there were numbers is given one later, as the server starts.
pub fn sessions_are_numbered_in_turn(before: State, after: State) -> Bool {
  have_numbers = after.sessions.all_changes(before.sessions, (id, old_session, _) => {
    old_session is not none or (after.numbers.has(id) and not before.numbers.has(id))
  })

  have_numbers and after.numbers.all_changes(before.numbers, (id, old_number, new_number) => {
    (none, some(number)) = (old_number, new_number) else return true
    after.sessions.has(id) and before.numbers.size() < number <= after.numbers.size()
  })
}

// A printed sheet can outlast its session, and mustn't pass for a later one's.
pub fn session_numbers_are_final(before: State, after: State) -> Bool {
  after.numbers.all_old_rows(before.numbers, _ => false)
}

// ## Its stages, and what opening it fixes

pub fn stages_only_advance(before: State, after: State) -> Bool {
  after.sessions.all_changes(before.sessions, (_, old_session, new_session) => {
    may_follow(old_session?.stage, new_session?.stage)
  })
}

// A session has no stage before it's planned, or after it's deleted.
table may_follow(was: Stage?, now: Stage?) -> Bool {
  some(:closed)    | _                => false
  none             | some(:preparing) => true
  none             | some(_)          => false
  some(:preparing) | some(:closed)    => false
  some(:open)      | some(:preparing) => false
  _                | _                => true
}

pub fn open_ladders_are_fixed(before: State, after: State) -> Bool {
  after.sessions.all_changes(before.sessions, (_, old_session, new_session) => {
    (some(was), some(now)) = (old_session, new_session) else return true
    was.stage is :preparing or now.plan.ladder == was.plan.ladder
  })
}

// Otherwise the results could name a water that the panel never tasted.
pub fn open_waters_keep_their_names(before: State, after: State) -> Bool {
  after.sessions.all_changes(before.sessions, (_, old_session, new_session) => {
    (some(was), some(now)) = (old_session, new_session) else return true
    was.stage is :preparing or names_same_waters(was.plan, now.plan)
  })
}

fn names_same_waters(was: Plan, now: Plan) -> Bool {
  now.usual_water.name == was.usual_water.name and now.new_source.name == was.new_source.name
}

// A latecomer can still be given a tray, and someone who never came can lose theirs.
pub fn open_trays_are_fixed(before: State, after: State) -> Bool {
  after.odd_cups.all_changes(before.odd_cups, (key, old_cups, _) => {
    before.sessions.get(key.0)?.stage == :preparing or old_cups is none or not after.seats.has(key)
  })
}

// ## Its panel and their trays

pub fn only_crew_changes_trays(before: State, after: State, actor: Actor) -> Bool {
  after.seats.all_changes(before.seats, (key, _, _) => may_run(before, after, key.0, actor))
    and after.odd_cups.all_changes(
      before.odd_cups,
      (key, _, _) => may_run(before, after, key.0, actor),
    )
}

// A session that's run again is made along with its panel, so it has no earlier row to go by.
fn may_run(before: State, after: State, id: Str, actor: Actor) -> Bool {
  session = before.sessions.get(id) else after.sessions.get(id) else return false
  actor.is_technician and session.crew.has(actor.id) and session.stage is not :closed
}

// This could be broken from either side: by seating one of the crew, or by a panelist joining it.
pub fn crew_is_not_on_panel(before: State, after: State) -> Bool {
  seats_no_crew = after.seats.all_changes(before.seats, (key, _, seat) => {
    seat is none or (after.sessions.get(key.0) is some(session) and not session.crew.has(key.1))
  })

  seats_no_crew and after.sessions.all_changes(before.sessions, (id, old_session, new_session) => {
    (some(was), some(now)) = (old_session, new_session) else return true
    now.crew.all(member => was.crew.has(member) or not after.seats.has((id, member)))
  })
}

// A number stands for cups that may already be poured. Whoever was given it later would taste
// those, and be scored against their own. `invariants.trays_are_counted` keeps `last_tray` right.
pub fn tray_numbers_are_never_reused(before: State, after: State) -> Bool {
  after.seats.all_changes(before.seats, (key, old_seat, new_seat) => {
    seat = new_seat else return true
    if old_seat is some(was) { return seat.tray == was.tray }
    if before.sessions.get(key.0) is some(session) { return seat.tray > session.last_tray }
    after.sessions.has(key.0) and seat.tray > 0  // A new session has used none.
  })
}

// ## Its sheet's version

// The version is how a technician can tell that a printed sheet, or a poured tray, is out of date.
pub fn sheet_changes_make_a_new_version(before: State, after: State) -> Bool {
  cups_do = after.odd_cups.all_changes(before.odd_cups, (key, old_cups, new_cups) => {
    if old_cups is none or new_cups is none { return true }
    (some(was), some(now)) =
      (before.sessions.get(key.0), after.sessions.get(key.0)) else return false
    now.sheet_version > was.sheet_version
  })

  cups_do and after.sessions.all_changes(before.sessions, (_, old_session, new_session) => {
    (some(was), some(now)) = (old_session, new_session) else return true
    is_mixed_alike = now.plan.ladder == was.plan.ladder and names_same_waters(was.plan, now.plan)
    now.sheet_version > was.sheet_version
      or (now.sheet_version == was.sheet_version and is_mixed_alike)
  })
}

// The rule above only sees cups that are replaced within one change.
pub fn putting_back_makes_a_new_version(before: State, after: State) -> Bool {
  seats_do = after.seats.all_changes(before.seats, (key, old_seat, new_seat) => {
    (some(was), some(now)) =
      (before.sessions.get(key.0), after.sessions.get(key.0)) else return true
    if new_seat is none { return after.taken_off.has(key) }
    old_seat is not none or not before.taken_off.has(key) or now.sheet_version > was.sheet_version
  })

  seats_do and after.taken_off.all_changes(before.taken_off, (key, _, row) => {
    if row is none { return not after.sessions.has(key.0) }
    before.seats.has(key) and not after.seats.has(key)
  })
}

// ## Picks

pub fn picks_are_made_in_turn(before: State, after: State, actor: Actor) -> Bool {
  after.picks.all_changes(before.picks, (key, _, _) => {
    (id, person, round) = key
    session = before.sessions.get(id) else return false
    person == actor.id
      and before.seats.has((id, person))
      and session.stage is :open
      and 0 <= round < session.plan.ladder.size
      and (round == 0 or before.picks.has((id, person, round - 1)))
  })
}

pub fn picks_are_final(before: State, after: State) -> Bool {
  after.picks.all_old_rows(before.picks, _ => false)
    and after.seats.all_changes(before.seats, (key, old_seat, _) => {
      old_seat is none or not after.picks.has((key.0, key.1, 0))
    })
}

// ## Studies

pub fn only_technicians_change_studies(before: State, after: State, actor: Actor) -> Bool {
  after.studies.all_changes(before.studies, (_, _, _) => actor.is_technician)
}

pub fn studies_change_no_session(before: State, after: State) -> Bool {
  after.studies.all_changes(before.studies, (_, _, _) => false)
    or (after.sessions.all_changes(before.sessions, (_, _, _) => false)
      and after.seats.all_changes(before.seats, (_, _, _) => false)
      and after.odd_cups.all_changes(before.odd_cups, (_, _, _) => false)
      and after.picks.all_changes(before.picks, (_, _, _) => false))
}
