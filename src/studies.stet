// How technicians keep studies. Any of them can change any study.
import calls { Edit, Seen }
import fields
import unicode
import server/backend { Staff, Tx }
import ../share/advice { Limit }
import ../share/blend { Blend }
import ../share/plan { Name, Plan, Water }
import ./access
import ./invariants { is_closed_like }
import ./sessions { Listing }
import ./state { SessionIds, State, Study }

pub data StudyListing { key id: Text, title: Text, new_source: Text, sessions: Int }

pub StudyListing is fields.Fields

export query list(_: Staff, db: State) -> List<StudyListing> {
  db.studies.all().reversed().map(row => {
    study = row.value()
    StudyListing {
      id: row.key(),
      title: study.title,
      new_source: plan_of(db, by_date(db, study)[0]).new_source.name,
      sessions: study.sessions.size,
    }
  })
}

// The ids of a study's sessions. Those of one day stay in the order that they were planned.
pub fn by_date(db: State, study: Study) -> List<Text> {
  claim is_permutation(result, study.sessions)

  study.sessions.sorted_by(id => db.sessions.get(id)?.plan.day else panic("it's never deleted"))
}

// The plan of a session that's in a study.
pub fn plan_of(db: State, session_id: Str) -> Plan {
  claim db.sessions.row(session_id) is some(saved)
    and saved.stage is :closed
    and result == saved.plan

  session = db.sessions.get(session_id) else panic("a closed session is never deleted")
  if session.stage is not :closed { panic("a study holds only closed sessions") }
  session.plan
}

export mutation start(_: Staff, edit db: State, edit tx: Tx, session_id: Text) -> Text {
  claim succeeds == ((old db).sessions.row(session_id)?.stage == :closed)

  plan = access.closed_session(db, session_id, :study).plan
  id = tx.new_id()
  db.studies.insert(id, Study {
    title: plan.title,
    proposed: plan.proposed,
    limit: 25,
    sessions: [session_id],
  })

  id
}

// ## Its sessions

// Returns how a session's plan differs from a study's, or none if they can be combined.
fn mismatch(db: State, study: Study, plan: Plan) -> Text? {
  claim db.sessions.row(study.sessions[0]) is some(first)
    and (result is none) == invariants.are_alike(plan, first.plan)

  held = plan_of(db, study.sessions[0])
  if plan.ladder != held.ladder { return "ladder" }
  if not is_same_water(plan.usual_water, held.usual_water) { return "usual water" }
  if not is_same_water(plan.new_source, held.new_source) { return "new source" }
  none
}

fn is_same_water(one: Water, other: Water) -> Bool {
  unicode.name_key(one.name) == unicode.name_key(other.name)
}

// The sessions that could be added to this study, by date.
export query candidates(_: Staff, db: State, id: Text) -> List<Listing> {
  study = access.study(db, id)
  db.sessions.all()
    .to_list()
    .filter(((session_id, session)) => {
      session.stage is :closed
        and not study.sessions.has(session_id)
        and mismatch(db, study, session.plan) is none
    })
    .map(((session_id, session)) => sessions.listing(db, session_id, session))
    .sorted_by(listing => listing.day)
}

export mutation add_sessions(_: Staff, edit db: State, id: Text, session_ids: List<Text>) {
  // They're accepted just if they're all closed and match, and then join those that it had.
  claim succeeds
    == ((old db).studies.row(id) is some(was) and every added in session_ids {
      is_closed_like((old db).sessions.row(added), (old db).sessions.row(was.sessions[0]))
    })

  claim if succeeds {
    (old db).studies.row(id) is some(was)
      and db.studies.row(id) is some(now)
      and now == Study { ..was, sessions: now.sessions }
      and every held: Text {
        now.sessions.has(held) == (was.sessions.has(held) or session_ids.has(held))
      }
  }

  study = access.study(db, id)
  for session_id in session_ids {
    if mismatch(db, study, access.closed_session(db, session_id, :study).plan) is some(part) {
      fail calls.invalid("That session's {part} isn't the same as this study's.")
    }
  }

  db.studies.put(id, Study { ..study, sessions: joined(study.sessions, session_ids) })
}

fn joined(held: SessionIds, added: [Text]) -> SessionIds {
  claim every id: Text { result.has(id) == (held.has(id) or added.has(id)) }

  var ids: List<Text> = copy held
  for done, id in added {
    invariant every other: Text {
      ids.has(other) == (held.has(other) or added[..done].has(other))
    }

    if not ids.has(id) { ids.push(id) }
  }

  ids.sorted()  // allow(slow-guard): a study has few sessions
}

export mutation remove_session(_: Staff, edit db: State, id: Text, session_id: Text) {
  claim succeeds
    == ((old db).studies.row(id) is some(was) and was.sessions.any(held => held != session_id))
  claim if succeeds {
    (old db).studies.row(id) is some(was)
      and db.studies.row(id) is some(now)
      and now == Study { ..was, sessions: now.sessions }
      and every held: Text {
        now.sessions.has(held) == (was.sessions.has(held) and held != session_id)
      }
  }

  study = access.study(db, id)
  others = study.sessions.filter(held => held != session_id)
  if others.is_empty() {
    fail calls.invalid("A study needs a session, so its last can't be removed.")
  }

  // allow(slow-guard): a study has few sessions
  db.studies.put(id, Study { ..study, sessions: others })
}

// ## Its settings
// Each of these three is saved by itself, so that it can't clash with a change to another.

export mutation rename(_: Staff, edit db: State, id: Text, change: Edit<Name>) -> Name {
  claim if succeeds {
    (old db).studies.row(id) is some(was) and db.studies.row(id) == Study { ..was, title: result }
  }

  study = access.study(db, id)
  title = change.over(study.title)
  db.studies.put(id, Study { ..study, title })
  title
}

export mutation set_proposed(_: Staff, edit db: State, id: Text, change: Edit<Blend>) -> Blend {
  claim if succeeds {
    (old db).studies.row(id) is some(was)
      and db.studies.row(id) == Study { ..was, proposed: result }
  }

  study = access.study(db, id)
  proposed = change.over(study.proposed)
  db.studies.put(id, Study { ..study, proposed })
  proposed
}

export mutation set_limit(_: Staff, edit db: State, id: Text, change: Edit<Limit>) -> Limit {
  claim if succeeds {
    (old db).studies.row(id) is some(was) and db.studies.row(id) == Study { ..was, limit: result }
  }

  study = access.study(db, id)
  limit = change.over(study.limit)
  db.studies.put(id, Study { ..study, limit })
  limit
}

// ## Deleting it

// What a decision to delete a study rests on. If a colleague changes any of it first, that's
// refused.
pub data Outline { key id: Text, title: Name, proposed: Blend, limit: Limit, sessions: List<Text> }

pub fn outline_of(id: Str, study: Study) -> Outline {
  Outline {
    id,
    title: study.title,
    proposed: study.proposed,
    limit: study.limit,
    sessions: study.sessions,
  }
}

export mutation delete(_: Staff, edit db: State, seen: Seen<Outline>) {
  id = seen.value.id
  seen.check_unchanged(outline_of(id, access.study(db, id)))
  db.studies.remove(id)
}
