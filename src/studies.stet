// How technicians keep studies. Any of them can change any study.
import calls { Edit, Seen }
import fields
import server/backend { Staff, Tx }
import ../share/advice { Limit }
import ../share/blend { Blend }
import ../share/plan { Name }
import ./access
import ./state { Session, State, Study }

pub data StudyListing { key id: Text, title: Text, new_source: Text, sessions: Int }

pub StudyListing is fields.Fields

export query list(_: Staff, db: State) -> List<StudyListing> {
  db.studies.all().reversed().map(row => {
    study = row.value()
    StudyListing {
      id: row.key(),
      title: study.title,
      new_source: sessions_of(db, study)[0].1.plan.new_source.name,
      sessions: study.sessions.size,
    }
  })
}

// A study's sessions and their ids, by date. Those of one day are in the order they were planned.
pub fn sessions_of(db: State, study: Study) -> List<(Text, Session)> {
  study.sessions
    .map(id => (copy id, db.sessions.get(id) else panic("a closed session is never deleted")))
    .sorted_by(((_, session)) => session.plan.day)
}

export mutation start(_: Staff, edit db: State, edit tx: Tx, session_id: Text) -> Text {
  plan = access.session_to_study(db, session_id).plan
  id = tx.new_id()
  db.studies.insert(id, Study {
    title: plan.title,
    proposed: plan.proposed,
    limit: 25,
    sessions: [session_id],
  })

  id
}

// Each of these three is saved by itself, so that it can't clash with a change to another.

export mutation rename(_: Staff, edit db: State, id: Text, change: Edit<Name>) -> Name {
  study = access.study(db, id)
  title = change.over(study.title)
  db.studies.put(id, Study { ..study, title })
  title
}

export mutation set_proposed(_: Staff, edit db: State, id: Text, change: Edit<Blend>) -> Blend {
  study = access.study(db, id)
  proposed = change.over(study.proposed)
  db.studies.put(id, Study { ..study, proposed })
  proposed
}

export mutation set_limit(_: Staff, edit db: State, id: Text, change: Edit<Limit>) -> Limit {
  study = access.study(db, id)
  limit = change.over(study.limit)
  db.studies.put(id, Study { ..study, limit })
  limit
}

// What a decision to delete a study rests on. If a colleague changes any of it first, that's
// refused.
pub data Outline { key id: Text, title: Name, proposed: Blend, limit: Limit, sessions: List<Text> }

pub fn outline_of(id: Str, study: Study) -> Outline {
  Outline {
    id,
    title: study.title,
    proposed: study.proposed,
    limit: study.limit,
    sessions: study.sessions,
  }
}

export mutation delete(_: Staff, edit db: State, seen: Seen<Outline>) {
  id = seen.value.id
  seen.check_unchanged(outline_of(id, access.study(db, id)))
  db.studies.remove(id)
}
