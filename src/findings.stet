// What a study found. It's worked out afresh from its sessions' cups and picks.
import time
import server/backend { Staff, User }
import ../share/combining
import ../share/plan { Plan }
import ../share/threshold { Cup, Outcome }
import ./access
import ./account
import ./numbering
import ./results
import ./state { State, Study }
import ./studies { Outline, plan_of }

// One of a study's sessions.
pub data Sitting { key id: Text, number: Int, title: Text, day: time.Date }

// `by_sitting` has an entry for each sitting, which is none if they weren't on its panel.
pub data Participant { key id: Text, name: Text, outcome: Outcome, by_sitting: List<Outcome?> }

// `plan` is what the study would have had as one session.
pub data Findings {
  outline: Outline,
  plan: Plan,
  sittings: List<Sitting>,
  people: List<Participant>,
}

export query of(staff: Staff, db: State, id: Text) -> Findings {
  claim succeeds == (db.studies.row(id) is not none)
  claim if succeeds {
    db.studies.row(id) is some(study)
      and result.outline.limit == study.limit
      and are_sittings_of(result.sittings, db, study)
      and has_everyone_once(result.people, db, study.sessions)
      and every person in result.people { is_own_row(person, db, result.sittings) }
  }

  (user, study) = (User.of_staff(staff), access.study(db, id))
  session_ids = studies.by_date(db, study)
  sittings = session_ids.map(it => sitting(db, it))
  prove sittings.map(it => it.id) == session_ids
  Findings {
    outline: studies.outline_of(id, study),
    plan: joint_plan(study, session_ids.map(it => plan_of(db, it))),
    sittings,
    people: everyone_in(db, session_ids).map(person => participant(db, user, session_ids, person)),
  }
}

spec fn are_sittings_of(sittings: [Sitting], db: State, study: Study) -> Bool {
  is_permutation(sittings.map(it => it.id), study.sessions)
    and every held in sittings { db.sessions.row(held.id)?.stage == :closed }
}

spec fn has_everyone_once(people: [Participant], db: State, session_ids: [Text]) -> Bool {
  are_apart = every i in 0..people.size {
    every j in 0..i { people[j].id != people[i].id }
  }

  are_apart and every person: Text {
    people.any(it => it.id == person) == is_on_a_panel(db, session_ids, person)
  }
}

spec fn is_on_a_panel(db: State, session_ids: [Text], person: Str) -> Bool {
  any id in session_ids { db.seats.row((id, person)) is not none }
}

// Each threshold is from this person's own cups and picks, and theirs in the study combines those.
pub spec fn is_own_row(person: Participant, db: State, sittings: [Sitting]) -> Bool {
  person.outcome == combining.combined(person.by_sitting.filter_map(it => it))
    and person.by_sitting.size == sittings.size
    and every i in 0..sittings.size {
      is_own_cell(person.by_sitting[i], db, sittings[i].id, person.id)
    }
}

pub spec fn is_own_cell(cell: Outcome?, db: State, id: Str, person: Str) -> Bool {
  outcome = cell else return db.seats.row((id, person)) is none
  db.seats.row((id, person)) is not none
    and any picks: List<Cup> { results.is_outcome_of(outcome, picks, db, id, person) }
}

fn sitting(db: State, id: Str) -> Sitting {
  claim db.sessions.row(id) is some(saved)
    and saved.stage is :closed
    and db.numbers.row(id) is some(number)
    and result == Sitting { id, number, title: saved.plan.title, day: saved.plan.day }

  plan = plan_of(db, id)
  Sitting { id, number: numbering.number_of(db, id), title: plan.title, day: plan.day }
}

// The earliest session's plan, which keeps its TDS figures only if all the others give the same.
fn joint_plan(study: Study, plans: [Plan]) -> Plan {
  var joint = Plan { ..plans[0], title: study.title, proposed: study.proposed }
  if plans.any(plan => solids_of(plan) != solids_of(plans[0])) {
    joint.usual_water.solids = none
    joint.new_source.solids = none
  }

  joint
}

fn solids_of(plan: Plan) -> (Int?, Int?) { (plan.usual_water.solids, plan.new_source.solids) }

// The id of each account that's on any of these sessions' panels.
fn everyone_in(db: State, session_ids: [Text]) -> List<Text> {
  claim every i in 0..result.size {
    every j in 0..i { result[j] != result[i] }
  }

  claim every person: Text { result.has(person) == is_on_a_panel(db, session_ids, person) }

  people = session_ids.flat_map(id => panel_of(db, id))
  prove every person: Text { people.has(person) == is_on_a_panel(db, session_ids, person) }
  Set.of(people).keys()
}

fn panel_of(db: State, id: Str) -> List<Text> {
  claim every person: Text {
    result.has(person) == (db.seats.row((id, person)) is not none)
  }

  keys = db.seats.keys_in(:under(id))
  prove every person: Text {
    keys.has((id, person)) == (db.seats.row((id, person)) is not none)
  }

  keys.map(key => copy key.1)
}

fn participant(db: State, user: User, session_ids: [Text], person: Str) -> Participant {
  by_sitting = session_ids.map(id => outcome_in(db, user, id, person))
  Participant {
    id: person,
    name: account.name_of(db, person),
    outcome: combining.combined(by_sitting.filter_map(it => it)),
    by_sitting,
  }
}

fn outcome_in(db: State, user: User, id: Str, person: Str) -> Outcome? {
  claim is_own_cell(result, db, id, person)

  if not db.seats.has((id, person)) { return none }
  odd_cups = access.odd_cups(db, user, id, person) else panic("a closed session has no secrets")
  threshold.outcome(plan_of(db, id).ladder, odd_cups, access.picks(db, user, id, person))
}
