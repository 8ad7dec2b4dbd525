// What a study found. It's worked out afresh from its sessions' cups and picks.
import time
import server/backend { Staff, User }
import ../share/combining
import ../share/plan { Plan }
import ../share/threshold { Outcome }
import ./access
import ./account
import ./state { State, Study }
import ./studies { Outline, plan_of }

// One of a study's sessions.
pub data Sitting { key id: Text, title: Text, day: time.Date }

// `by_sitting` has an entry for each sitting, which is none if they weren't on its panel.
pub data Participant { key id: Text, name: Text, outcome: Outcome, by_sitting: List<Outcome?> }

// `plan` is what the study would have had as one session.
pub data Findings {
  outline: Outline,
  plan: Plan,
  sittings: List<Sitting>,
  people: List<Participant>,
}

export query of(staff: Staff, db: State, id: Text) -> Findings {
  (user, study) = (User.of_staff(staff), access.study(db, id))
  session_ids = studies.by_date(db, study)
  Findings {
    outline: studies.outline_of(id, study),
    plan: joint_plan(study, session_ids.map(it => plan_of(db, it))),
    sittings: session_ids.map(it => sitting(db, it)),
    people: everyone_in(db, session_ids).map(person => participant(db, user, session_ids, person)),
  }
}

fn sitting(db: State, id: Str) -> Sitting {
  plan = plan_of(db, id)
  Sitting { id, title: plan.title, day: plan.day }
}

// The earliest session's plan, which keeps its TDS figures only if all the others give the same.
fn joint_plan(study: Study, plans: [Plan]) -> Plan {
  var joint = Plan { ..plans[0], title: study.title, proposed: study.proposed }
  if plans.any(plan => solids_of(plan) != solids_of(plans[0])) {
    joint.usual_water.solids = none
    joint.new_source.solids = none
  }

  joint
}

fn solids_of(plan: Plan) -> (Int?, Int?) { (plan.usual_water.solids, plan.new_source.solids) }

// The id of each account that's on any of these sessions' panels.
fn everyone_in(db: State, session_ids: [Text]) -> List<Text> {
  var people = Set<Text>()
  for id in session_ids {
    for key in db.seats.keys_in(:under(id)) { people.add(key.1) }
  }

  people.keys()
}

fn participant(db: State, user: User, session_ids: [Text], person: Str) -> Participant {
  by_sitting = session_ids.map(id => outcome_in(db, user, id, person))
  Participant {
    id: person,
    name: account.name_of(db, person),
    outcome: combining.combined(by_sitting.filter_map(it => it)),
    by_sitting,
  }
}

fn outcome_in(db: State, user: User, id: Str, person: Str) -> Outcome? {
  if not db.seats.has((id, person)) { return none }
  odd_cups = access.odd_cups(db, user, id, person) else panic("a closed session has no secrets")
  threshold.outcome(plan_of(db, id).ladder, odd_cups, access.picks(db, user, id, person))
}
