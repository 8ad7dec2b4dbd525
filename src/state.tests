// These tests break each rule on purpose. The mutations never do, so nothing else would notice if a
// rule were weakened or removed.
import ./helpers { sample_plan }

// Tess runs the session "s".
fn sample_state(stage: Stage) -> State {
  var sample = State {}
  sample.sessions.insert("s", Session { plan: sample_plan(), stage, crew: ["tess"] })
  sample
}

// Names that begin with a T are technicians'.
fn is_allowed(user_id: Str, stage: Stage, make_edit: fn(edit State)) -> Bool {
  role: Role = if user_id.starts_with("t") { :technician } else { :panelist }
  before = sample_state(stage)
  var after = copy before, tx = saved_state.fake_tx(user_id, Moment.epoch(), role.rank())
  make_edit(edit after)
  saved_state.run_rules(before, after, edit tx)
  tx.broken_rule is none
}

fn change_session(edit db: State, change: fn(edit Session)) { _ = db.sessions.update("s", change) }

test "only a technician can set someone else's name" {
  expect is_allowed(each("ann", "tess"), :open, db => db.names.put("ann", "Ann"))
  expect not is_allowed("bo", :open, db => db.names.put("ann", "Ann"))
}

test "only a technician plans a session, and only in their own name" {
  toms = Session { plan: sample_plan(), crew: ["tom"] }
  expect is_allowed("tom", :open, db => db.sessions.put("new", toms))
  expect not is_allowed("tess", :open, db => db.sessions.put("new", toms))
  expect not is_allowed("bo", :open, db => db.sessions.put("new", Session { ..toms, crew: ["bo"] }))
}

test "only the technicians who run a session change it" {
  who = each("tess", "tom", "ann")
  expect is_allowed(who, :preparing, db => change_session(edit db, it => it.plan.title = "New"))
    == (who == "tess")
}

test "a technician can join a crew, but can't add someone else or change more as they do" {
  expect is_allowed("tom", :open, db => change_session(edit db, it => it.crew.push("tom")))
  expect not is_allowed("tom", :open, db => change_session(edit db, it => it.crew.push("tim")))
  expect not is_allowed("bo", :open, db => change_session(edit db, it => it.crew.push("bo")))
  expect not is_allowed("tom", :open, db => change_session(edit db, it => {
    it.crew.push("tom")
    it.plan.title = "New"
  }))
}

test "nobody leaves a session's crew" {
  expect not is_allowed("tess", :open, db => change_session(edit db, it => it.crew = ["tom"]))
}

test "a ladder doesn't change once its session is open" {
  stage = each(Stage.all)
  expect is_allowed("tess", stage, db => change_session(edit db, it => it.plan.ladder = [1, 2]))
    == (stage is :preparing)
}
