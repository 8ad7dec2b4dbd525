// These tests break each rule on purpose. The mutations never do, so nothing else would notice if a
// rule were weakened or removed. Each bad change breaks just one, so that no rule hides another.
import ../share/plan { Water }
import ./helpers { sample_plan }

// Tess runs the session "s", where Ann has tray 1 and Cy has tray 2. Only Cy has made a pick. Di
// had tray 3, and was taken off.
fn sample_state(stage: Stage) -> State {
  var sample = State {}
  add_session(edit sample, "s", Session { plan: sample_plan(), stage, crew: ["tess"] })
  for person in ["ann", "cy", "di"] { seat(edit sample, person) }
  unseat(edit sample, "di")
  if stage is not :preparing { pick(edit sample, "cy", 0) }
  sample
}

fn add_session(edit db: State, id: Str, session: Session) {
  db.sessions.insert(id, session)
  db.numbers.insert(id, db.numbers.size() + 1)
}

fn seat(edit db: State, person: Str) {
  change_session(edit db, it => it.last_tray += 1)
  give_tray(edit db, person, db.sessions.get("s")?.last_tray else never)
  pour(edit db, person, :a)
}

fn give_tray(edit db: State, person: Str, tray: Int) { db.seats.put(("s", person), Seat { tray }) }

fn unseat(edit db: State, person: Str) {
  db.taken_off.put(("s", person), ())
  db.seats.remove(("s", person))
  db.odd_cups.remove(("s", person))
}

fn pick(edit db: State, person: Str, round: Int, cup: Cup = :a) {
  db.picks.put(("s", person, round), Private(person, cup))
}

fn pour(edit db: State, person: Str, odd_cup: Cup) {
  db.odd_cups.put(("s", person), Private("s", List.filled(max_rounds, odd_cup)))
}

// Returns the name of the first rule that the change breaks.
fn broken_rule(before: State, user_id: Str, role: Role, make_edit: fn(edit State)) -> Text? {
  var after = copy before, tx = saved_state.fake_tx(user_id, Moment.epoch(), role.rank())
  make_edit(edit after)
  saved_state.run_rules(before, after, edit tx)
  tx.broken_rule.map(rule => "{rule}")
}

// Names that begin with a T are technicians'.
fn is_allowed(user_id: Str, stage: Stage, make_edit: fn(edit State)) -> Bool {
  role: Role = if user_id.starts_with("t") { :technician } else { :panelist }
  broken_rule(sample_state(stage), user_id, role, make_edit) is none
}

fn change_session(edit db: State, change: fn(edit Session)) { _ = db.sessions.update("s", change) }

// ## People's names

test "only a technician can set someone else's name" {
  expect is_allowed(each("ann", "tess"), :open, db => db.names.put("ann", "Ann"))
  expect not is_allowed("bo", :open, db => db.names.put("ann", "Ann"))
}

test "only you change your name" {
  var before = State {}
  before.names.put("chris", "Chris Lee")
  (who, role) = (each("chris", "tess"), each(Role.all))
  expect (broken_rule(before, who, role, db => db.names.put("chris", "Dana Wu")) is none)
    == (who == "chris")
}

// ## A session's crew

test "only a technician plans a session, and only in their own name" {
  toms = Session { plan: sample_plan(), crew: ["tom"] }
  expect is_allowed("tom", :open, db => add_session(edit db, "new", toms))
  expect not is_allowed("tess", :open, db => add_session(edit db, "new", toms))
  expect not is_allowed("bo", :open, db => add_session(edit db, "new", Session {
    ..toms,
    crew: ["bo"],
  }))

  expect not is_allowed("tom", :open, db => {
    add_session(edit db, "new", Session { ..toms, crew: ["tom", "tim"] })
  })
}

test "only the technicians who run a session change it" {
  who = each("tess", "tom", "ann")
  expect is_allowed(who, :preparing, db => change_session(edit db, it => it.plan.title = "New"))
    == (who == "tess")
}

test "only the technicians who run a session delete it, and not once it's closed" {
  (who, stage) = (each("tess", "tom"), each(Stage.all))
  var before = State {}
  before.sessions.put("s", Session { plan: sample_plan(), stage, crew: ["tess"] })
  expect (broken_rule(before, who, :technician, db => db.sessions.remove("s")) is none)
    == (who == "tess" and stage is not :closed)
}

test "a technician can join a crew, but can't add someone else or change more as they do" {
  expect is_allowed("tom", :open, db => change_session(edit db, it => it.crew.push("tom")))
  expect not is_allowed(each("tom", "tess"), :open, db => {
    change_session(edit db, it => it.crew.push("tim"))
  })

  expect not is_allowed("bo", :open, db => change_session(edit db, it => it.crew.push("bo")))
  expect not is_allowed("tom", :open, db => change_session(edit db, it => {
    it.crew.push("tom")
    it.plan.title = "New"
  }))
}

test "nobody leaves a session's crew" {
  expect not is_allowed(each("tess", "tom"), :open, db => {
    change_session(edit db, it => it.crew = ["tom"])
  })
}

// ## A session's number

test "a new session takes the next number, and not a deleted one's" {
  var before = sample_state(:open)
  before.numbers.insert("deleted", 2)
  (id, number) = (each("new", "deleted"), each(none, some(0), some(3), some(4)))
  broken = broken_rule(before, "tess", :technician, db => {
    db.sessions.put(id, Session { plan: sample_plan(), crew: ["tess"] })
    if number is some(given) { db.numbers.put(id, given) }
  })

  expect (broken is none) == (id == "new" and number == 3)
}

test "no number is spent without a session" {
  expect not is_allowed("tess", :open, db => db.numbers.put("nothing", 2))
}

test "a session's number never changes, and outlasts it" {
  expect not is_allowed("tess", :preparing, db => db.numbers.put("s", 2))
  expect not is_allowed("tess", :preparing, db => {
    db.sessions.remove("s")
    db.numbers.remove("s")
    for person in ["ann", "cy"] { unseat(edit db, person) }
    db.taken_off.clear()
  })
}

// ## Its stages, and what opening it fixes

test "a session is prepared, then open, then closed, and then never changes" {
  (was, now) = (each(Stage.all), each(Stage.all))
  is_permitted = is_allowed("tess", was, db => change_session(edit db, it => {
    it.stage = now
    it.plan.title = "New"
  }))

  expect is_permitted == (was is not :closed and Int(now) - Int(was) is 0 | 1)
  expect is_allowed("tess", :open, db => {
    add_session(edit db, "new", Session { plan: sample_plan(), stage: now, crew: ["tess"] })
  }) == (now is :preparing)
}

test "a ladder doesn't change once its session is open" {
  stage = each(Stage.all)
  expect is_allowed("tess", stage, db => change_session(edit db, it => {
    it.plan.ladder = [1, 2]
    it.sheet_version += 1
  })) == (stage is :preparing)
}

fn rename_water(edit session: Session, is_usual: Bool) {
  edit water = if is_usual { session.plan.usual_water } else { session.plan.new_source }
  water.name = "Desal plant"
}

test "a session's waters keep their names once it's open" {
  (stage, is_usual) = (each(Stage.all), each(true, false))
  expect is_allowed("tess", stage, db => change_session(edit db, it => {
    rename_water(edit it, is_usual)
    it.sheet_version += 1
  })) == (stage is :preparing)
}

test "a tray's cups don't change once its session is open" {
  (who, stage) = (each("tess", "tom", "ann"), each(Stage.all))
  expect is_allowed(who, stage, db => {
    pour(edit db, "ann", :b)
    change_session(edit db, it => it.sheet_version += 1)
  }) == (who == "tess" and stage is :preparing)
}

// ## Its panel and their trays

test "only the technicians who run a session choose its panel and its cups, until it's closed" {
  (who, stage) = (each("tess", "tom", "ann"), each(Stage.all))
  may_choose = who == "tess" and stage is not :closed
  expect is_allowed(who, stage, db => seat(edit db, "bo")) == may_choose
  expect is_allowed(who, stage, db => unseat(edit db, "ann")) == may_choose
}

// A change to just one of these tables also breaks an invariant, so this looks at the rule's name.
test "a technician who was demoted, or doesn't run a session, can't touch its seats or its cups" {
  (who, role) = each(("tess", Role.panelist), ("tom", Role.technician))
  before = sample_state(:preparing)
  rule = "only the technicians who run a session choose its panel and its cups, until it's closed"
  expect broken_rule(before, who, role, db => db.seats.remove(("s", "ann"))) == rule
  expect broken_rule(before, who, role, db => db.odd_cups.remove(("s", "ann"))) == rule
}

// Makes a session and its panel in one change, as running one again does. Bo is on the panel.
fn make_with_panel(edit db: State, crew: Str, tray: Int = 1, stage: Stage = :preparing) {
  add_session(edit db, "s", Session { plan: sample_plan(), stage, crew: [crew], last_tray: 1 })
  give_tray(edit db, "bo", tray)
  pour(edit db, "bo", :a)
}

test "a session is made with its panel only by a technician who then runs it, and isn't on it" {
  (who, crew, role) = (each("tess", "bo"), each("tess", "tom", "bo"), each(Role.all))
  expect (broken_rule(State {}, who, role, db => make_with_panel(edit db, crew)) is none)
    == (who == "tess" and crew == "tess" and role is not :panelist)
}

test "a session that's made with its panel is being prepared, and counts its trays from 1" {
  (tray, stage) = (each(0..=2), each(Stage.all))
  broken = broken_rule(State {}, "tess", :technician, db => {
    make_with_panel(edit db, "tess", tray: tray, stage: stage)
  })

  expect (broken is none) == (tray == 1 and stage is :preparing)
}

test "nobody is seated in a session that doesn't exist, or by a technician who joins as they do" {
  rule = "only the technicians who run a session choose its panel and its cups, until it's closed"
  expect broken_rule(State {}, "tess", :technician, db => give_tray(edit db, "bo", 1)) == rule
  expect broken_rule(sample_state(:preparing), "tom", :technician, db => {
    change_session(edit db, it => it.crew.push("tom"))
    unseat(edit db, "ann")
  }) == rule
}

test "nobody who runs a session is on its panel" {
  expect not is_allowed("tess", :open, db => seat(edit db, "tess"))
  expect not is_allowed("tess", :open, db => change_session(edit db, it => it.crew.push("ann")))

  // Ann is a technician here, who tries to join the crew herself.
  expect broken_rule(sample_state(:open), "ann", :technician, db => {
    change_session(edit db, it => it.crew.push("ann"))
  }) == "nobody who runs a session is on its panel"
}

test "a tray keeps its number, and a newcomer's has never been used" {
  (stage, tray) = (each(Stage.preparing, :open), each(0..=4))
  expect is_allowed("tess", stage, db => {
    change_session(edit db, it => it.last_tray = 4)
    give_tray(edit db, "ann", tray)
  }) == (tray == 1)

  expect is_allowed("tess", stage, db => {
    seat(edit db, "bo")
    give_tray(edit db, "bo", tray)
  }) == (tray == 4)
}

// ## Its sheet's version

test "new cups or a new ladder make a later version of the sheet, and it never goes back" {
  step = each(-1, 0, 1)
  expect is_allowed("tess", :preparing, db => {
    pour(edit db, "ann", :b)
    change_session(edit db, it => it.sheet_version += step)
  }) == (step > 0)

  expect is_allowed("tess", :preparing, db => change_session(edit db, it => {
    it.plan.ladder = [1, 2]
    it.sheet_version += step
  })) == (step > 0)

  expect is_allowed(
    "tess",
    :preparing,
    db => change_session(edit db, it => it.sheet_version += step),
  ) == (step >= 0)
}

test "a renamed water makes a later version of the sheet" {
  (step, is_usual) = (each(-1, 0, 1), each(true, false))
  expect is_allowed("tess", :preparing, db => change_session(edit db, it => {
    rename_water(edit it, is_usual)
    it.sheet_version += step
  })) == (step > 0)
}

test "putting someone back makes a later version of the sheet, and a newcomer needn't" {
  (stage, person, step) = (each(Stage.preparing, :open), each("di", "bo"), each(0, 1))
  expect is_allowed("tess", stage, db => {
    seat(edit db, person)
    change_session(edit db, it => it.sheet_version += step)
  }) == (person == "bo" or step > 0)
}

test "whoever is taken off is remembered for as long as their session, and nobody else is" {
  expect not is_allowed("tess", :open, db => {
    unseat(edit db, "ann")
    db.taken_off.remove(("s", "ann"))
  })

  expect not is_allowed("tess", :open, db => db.taken_off.remove(("s", "di")))
  expect not is_allowed("tess", :open, db => db.taken_off.put(("s", each("ann", "bo")), ()))
}

// ## Picks

test "only you make your picks, in order, while you're on the panel of an open session" {
  (who, stage, round) = (each("ann", "cy", "tess"), each(Stage.all), each(-1, 0, 1))
  expect is_allowed(who, stage, db => pick(edit db, "ann", round))
    == (who == "ann" and stage is :open and round == 0)
  expect not is_allowed("bo", :open, db => pick(edit db, "bo", 0))
}

test "nobody picks beyond the end of the ladder" {
  var before = sample_state(:open)
  for round in 1..4 { pick(edit before, "cy", round) }
  expect broken_rule(before, "cy", :panelist, db => pick(edit db, "cy", 4)) is not none
}

test "a pick is never changed or removed, and its maker stays on the panel" {
  expect is_allowed("cy", :open, db => pick(edit db, "cy", 1))
  expect not is_allowed("cy", :open, db => pick(edit db, "cy", 0, cup: :b))
  expect not is_allowed("cy", :open, db => db.picks.remove(("s", "cy", 0)))
  expect not is_allowed("tess", :open, db => unseat(edit db, "cy"))
}

// ## How the rows agree, which invariants.stet tests

test "a session counts every tray that it has given out" {
  expect not is_allowed("tess", :open, db => change_session(edit db, it => it.last_tray = 2))
  expect not is_allowed("tess", :open, db => {
    seat(edit db, "bo")
    give_tray(edit db, "bo", 5)
  })
}

test "no two people share a tray, even if they're seated together" {
  tray = each(4, 5)
  expect is_allowed("tess", :open, db => {
    for person in ["bo", "ed"] { seat(edit db, person) }
    give_tray(edit db, "ed", tray)
  }) == (tray == 5)
}

test "a release doesn't start on rows in which two people share a tray" {
  var stored = sample_state(:open)
  stored.seats.put(("another session", "bo"), Seat { tray: 1 })
  expect invariants.trays_are_not_shared(State {}, stored)
  give_tray(edit stored, "ann", 2)
  expect not invariants.trays_are_not_shared(State {}, stored)
}

test "a deleted session leaves no panel behind" {
  (unseats, forgets) = (each(true, false), each(true, false))
  expect is_allowed("tess", :preparing, db => {
    db.sessions.remove("s")
    if unseats {
      for person in ["ann", "cy"] { unseat(edit db, person) }
    }

    if forgets { db.taken_off.clear() }
  }) == (unseats and forgets)
}

test "every seat has its cups, and no cups are left without a seat" {
  stage = each(Stage.preparing, :open)
  expect not is_allowed("tess", stage, db => {
    seat(edit db, "bo")
    db.odd_cups.remove(("s", "bo"))
  })

  expect not is_allowed("tess", stage, db => db.odd_cups.remove(("s", "ann")))
  expect not is_allowed("tess", stage, db => pour(edit db, "bo", :a))
  expect not is_allowed("tess", stage, db => {
    db.seats.remove(("s", "ann"))
    db.taken_off.put(("s", "ann"), ())
  })
}

test "cups belong to their session, and a pick to its maker" {
  expect not is_allowed("tess", :open, db => {
    seat(edit db, "bo")
    db.odd_cups.put(("s", "bo"), Private("bo", List.filled(max_rounds, Cup.a)))
  })

  expect not is_allowed("ann", :open, db => db.picks.put(("s", "ann", 0), Private("s", Cup.a)))
}

// ## Studies

// "a" is closed, and Tess runs "s" with the same plan.
fn with_closed_session(stage: Stage) -> State {
  var sample = sample_state(stage)
  add_session(edit sample, "a", Session { plan: sample_plan(), stage: :closed, crew: ["tess"] })
  sample
}

fn put_study(edit db: State, sessions: SessionIds) {
  db.studies.put("study", Study { title: "Study", proposed: 20, limit: 25, sessions })
}

test "only technicians start, change or delete a study" {
  (role, empty) = (each(Role.all), with_closed_session(:closed))
  var started = copy empty
  put_study(edit started, ["a"])
  for broken in [
    broken_rule(empty, "tom", role, db => put_study(edit db, ["a"])),
    broken_rule(started, "tom", role, db => put_study(edit db, ["a", "s"])),
    broken_rule(started, "tom", role, db => db.studies.remove("study")),
  ] {
    expect (broken is none) == (role is not :panelist)
  }
}

test "a change to a study changes no session" {
  (before, kind) = (with_closed_session(:preparing), each("plan", "panel", "cups", "nothing"))
  broken = broken_rule(before, "tess", :technician, db => {
    put_study(edit db, ["a"])
    if kind == "plan" { change_session(edit db, it => it.plan.title = "New") }
    if kind == "panel" { unseat(edit db, "ann") }
    if kind == "cups" {
      pour(edit db, "ann", :b)
      change_session(edit db, it => it.sheet_version += 1)
    }
  })

  expect (broken is none) == (kind == "nothing")
  expect broken_rule(with_closed_session(:open), "ann", :technician, db => {
    put_study(edit db, ["a"])
    pick(edit db, "ann", 0)
  }) is not none
}

test "a study holds only closed sessions" {
  stage = each(Stage.all)
  for held in [SessionIds(["s"]), SessionIds(["a", "s"])] {
    broken =
      broken_rule(with_closed_session(stage), "tom", :technician, db => put_study(edit db, held))
    expect (broken is none) == (stage is :closed)
  }

  expect not is_allowed("tom", :closed, db => put_study(edit db, ["s", "unknown"]))
}

fn may_share_a_study(change: fn(edit Plan)) -> Bool {
  var before = with_closed_session(:closed)
  change_session(edit before, it => change(edit it.plan))
  broken_rule(before, "tom", :technician, db => put_study(edit db, ["a", "s"])) is none
}

test "a study's sessions have the same ladder and waters" {
  expect not may_share_a_study(plan => plan.ladder = [5, 12.5, 25, 60])
  expect not may_share_a_study(plan => plan.usual_water.name = "Desal plant")
  expect not may_share_a_study(plan => plan.new_source.name = "Desal plant")
  expect may_share_a_study(plan => plan.new_source = Water { name: "LEEDERVILLE BORE" })
}

test "a study has at least one session, and has them in order and just once" {
  expect SessionIds.of(["a", "b"]) is not none and SessionIds.of([]) is none
  expect SessionIds.of(["a", "a"]) is none and SessionIds.of(["b", "a"]) is none
}
