// What the scenes share.
import calls { Edit, Seen }
import time
import server/scenarios { TestClient }
import ../share/plan { Name, Plan, Water }
import ../share/threshold { Cup }
import ./bench { Bench, Setup }
import ./overview
import ./panel
import ./people { TestUser, invited }
import ./sessions
import ./sheet { Tray }
import ./studies
import ./tasting

pub fn sample_plan() -> Plan {
  Plan {
    title: "Bore blend",
    day: time.Date.of(2027, 3, 1) else never,
    usual_water: Water { name: "Mundaring Weir", solids: 200 },
    new_source: Water { name: "Leederville bore", solids: 1000 },
    proposed: 20,
    ladder: [5, 12.5, 25, 50],
  }
}

// Returns the new session's id.
pub fn planned(technician: TestClient) -> Text {
  technician.send(Server.sessions.create(sample_plan()))
}

pub fn bench_of(technician: TestClient, id: Str) -> Bench {
  :bench(bench) = technician.send(Server.overview.of(id)).body else panic("they don't run it")
  bench
}

pub fn setup_of(technician: TestClient, id: Str) -> Setup { bench_of(technician, id).setup }

// A session that Tess runs. `panel` is in the order of the trays.
pub data Room { id: Text, tess: TestClient, panel: List<TestUser> }

pub fn Room.ids(self) -> List<Text> { @panel.map(it => it.id) }

pub fn prepared(names: [Str]) -> Room {
  tess = invited("tess", :technician).client
  people = names.map(name => invited(name))
  room = Room { id: planned(tess), tess, panel: people }

  _ = room.tess.send(Server.panel.add(room.id, room.ids()))
  room
}

pub fn Room.seen(self) -> Seen<Setup> { Seen.of(setup_of(@tess, @id)) }
pub fn Room.trays(self) -> List<Tray> { @tess.send(Server.sheet.of(@id)).trays }

// Has Tess save a change to the plan as it now stands.
pub fn Room.change_plan(self, change: fn(edit Plan)) {
  was = @seen().value.plan
  var plan = copy was
  change(edit plan)
  _ = @tess.send(Server.sessions.change_plan(@id, Edit.of(was, plan)))
}

// Takes someone off and puts them back, which gives them a new tray with other cups.
pub fn Room.reseat(self, panelist: Int) {
  tray =
    bench_of(@tess, @id).tasters.first_where(it => it.id == @panel[panelist].id)?.tray else never
  @tess.send(Server.panel.remove(@id, @panel[panelist].id, tray))
  _ = @tess.send(Server.panel.add(@id, [copy @panel[panelist].id]))
}

pub fn opened(names: [Str]) -> Room {
  room = prepared(names)
  room.tess.send(Server.sessions.open(room.seen()))
  room
}

// Has a panelist taste from the first round on. In `marks`, + is a right pick and - a wrong one.
pub fn Room.taste(self, panelist: Int, marks: Str) {
  Tray { number, odd_cups, .. } = copy @trays()[panelist]
  for round, mark in marks.bytes {
    cup = if mark == '+' { odd_cups[round] } else { wrong_cup(odd_cups[round]) }
    @panel[panelist].client.send(Server.tasting.pick(@id, round, cup, number))
  }
}

pub fn wrong_cup(odd_cup: Cup) -> Cup {
  if odd_cup is :a { :b } else { :a }
}

pub fn Room.close(self) { @tess.send(Server.sessions.close(@seen())) }

// A closed session in which each kind of outcome comes up. The ladder is 5, 12.5, 25 and 50%.
pub fn closed() -> Room {
  room = opened(["ann", "bo", "cy", "di", "ed", "flo"])
  for panelist, marks in ["+-++", "+++-", "++++", "++", "--++", "-+-+"] {
    room.taste(panelist, marks)
  }

  room.close()
  room
}

// ## Several sittings

// Tess, and everyone whom she has put on a panel, by name.
pub data Lab { tess: TestClient, people: Map<Text, TestUser> = Map() }

pub fn new_lab() -> Lab { Lab { tess: invited("tess", :technician).client } }

pub fn Lab.client(self, name: Str) -> TestClient { copy (@people.get(name) else never).client }

// Has Tess run a session and close it, and returns its id. `panel` has each one's name and marks.
pub fn Lab.sitting(edit self, plan: Plan, panel: [(Str, Str)]) -> Text {
  for (name, _) in panel {
    if not @people.has(name) { @people[name] = invited(name) }
  }

  people = panel.map(((name, _)) => copy (@people.get(name) else never))
  room = Room { id: @tess.send(Server.sessions.create(plan)), tess: @tess, panel: people }

  _ = room.tess.send(Server.panel.add(room.id, room.ids()))
  room.tess.send(Server.sessions.open(room.seen()))
  for panelist, (_, marks) in panel { room.taste(panelist, marks) }
  room.close()
  copy room.id
}

pub fn plan_for(title: Name, day_in_march: Int) -> Plan {
  Plan { ..sample_plan(), title, day: time.Date.of(2027, 3, day_in_march) else never }
}

pub data Week { lab: Lab, monday: Text, tuesday: Text, wednesday: Text }

// Three sittings that share some people. They're planned out of order, so their ids are too.
//
//          Monday         Tuesday        Wednesday
//     ann  5%             25%            12.5%
//     bo   12.5%          12.5%
//     cy   25%            None found     5%
//     di   None found                    50%
//     ed   Didn't finish  25%
//     flo  50%                           Didn't finish
//     gus                 Didn't finish
//     hal                 50%
//     ivy                                25%
pub fn week() -> Week {
  var lab = new_lab()
  tuesday = lab.sitting(plan_for("Tuesday", 2), [
    ("hal", "---+"), ("gus", ""), ("ed", "+-++"), ("cy", "+++-"), ("bo", "-+++"), ("ann", "--++"),
  ])

  wednesday = lab.sitting(plan_for("Wednesday", 3), [
    ("ann", "-+++"), ("cy", "++++"), ("di", "++-+"), ("flo", "+++"), ("ivy", "--++"),
  ])

  monday = lab.sitting(plan_for("Monday", 1), [
    ("ann", "++++"), ("bo", "-+++"), ("cy", "--++"), ("di", "----"), ("ed", "++"), ("flo", "---+"),
  ])

  Week { lab, monday, tuesday, wednesday }
}

// Has Tess start a study from the first of these and add the rest in turn, and returns its id.
pub fn Lab.study_of(self, session_ids: [Text]) -> Text {
  id = @tess.send(Server.studies.start(session_ids[0]))
  for later in session_ids[1..] { @tess.send(Server.studies.add_sessions(id, [copy later])) }
  id
}
