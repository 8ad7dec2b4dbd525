// What the scenes share. `prepared`, `opened`, `tasted` and `closed` each give a session at that
// stage, as a Room, whose methods take it through any other step.
import calls { Edit, ExportCall, Seen }
import time
import server/scenarios { TestClient }
import ../share/plan { Name, Plan, Water }
import ../share/threshold { Cup }
import ./bench { Bench, Setup }
import ./overview
import ./panel
import ./people { TestUser, invited }
import ./reruns { Rerun }
import ./results { Results }
import ./sessions
import ./sheet { Tray }
import ./studies
import ./tasting

pub fn sample_plan() -> Plan {
  Plan {
    title: "Bore blend",
    day: time.Date.of(2027, 3, 1) else never,
    usual_water: Water { name: "Mundaring Weir", solids: 200 },
    new_source: Water { name: "Leederville bore", solids: 1000 },
    proposed: 20,
    ladder: [5, 12.5, 25, 50],
  }
}

// ## Calls that anyone might make

// Returns the new session's id.
pub fn planned(technician: TestClient, plan: Plan = sample_plan()) -> Text {
  technician.send(Server.sessions.create(plan))
}

pub fn bench_of(technician: TestClient, id: Str) -> Bench {
  :bench(bench) = technician.send(Server.overview.of(id)).body else panic("they don't run it")
  bench
}

pub fn setup_of(technician: TestClient, id: Str) -> Setup { bench_of(technician, id).setup }

pub fn results_for(reader: TestClient, id: Str) -> Results {
  :results(results) = reader.send(Server.overview.of(id)).body else panic("it isn't closed")
  results
}

pub fn run_again(technician: TestClient, id: Str, today: time.Date = sample_plan().day) -> Rerun {
  technician.send(Server.reruns.start(id, today))
}

// ## A session at each stage

// A session that Tess runs. `panel` is in the order of the trays.
pub data Room { id: Text, tess: TestClient, panel: List<TestUser> }

pub fn prepared_by(tess: TestClient, panel: [TestUser], plan: Plan = sample_plan()) -> Room {
  room = Room { id: planned(tess, plan: plan), tess, panel }
  _ = room.add(room.ids())
  room
}

// Invites Tess and a panelist with each of these names.
pub fn prepared(names: [Str], plan: Plan = sample_plan()) -> Room {
  prepared_by(invited("tess", :technician).client, names.map(name => invited(name)), plan: plan)
}

pub fn opened(names: [Str]) -> Room {
  room = prepared(names)
  room.open()
  room
}

// A closed session with a panelist for each of `marks`, named p0, p1 and so on.
pub fn tasted(marks: [Str]) -> Room {
  room = prepared(List.filled_by(marks.size, i => "p{i}").map(name => name[..]))
  room.hold(marks)
  room
}

// A closed session in which each kind of outcome comes up. The ladder is 5, 12.5, 25 and 50%.
pub fn closed() -> Room {
  room = prepared(["ann", "bo", "cy", "di", "ed", "flo"])
  room.hold(["+-++", "+++-", "++++", "++", "--++", "-+-+"])
  room
}

// ## What Tess sees of it

pub fn Room.ids(self) -> List<Text> { @panel.map(it => it.id) }
pub fn Room.setup(self) -> Setup { setup_of(@tess, @id) }
pub fn Room.seen(self) -> Seen<Setup> { Seen.of(@setup()) }
pub fn Room.trays(self) -> List<Tray> { @tess.send(Server.sheet.of(@id)).trays }

// ## Its steps
// Each acts on the session as it now stands. To act from a stale screen, keep a call or a `seen()`
// and send it later.

pub fn Room.plan_change(self, change: fn(edit Plan)) -> ExportCall<Plan> {
  was = @setup().plan
  var plan = copy was
  change(edit plan)
  Server.sessions.change_plan(@id, Edit.of(was, plan))
}

pub fn Room.change_plan(self, change: fn(edit Plan)) { _ = @tess.send(@plan_change(change)) }

// Takes accounts' ids, and returns the trays to pour anew. It leaves `panel` as it is.
pub fn Room.add(self, people: [Text]) -> List<Int> { @tess.send(Server.panel.add(@id, people)) }

pub fn Room.take_off(self, person: Str) {
  taster = bench_of(@tess, @id).tasters.first_where(it => it.id == person) else never
  @tess.send(Server.panel.remove(@id, person, taster.tray))
}

// Takes someone off and puts them back, which gives them a new tray with other cups.
pub fn Room.reseat(self, panelist: Int) {
  @take_off(@panel[panelist].id)
  _ = @add([copy @panel[panelist].id])
}

pub fn Room.reshuffle(self) { @tess.send(Server.sheet.reshuffle(@seen())) }
pub fn Room.open(self) { @tess.send(Server.sessions.open(@seen())) }
pub fn Room.close(self) { @tess.send(Server.sessions.close(@seen())) }
pub fn Room.delete(self) { @tess.send(Server.sessions.delete(@seen())) }

// Has a panelist taste from the first round on. In `marks`, + is a right pick and - a wrong one.
pub fn Room.taste(self, panelist: Int, marks: Str) {
  Tray { number, odd_cups, .. } = copy @trays()[panelist]
  for round, mark in marks.bytes {
    cup = if mark == '+' { odd_cups[round] } else { wrong_cup(odd_cups[round]) }
    @panel[panelist].client.send(Server.tasting.pick(@id, round, cup, number))
  }
}

pub fn wrong_cup(odd_cup: Cup) -> Cup {
  if odd_cup is :a { :b } else { :a }
}

// Opens it, has each panelist in turn taste with their `marks`, if they have any, and closes it.
pub fn Room.hold(self, marks: [Str]) {
  @open()
  for panelist, own_marks in marks { @taste(panelist, own_marks) }
  @close()
}

// Returns the new session.
pub fn Room.run_again(self) -> Room { Room { ..self, id: run_again(@tess, @id).id } }

// ## Several sittings

// Tess, and everyone whom she has put on a panel, by name.
pub data Lab { tess: TestClient, people: Map<Text, TestUser> = Map() }

pub fn new_lab() -> Lab { Lab { tess: invited("tess", :technician).client } }

pub fn Lab.client(self, name: Str) -> TestClient { copy (@people.get(name) else never).client }

// Has Tess run a session and close it, and returns its id. `panel` has each one's name and marks.
pub fn Lab.sitting(edit self, plan: Plan, panel: [(Str, Str)]) -> Text {
  for (name, _) in panel {
    if not @people.has(name) { @people[name] = invited(name) }
  }

  people = panel.map(((name, _)) => copy (@people.get(name) else never))
  room = prepared_by(@tess, people, plan: plan)
  room.hold(panel.map(((_, marks)) => marks))
  copy room.id
}

pub fn plan_for(title: Name, day_in_march: Int) -> Plan {
  Plan { ..sample_plan(), title, day: time.Date.of(2027, 3, day_in_march) else never }
}

pub data Week { lab: Lab, monday: Text, tuesday: Text, wednesday: Text }

// Three sittings that share some people. They're planned out of order, so their ids are too.
//
//          Monday         Tuesday        Wednesday
//     ann  5%             25%            12.5%
//     bo   12.5%          12.5%
//     cy   25%            None found     5%
//     di   None found                    50%
//     ed   Didn't finish  25%
//     flo  50%                           Didn't finish
//     gus                 Didn't finish
//     hal                 50%
//     ivy                                25%
pub fn week() -> Week {
  var lab = new_lab()
  tuesday = lab.sitting(plan_for("Tuesday", 2), [
    ("hal", "---+"), ("gus", ""), ("ed", "+-++"), ("cy", "+++-"), ("bo", "-+++"), ("ann", "--++"),
  ])

  wednesday = lab.sitting(plan_for("Wednesday", 3), [
    ("ann", "-+++"), ("cy", "++++"), ("di", "++-+"), ("flo", "+++"), ("ivy", "--++"),
  ])

  monday = lab.sitting(plan_for("Monday", 1), [
    ("ann", "++++"), ("bo", "-+++"), ("cy", "--++"), ("di", "----"), ("ed", "++"), ("flo", "---+"),
  ])

  Week { lab, monday, tuesday, wednesday }
}

// Has Tess start a study from the first of these and add the rest in turn, and returns its id.
pub fn Lab.study_of(self, session_ids: [Text]) -> Text {
  id = @tess.send(Server.studies.start(session_ids[0]))
  for later in session_ids[1..] { @tess.send(Server.studies.add_sessions(id, [copy later])) }
  id
}
