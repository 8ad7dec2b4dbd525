import calls { Edit, Seen }
import server/scenarios { TestClient, anonymous, kill, start }
import ../share/plan { Water }
import ./account { signed_in }
import ./helpers { Week, closed, new_lab, plan_for, week }
import ./main { play }
import ./overview
import ./own_sessions
import ./people { invited }

with scenarios

fn thresholds(found: Findings) -> List<(Text, Outcome)> {
  found.people.map(person => (copy person.name, person.outcome)).sorted_by(it => it.0[..])
}

const week_thresholds: List<(Text, Outcome)> = [
  ("ann", :threshold(12.5)), ("bo", :threshold(12.5)), ("cy", :threshold(25)), ("di", :not_found),
  ("ed", :threshold(25)), ("flo", :threshold(50)), ("gus", :unfinished), ("hal", :threshold(50)),
  ("ivy", :threshold(25)),
]

test "a study of one session has that session's plan and thresholds, and a limit of 25%" {
  play(() => {
    room = closed()
    found = room.tess.send(Server.findings.of(room.tess.send(Server.studies.start(room.id))))
    :results(results) = room.tess.send(Server.overview.of(room.id)).body else never
    expect found.plan == results.plan and found.outline.limit == 25
    expect thresholds(found) == results.scorecards.map(card => (copy card.name, card.outcome))
  })
}

test "a study finds the same in whichever order its sessions were added, and after a restart" {
  play(() => {
    Week { lab, monday, tuesday, wednesday } = week()
    id = lab.study_of([copy monday, copy tuesday, copy wednesday])
    found = lab.tess.send(Server.findings.of(id))
    expect thresholds(found) == week_thresholds
    expect found.sittings.map(it => it.title) == ["Monday", "Tuesday", "Wednesday"]

    reversed = lab.tess.send(Server.findings.of(lab.study_of([wednesday, tuesday, monday])))
    expect reversed.people == found.people and reversed.sittings == found.sittings
    expect reversed.plan == Plan { ..found.plan, title: "Wednesday" }

    kill()
    start([])
    expect lab.tess.send(Server.findings.of(id)) == found
  })
}

test "two people with the same name are still two people" {
  play(() => {
    Week { lab, monday, tuesday, wednesday } = week()
    id = lab.study_of([monday, tuesday, wednesday])
    before = lab.tess.send(Server.findings.of(id)).people
    _ = lab.client("hal").send(Server.account.rename(Edit.of("hal", "ann")))
    after = lab.tess.send(Server.findings.of(id)).people
    expect after.map(it => it.outcome) == before.map(it => it.outcome)
    expect after.count(it => it.name == "ann") == 2
  })
}

test "a study keeps the TDS figures only if every session gives the same two" {
  play(() => {
    var lab = new_lab()
    (usual, new) = (each(some(200), some(210), none), each(some(1000), some(950), none))
    other = Plan {
      ..plan_for("Tuesday", 2),
      usual_water: Water { name: "mundaring weir", solids: usual },
      new_source: Water { name: "LEEDERVILLE BORE", solids: new },
    }

    panel = [("ann", "++++")]
    id = lab.study_of([lab.sitting(other, panel), lab.sitting(plan_for("Monday", 1), panel)])
    plan = lab.tess.send(Server.findings.of(id)).plan
    expect plan.solids_in(20) == if usual == 200 and new == 1000 { some(360) } else { none }
    expect (plan.usual_water.name, plan.new_source.name) == ("Mundaring Weir", "Leederville bore")
  })
}

// Tries each thing that can be done with a study, and expects them all to be refused in this way.
fn expect_shut_out(client: TestClient, outline: Outline, other: Str, kind: calls.CallErrorKind) {
  id = outline.id
  expect client.send(Server.findings.of(id)) fails e and e.kind == kind
  expect client.send(Server.studies.list()) fails e and e.kind == kind
  expect client.send(Server.studies.candidates(id)) fails e and e.kind == kind
  expect client.send(Server.studies.start(other)) fails e and e.kind == kind
  expect client.send(Server.studies.rename(id, Edit.of("Monday", "Mine"))) fails e
    and e.kind == kind
  expect client.send(Server.studies.set_proposed(id, Edit.of(20, 5))) fails e and e.kind == kind
  expect client.send(Server.studies.set_limit(id, Edit.of(25, 5))) fails e and e.kind == kind
  expect client.send(Server.studies.add_sessions(id, [Text(other)])) fails e and e.kind == kind
  expect client.send(Server.studies.remove_session(id, other)) fails e and e.kind == kind
  expect client.send(Server.studies.delete(Seen.of(outline))) fails e and e.kind == kind
}

test "a panelist, a visitor and a technician who was demoted can't see or change a study" {
  play(() => {
    (Week { lab, monday, tuesday, .. }, (tom, tom_id)) = (week(), invited("tom", :technician))
    found = tom.send(Server.findings.of(tom.send(Server.studies.start(monday))))
    signed_in("admin").send(Server.people.set_role(tom_id, :panelist))
    expect_shut_out(lab.client("ann"), found.outline, tuesday, :forbidden)
    expect_shut_out(tom, found.outline, tuesday, :forbidden)
    expect_shut_out(anonymous(), found.outline, tuesday, :signed_out)
    expect lab.tess.send(Server.findings.of(found.outline.id)) == found
    expect lab.client("ann")
        .send(Server.own_sessions.list())
        .reversed()
        .filter_map(it => it.outcome)
      == [:threshold(5), :threshold(25), :threshold(12.5)]
  })
}
