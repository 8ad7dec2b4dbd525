import calls { Edit, Seen }
import test_tabs { BrowserTab, css }
import server/scenarios { TestClient, anonymous, becomes_true, kill, start }
import ../share/advice { Limit }
import ../share/plan { Water }
import ./account { signed_in }
import ./helpers { Lab, Week, closed, new_lab, opened, plan_for, results_for, week }
import ./main { play }
import ./own_sessions
import ./people { invited }

with scenarios

fn thresholds(found: Findings) -> List<(Text, Outcome)> {
  found.people.map(person => (copy person.name, person.outcome)).sorted_by(it => it.0[..])
}

const week_thresholds: List<(Text, Outcome)> = [
  ("ann", :threshold(12.5)), ("bo", :threshold(12.5)), ("cy", :threshold(25)), ("di", :not_found),
  ("ed", :threshold(25)), ("flo", :threshold(50)), ("gus", :unfinished), ("hal", :threshold(50)),
  ("ivy", :threshold(25)),
]

test "a study of one session has that session's plan and thresholds, and a limit of 25%" {
  play(() => {
    room = closed()
    found = room.tess.send(Server.findings.of(room.tess.send(Server.studies.start(room.id))))
    results = results_for(room.tess, room.id)
    expect found.plan == results.plan and found.outline.limit == 25
    expect thresholds(found) == results.scorecards.map(card => (copy card.name, card.outcome))
  })
}

test "a study finds the same in whichever order its sessions were added, and after a restart" {
  play(() => {
    Week { lab, monday, tuesday, wednesday } = week()
    id = lab.study_of([copy monday, copy tuesday, copy wednesday])
    found = lab.tess.send(Server.findings.of(id))
    expect thresholds(found) == week_thresholds
    expect found.sittings.map(it => it.title) == ["Monday", "Tuesday", "Wednesday"]

    reversed = lab.tess.send(Server.findings.of(lab.study_of([wednesday, tuesday, monday])))
    expect reversed.people == found.people and reversed.sittings == found.sittings
    expect reversed.plan == Plan { ..found.plan, title: "Wednesday" }

    kill()
    start([])
    expect lab.tess.send(Server.findings.of(id)) == found
  })
}

test "two people with the same name are still two people" {
  play(() => {
    Week { lab, monday, tuesday, wednesday } = week()
    id = lab.study_of([monday, tuesday, wednesday])
    before = lab.tess.send(Server.findings.of(id)).people
    _ = lab.client("hal").send(Server.account.rename(Edit.of("hal", "ann")))
    after = lab.tess.send(Server.findings.of(id)).people
    expect after.map(it => it.outcome) == before.map(it => it.outcome)
    expect after.count(it => it.name == "ann") == 2
  })
}

test "a study keeps the TDS figures only if every session gives the same two" {
  play(() => {
    var lab = new_lab()
    (usual, new) = (each(some(200), some(210), none), each(some(1000), some(950), none))
    other = Plan {
      ..plan_for("Tuesday", 2),
      usual_water: Water { name: "mundaring weir", solids: usual },
      new_source: Water { name: "LEEDERVILLE BORE", solids: new },
    }

    panel = [("ann", "++++")]
    id = lab.study_of([lab.sitting(other, panel), lab.sitting(plan_for("Monday", 1), panel)])
    plan = lab.tess.send(Server.findings.of(id)).plan
    expect plan.solids_in(20) == if usual == 200 and new == 1000 { some(360) } else { none }
    expect (plan.usual_water.name, plan.new_source.name) == ("Mundaring Weir", "Leederville bore")
  })
}

// Tries each thing that can be done with a study, and expects them all to be refused in this way.
fn expect_shut_out(client: TestClient, outline: Outline, other: Str, kind: calls.CallErrorKind) {
  id = outline.id
  expect client.send(Server.findings.of(id)) fails e and e.kind == kind
  expect client.send(Server.studies.list()) fails e and e.kind == kind
  expect client.send(Server.studies.candidates(id)) fails e and e.kind == kind
  expect client.send(Server.studies.start(other)) fails e and e.kind == kind
  expect client.send(Server.studies.rename(id, Edit.of("Monday", "Mine"))) fails e
    and e.kind == kind
  expect client.send(Server.studies.set_proposed(id, Edit.of(20, 5))) fails e and e.kind == kind
  expect client.send(Server.studies.set_limit(id, Edit.of(25, 5))) fails e and e.kind == kind
  expect client.send(Server.studies.add_sessions(id, [Text(other)])) fails e and e.kind == kind
  expect client.send(Server.studies.remove_session(id, other)) fails e and e.kind == kind
  expect client.send(Server.studies.delete(Seen.of(outline))) fails e and e.kind == kind
}

test "a panelist, a visitor and a technician who was demoted can't see or change a study" {
  play(() => {
    (Week { lab, monday, tuesday, .. }, tom) = (week(), invited("tom", :technician))
    found = tom.client.send(Server.findings.of(tom.client.send(Server.studies.start(monday))))
    signed_in("admin").send(Server.people.set_role(tom.id, :panelist))
    expect_shut_out(lab.client("ann"), found.outline, tuesday, :forbidden)
    expect_shut_out(tom.client, found.outline, tuesday, :forbidden)
    expect_shut_out(anonymous(), found.outline, tuesday, :signed_out)
    expect lab.tess.send(Server.findings.of(found.outline.id)) == found
    expect lab.client("ann")
        .send(Server.own_sessions.list())
        .reversed()
        .filter_map(it => it.outcome)
      == [:threshold(5), :threshold(25), :threshold(12.5)]
  })
}

// ## The page

// The share, who would notice, and the likely range.
fn answer(tab: BrowserTab) -> List<Text> { tab.texts(css(".headline, .verdict, .range")) }

fn totals(tab: BrowserTab) -> List<Text> { tab.texts(css(".stats dd:first-of-type")) }

fn figures(tab: BrowserTab) -> List<Text> {
  tab.texts(css(".answer p, .stats dd"))
    + [".line", ".band"].map(shape => tab.attribute(css(shape), "points") else panic("no chart"))
}

test "a study starts with its session's figures, which move as more are added" with test_tabs {
  play(() => {
    (Week { lab, monday, tuesday, wednesday }, tom) = (week(), invited("tom", :technician).client)
    tab = lab.tess.open_tab("/sessions/{monday}")
    mondays = figures(tab)
    tab.click("Start a study")
    id = copy tom.send(Server.studies.list())[0].id
    expect tab.address() == "/studies/{id}" and figures(tab) == mondays
    expect answer(tab) == [
      "40%",
      "2 of 5 panelists would notice a blend of 20% (about 360 mg/L).",
      "Among customers, that's likely to be 12% to 88%.",
    ]

    lab.tess.send(Server.studies.add_sessions(id, [tuesday]))
    tab.reload()
    expect answer(tab) == [
      "14%",
      "1 of 7 panelists would notice a blend of 20% (about 360 mg/L).",
      "Among customers, that's likely to be 3% to 75%.",
    ]

    for _ in 0..2 { tom.send(Server.studies.add_sessions(id, [copy wednesday])) }
    expect becomes_true(15s, () => tab.has_text(css("main header"), "3 sessions · 9 people"))
    expect answer(tab) == [
      "25%",
      "2 of 8 panelists would notice a blend of 20% (about 360 mg/L).",
      "Among customers, that's likely to be 7% to 86%.",
    ]
    expect tab.has_text(css(".caveat"), "At the next one up, 25%, it was 5 of 8.")
    tab.type(css(".answer input"), "25")
    expect answer(tab) == [
      "63%",
      "5 of 8 panelists would notice a blend of 25% (about 400 mg/L).",
      "Among customers, that's likely to be 31% to 86%.",
    ]
    expect totals(tab) == ["12.5%", "25%", "1", "1"]
    expect tab.has_text(css(".method"), "the middle one, or the later of the middle two")
    expect tab.has_text(css(".method"), "a top no higher than the limit")
  })
}

// What a study's page says once its limit has been changed to this.
fn advice_at(lab: Lab, id: Str, limit: Limit) -> Text {
  was = lab.tess.send(Server.findings.of(id)).outline.limit
  _ = lab.tess.send(Server.studies.set_limit(id, Edit.of(was, limit)))
  tab = lab.tess.open_tab("/studies/{id}")
  said = tab.texts(css(".advice p")).join(" ")
  tab.close()
  said
}

fn up_to(blend: Str, limit: Int) -> Text {
  "Up to a blend of {blend}, at most {limit}% of customers are likely to notice."
}

test "a small study says how many people it takes, until the limit is high enough" with test_tabs {
  play(() => {
    Week { lab, monday, tuesday, wednesday } = week()
    id = lab.study_of([monday, tuesday, wednesday])
    expect advice_at(lab, id, 25)
      == "This study can't show that any blend keeps within 25%. That takes at least 12 people who finish, and it has 8."
    expect advice_at(lab, id, 31)
      == "This study can't show that any blend keeps within 31%. That takes at least 9 people who finish, and it has 8."
    expect advice_at(lab, id, 32) == up_to("5%", 32) and advice_at(lab, id, 58) == up_to("5%", 58)
    expect advice_at(lab, id, 59) == up_to("12.5%", 59)
  })
}

// A study of one session, in which each group is a number of people and the marks that they got.
fn study_with(edit lab: Lab, groups: [(Size, Str)]) -> Text {
  marks = groups.flat_map(((people, own_marks)) => List.filled(people, own_marks))
  names = List.filled_by(marks.size, i => "p{i}")
  panel = List.filled_by(marks.size, i => (names[i][..], marks[i]))
  lab.study_of([lab.sitting(plan_for("Monday", 1), panel)])
}

test "a study of forty advises each blend in turn as the limit rises" with test_tabs {
  set_time_limit(2m)
  play(() => {
    var lab = new_lab()
    id = study_with(edit lab, [(2, "-+++"), (6, "--++"), (12, "---+"), (20, "----")])
    for (limit, blend) in [(9, "5%"), (16, "5%"), (17, "12.5%"), (34, "12.5%"), (35, "25%")] {
      expect advice_at(lab, id, limit) == up_to(blend, limit)
    }

    expect advice_at(lab, id, 65) == "{up_to("50%", 65)} Nothing stronger was tasted."
    expect advice_at(lab, id, 8)
      == "This study can't show that any blend keeps within 8%. That takes at least 42 people who finish, and it has 40."
  })
}

test "a study that has enough people, too many of whom notice, doesn't ask for more"
    with test_tabs {
  set_time_limit(2m)
  play(() => {
    var lab = new_lab()
    half = each(10, 6)  // Twelve people are just enough.
    id = study_with(edit lab, [(half, "++++"), (half, "----")])
    expect advice_at(lab, id, 25) == "This study can't show that any blend keeps within 25%."
  })
}

test "a study in which nobody finished has two sentences and no chart" with test_tabs {
  play(() => {
    var lab = new_lab()
    id = study_with(edit lab, [(2, "+++")])
    expect advice_at(lab, id, 25)
      == "This study can't show that any blend keeps within 25%. That takes at least 12 people who finish, and it has 0."
    expect advice_at(lab, id, 99)
      == "This study can't show that any blend keeps within 99%. That takes at least 1 person who finishes, and it has 0."
    expect lab.tess.open_tab("/studies/{id}").count(css(".explorer, .stats")) == 0
  })
}

test "only technicians are offered studies, and one who is demoted loses sight of them"
    with test_tabs {
  play(() => {
    (Week { lab, monday, .. }, tom) = (week(), invited("tom", :technician))
    tab = tom.client.open_tab("/")
    tab.click("Studies")
    expect tab.has_text(css("main"), "There are no studies.")
    id = lab.study_of([copy monday])
    expect becomes_true(15s, () => tab.texts(css("td")) == ["Monday", "Leederville bore", "1"])
    tab.click("Monday")
    expect tab.count(css(".advice")) == 1

    signed_in("admin").send(Server.people.set_role(tom.id, :panelist))
    expect becomes_true(15s, () => tab.count(css(".advice")) == 0)

    ann = lab.client("ann").open_tab("/sessions/{monday}")
    expect not ann.is_visible("Studies") and not ann.is_visible("Start a study")
    for address in ["/studies", "/studies/{id}"] {
      ann.visit(address)
      expect ann.is_visible("Go to your sessions") and not ann.screen().contains("Monday")
    }
  })
}

// ## The table

pub const week_rows: List<Text> = [
  "ann|12.5%|5%|25%|12.5%",
  "bo|12.5%|12.5%|12.5%|",
  "cy|25%|25%|None found|5%",
  "ed|25%|Didn't finish|25%|",
  "ivy|25%|||25%",
  "flo|50%|50%||Didn't finish",
  "hal|50%||50%|",
  "di|None found|None found||50%",
  "gus|Didn't finish||Didn't finish|",
]

fn table_rows(tab: BrowserTab) -> List<Text> {
  tab.texts(css(".participants td"))
    .chunks(tab.count(css(".participants thead th")))
    .list()
    .map(row => row.join("|"))
}

test "the table has each person's thresholds, under sessions that are in date order"
    with test_tabs {
  play(() => {
    Week { lab, monday, tuesday, wednesday } = week()
    id = lab.study_of([wednesday, copy tuesday, copy monday])
    tab = lab.tess.open_tab("/studies/{id}")
    expect table_rows(tab) == week_rows
    expect tab.texts(css("th a")) == ["Monday", "Tuesday", "Wednesday"]

    // The columns move up when one goes.
    lab.tess.send(Server.studies.remove_session(id, monday))
    expect becomes_true(15s, () => tab.texts(css("th a")) == ["Tuesday", "Wednesday"])
    expect table_rows(tab)[0] == "bo|12.5%|12.5%|" and table_rows(tab).has("ann|25%|25%|12.5%")
    tab.click(css("th a", text: "Tuesday"))
    expect tab.address() == "/sessions/{tuesday}" and tab.is_visible("Everyone's picks")
  })
}

test "a study whose only panel was empty still has a page" with test_tabs {
  play(() => {
    room = opened(["ann"])
    room.take_off(room.panel[0].id)
    room.close()
    tab = room.tess.open_tab("/sessions/{room.id}")
    tab.click("Start a study")
    expect tab.is_visible("That takes at least 12 people who finish, and it has 0.")
    expect tab.is_visible("Nobody was on these sessions' panels.")
  })
}
