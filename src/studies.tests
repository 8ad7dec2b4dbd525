import tasks
import test_tabs { BrowserTab, css }
import server/scenarios
import server/scenarios { TestClient, becomes_true, kill }
import ./findings
import ./helpers {
  Room, Week, closed, new_lab, opened, plan_for, prepared, prepared_by, sample_plan, week,
}
import ./main { play }
import ./overview
import ./people { invited }
import ./studies

with scenarios

fn new_outline(id: Str, room: Room) -> Outline {
  Outline { id, title: "Bore blend", proposed: 20, limit: 25, sessions: [copy room.id] }
}

test "any technician starts a study from a closed session, and it's listed after a restart" {
  play(() => {
    (room, tom) = (closed(), invited("tom", :technician).client)
    expect tom.send(Server.studies.list()) == []
    id = tom.send(Server.studies.start(room.id))
    kill()
    scenarios.start([])
    expect room.tess.send(Server.studies.list())
      == [StudyListing { id, title: "Bore blend", new_source: "Leederville bore", sessions: 1 }]
  })
}

test "a study can't be started from a session that isn't closed, or doesn't exist" {
  play(() => {
    room = if each(true, false) { opened(["ann"]) } else { prepared(["ann"]) }
    expect room.tess.send(Server.studies.start(room.id)) fails e
      and e.message == "That session isn't closed, so it can't be in a study."
    expect room.tess.send(Server.studies.start("unknown")) fails e and e.kind is :not_found
    expect room.tess.send(Server.studies.list()) == []
  })
}

test "changes to a study's title, proposed blend and limit at the same moment are all kept" {
  play(() => {
    (room, tom) = (closed(), invited("tom", :technician).client)
    id = tom.send(Server.studies.start(room.id))
    simulate(only: [], () => {
      replies = tasks.map_index(3, i => match i {
        0 => room.tess.post_call(Server.studies.rename(id, Edit.of("Bore blend", "Summer")))
        1 => tom.post_call(Server.studies.set_proposed(id, Edit.of(20, 12.5)))
        else => tom.post_call(Server.studies.set_limit(id, Edit.of(25, 10)))
      })

      expect replies.all(reply => reply.status() == 200)
      changed = Outline { ..new_outline(id, room), title: "Summer", proposed: 12.5, limit: 10 }
      expect tom.send(Server.studies.delete(Seen.of(changed))) succeeds
    })
  })
}

test "a change to something that a colleague has just changed is refused" {
  play(() => {
    (room, tom) = (closed(), invited("tom", :technician).client)
    id = tom.send(Server.studies.start(room.id))
    _ = tom.send(Server.studies.rename(id, Edit.of("Bore blend", "Summer")))
    _ = tom.send(Server.studies.set_proposed(id, Edit.of(20, 12.5)))
    _ = tom.send(Server.studies.set_limit(id, Edit.of(25, 10)))
    tess = room.tess
    expect tess.send(Server.studies.rename(id, Edit.of("Bore blend", "Winter"))) fails e
      and e.code == "changed_elsewhere"
    expect tess.send(Server.studies.set_proposed(id, Edit.of(20, 30))) fails e
      and e.code == "changed_elsewhere"
    expect tess.send(Server.studies.set_limit(id, Edit.of(25, 30))) fails e
      and e.code == "changed_elsewhere"
    expect tess.send(Server.studies.delete(Seen.of(new_outline(id, room)))) fails e
      and e.code == "changed_elsewhere"
  })
}

test "deleting a study leaves its session, and any other study of it" {
  play(() => {
    room = closed()
    (tess, results) = (copy room.tess, room.tess.send(Server.overview.of(room.id)))
    (id, other) =
      (tess.send(Server.studies.start(room.id)), tess.send(Server.studies.start(room.id)))
    tess.send(Server.studies.delete(Seen.of(new_outline(id, room))))
    expect tess.send(Server.studies.list()).map(it => it.id) == [other]
    expect tess.send(Server.overview.of(room.id)) == results
    expect tess.send(Server.studies.set_limit(id, Edit.of(25, 30))) fails e
      and e.message == "That study has been deleted."
  })
}

// ## Its sessions

fn offered(technician: TestClient, id: Str) -> List<Text> {
  technician.send(Server.studies.candidates(id)).map(it => it.title)
}

fn sizes(technician: TestClient) -> List<Int> {
  technician.send(Server.studies.list()).map(it => it.sessions)
}

test "a session can be in several studies, and adding or removing it twice changes nothing" {
  play(() => {
    (Week { lab, monday, tuesday, wednesday }, tom) = (week(), invited("tom", :technician).client)
    (other, id) = (lab.study_of([copy tuesday]), lab.study_of([copy wednesday]))
    expect offered(tom, id) == ["Monday", "Tuesday"]
    for _ in 0..2 {
      tom.send(Server.studies.add_sessions(id, [copy tuesday, copy monday, copy tuesday]))
      expect offered(tom, id) == [] and sizes(tom) == [3, 1]
    }

    for _ in 0..2 {
      tom.send(Server.studies.remove_session(id, tuesday))
      expect offered(tom, id) == ["Tuesday"] and sizes(tom) == [2, 1]
    }

    expect tom.send(Server.studies.remove_session(other, tuesday)) fails e
      and e.message == "A study needs a session, so its last can't be removed."
  })
}

test "a session with another ladder or other waters is neither offered nor accepted" {
  play(() => {
    var lab = new_lab()
    (plan, panel) = (sample_plan(), [("ann", "++++")])
    id = lab.study_of([lab.sitting(plan, panel)])
    shouted = Water { name: "LEEDERVILLE BORE", solids: 950 }
    alike = lab.sitting(Plan { ..plan, title: "Alike", new_source: shouted }, panel)
    for (other, part) in [
      (Plan { ..plan, ladder: [5, 12.5, 25, 60] }, "ladder"),
      (Plan { ..plan, ladder: [5, 12.5, 25, 50, 100] }, "ladder"),
      (Plan { ..plan, new_source: Water { ..plan.new_source, name: "Desal plant" } }, "new source"),
      (Plan { ..plan, usual_water: plan.new_source, new_source: plan.usual_water }, "usual water"),
    ] {
      adding = Server.studies.add_sessions(id, [copy alike, lab.sitting(other, panel)])
      expect lab.tess.send(adding) fails e
        and e.message == "That session's {part} isn't the same as this study's."
    }

    expect offered(lab.tess, id) == ["Alike"] and sizes(lab.tess) == [1]
    lab.tess.send(Server.studies.add_sessions(id, [alike]))
    expect sizes(lab.tess) == [2]
  })
}

test is_same_water {
  Water { name: "Évian bore" }, Water { name: "éVIAN BORE " } => true
  Water { name: "Évian bore" }, Water { name: "Evian bore" }  => false
}

test "a technician on an open session's panel is only told that it isn't closed" {
  play(() => {
    (done, tom) = (closed(), invited("tom", :technician))
    id = tom.client.send(Server.studies.start(done.id))
    room = prepared_by(done.tess, [copy tom])
    room.change_plan(plan => plan.ladder[3] = each(50, 60))
    room.open()
    room.taste(0, each("", "++++", "+-"))

    reason = "That session isn't closed, so it can't be in a study."
    expect tom.client.send(Server.studies.start(room.id)) fails e and e.message == reason
    expect tom.client.send(Server.studies.add_sessions(id, [copy room.id])) fails e
      and e.message == reason
    expect offered(tom.client, id) == [] and sizes(tom.client) == [1]
  })
}

// Sessions that nobody tasted. They're quick to set up, so a race can be run in more orders.
fn quiet_week() -> Week {
  var lab = new_lab()
  monday = lab.sitting(plan_for("Monday", 1), [("ann", "")])
  tuesday = lab.sitting(plan_for("Tuesday", 2), [("ann", "")])
  wednesday = lab.sitting(plan_for("Wednesday", 3), [("ann", "")])
  Week { lab, monday, tuesday, wednesday }
}

test "when two technicians each remove one of two sessions, one is refused" {
  play(() => {
    (Week { lab, monday, tuesday, .. }, tom) = (quiet_week(), invited("tom", :technician).client)
    id = lab.study_of([copy monday, copy tuesday])
    simulate(only: [], () => {
      replies = tasks.map_index(2, i => {
        if i == 0 {
          return lab.tess.post_call(Server.studies.remove_session(id, monday))
        }

        tom.post_call(Server.studies.remove_session(id, tuesday))
      })

      expect replies.count(reply => reply.status() == 200) == 1 and sizes(tom) == [1]
      expect replies.count(reply => reply.contains("its last can't be removed")) == 1
      expect offered(tom, id)[0] == if replies[0].status() == 200 { "Monday" } else { "Tuesday" }
    })
  })
}

test "sessions that are added and removed at the same moment as other changes are all kept" {
  play(() => {
    (Week { lab, monday, tuesday, wednesday }, tom) =
      (quiet_week(), invited("tom", :technician).client)
    id = lab.study_of([copy monday, copy tuesday])
    simulate(only: [], () => {
      replies = tasks.map_index(3, i => match i {
        0 => lab.tess.post_call(Server.studies.remove_session(id, monday))
        1 => tom.post_call(Server.studies.add_sessions(id, [copy wednesday]))
        else => tom.post_call(Server.studies.rename(id, Edit.of("Monday", "Summer")))
      })

      expect replies.all(reply => reply.status() == 200) and offered(tom, id) == ["Monday"]
      expect tom.send(Server.studies.list())[0].title == "Summer"
    })
  })
}

// ## On the page

fn saved_outline(technician: TestClient, id: Str) -> Outline {
  technician.send(Server.findings.of(id)).outline
}

const limit_field = "Limit (% who may notice)"

fn add_sessions_on_page(tab: BrowserTab, titles: [Str]) {
  for title in titles {
    tab.type("Sessions to add", title)
    tab.click(css("[role=option]"))
  }

  tab.click("Add to study")
}

test "sessions are added and removed on the page, and the figures follow" with test_tabs {
  play(() => {
    var Week { lab, monday, .. } = week()
    shouted = Water { name: "LEEDERVILLE BORE", solids: 950 }
    _ = lab.sitting(Plan { ..plan_for("Thursday", 4), new_source: shouted }, [("jo", "++++")])
    _ = lab.sitting(Plan { ..plan_for("Friday", 5), ladder: [5, 12.5, 25, 60] }, [("jo", "++++")])
    tab = lab.tess.open_tab("/studies/{lab.study_of([monday])}")
    expect tab.count(css(".sittings button")) == 0
    tab.type("Sessions to add", "day")
    expect tab.texts(css("[role=option]")).map(it => Text(it.cut_text(" (").0))
      == ["Session 1: Tuesday", "Session 2: Wednesday", "Session 4: Thursday"]

    add_sessions_on_page(tab, ["Wed", "Tue"])
    expect tab.is_visible("2 of 8 panelists would notice a blend of 20% (about 360 mg/L).")
    add_sessions_on_page(tab, ["Thu"])
    expect tab.is_visible("3 of 9 panelists would notice a blend of 20%.")
    tab.click("Remove session 4: Thursday (4 Mar 2027)")
    expect tab.is_visible("2 of 8 panelists would notice a blend of 20% (about 360 mg/L).")
  })
}

test "two technicians' forms for different settings are both saved at the first press"
    with test_tabs {
  play(() => {
    (room, tom) = (closed(), invited("tom", :technician).client)
    id = tom.send(Server.studies.start(room.id))
    (hers, his) = (room.tess.open_tab("/studies/{id}"), tom.open_tab("/studies/{id}"))
    hers.type("Title", "Summer")
    his.type(limit_field, "70")
    his.click("Save the limit")
    hers.click("Save the title")
    his.type("Proposed blend (% new source)", "30")
    his.click("Save the proposed blend")
    expect saved_outline(tom, id)
      == Outline { ..new_outline(id, room), title: "Summer", proposed: 30, limit: 70 }

    expect becomes_true(15s, () => hers.has_text(css(".verdict"), "a blend of 30% "))
    expect hers.has_text(css(".advice"), "Up to a blend of 12.5%, at most 70%")
    expect hers.value(limit_field) == "70" and his.texts(css("h1")) == ["Summer"]
  })
}

test "when two technicians change the same setting, the second is stopped and shown the other's"
    with test_tabs {
  play(() => {
    (room, tom) = (closed(), invited("tom", :technician).client)
    id = tom.send(Server.studies.start(room.id))
    tab = room.tess.open_tab("/studies/{id}")
    tab.type("Title", "Winter")
    _ = tom.send(Server.studies.rename(id, Edit.of("Bore blend", "Summer")))
    tab.click("Save the title")
    expect saved_outline(tom, id).title == "Summer" and tab.value("Title") == "Winter"
    expect tab.has_text(css(".settings"), "Summer")
  })
}

test "a limit that isn't a whole percentage from 1 to 99 is refused" with test_tabs {
  play(() => {
    room = closed()
    id = room.tess.send(Server.studies.start(room.id))
    tab = room.tess.open_tab("/studies/{id}")
    for typed in ["0", "100", "12.5", "", "99", "1"] {
      is_fair = typed == "99" or typed == "1"
      tab.type(limit_field, typed)
      tab.click("Save the limit")
      expect tab.count(css(".settings .field-error")) == if is_fair { 0 } else { 1 }
      expect "{saved_outline(room.tess, id).limit}" == if is_fair { typed } else { "25" }
    }

    // The server refuses them too.
    for (limit, status) in [("0", 400), ("100", 400), ("12.5", 400), ("50", 200)] {
      body = "\{\"id\":\"{id}\",\"change\":\{\"was\":1,\"now\":{limit}}}"
      expect room.tess.post("/_calls/studies/set_limit", body).status() == status
    }
  })
}

test "a study is deleted after a question, and its sessions' results stay as they were"
    with test_tabs {
  play(() => {
    (Week { lab, monday, tuesday, .. }, tom) = (week(), invited("tom", :technician).client)
    results = [copy monday, copy tuesday].map(it => tom.send(Server.overview.of(it)))
    id = lab.study_of([copy monday, copy tuesday])
    (hers, his) = (lab.tess.open_tab("/studies/{id}"), tom.open_tab("/studies/{id}"))
    hers.click("Delete study")
    hers.click("Cancel")
    expect sizes(tom) == [2]

    hers.click("Delete study")
    hers.click("Delete")
    expect hers.address() == "/studies" and sizes(tom) == []
    expect becomes_true(15s, () => his.is_visible("That study has been deleted."))
    expect [monday, tuesday].map(it => tom.send(Server.overview.of(it))) == results
  })
}

// ## Sittings of one day

// Runs a closed session again that day, and closes it unedited.
fn held_again(room: Room) -> Text {
  again = room.run_again()
  again.hold([])
  copy again.id
}

test "a study tells apart sittings that have the same title and date" with test_tabs {
  play(() => {
    room = prepared(["ann"])
    room.hold([])
    (_, third) = (held_again(room), held_again(room))
    id = room.tess.send(Server.studies.start(room.id))
    tab = room.tess.open_tab("/studies/{id}")
    tab.type("Sessions to add", "Bore")
    expect tab.texts(css("[role=option]"))
      == ["Session 2: Bore blend (1 Mar 2027)", "Session 3: Bore blend (1 Mar 2027)"]

    add_sessions_on_page(tab, ["Session 3", "Session 2"])
    shown = ["1", "2", "3"].map(number => "Bore blend Session {number} 1 Mar 2027")
    expect tab.texts(css("th.sitting")) == shown
    tab.click("Download CSV")
    expect tab.downloads()[0]
      .text()
      .lines()[0]
      .ends_with(
        ",Session 1: Bore blend (2027-03-01),Session 2: Bore blend (2027-03-01),Session 3: Bore blend (2027-03-01)"
      )

    tab.click("Remove session 2: Bore blend (1 Mar 2027)")
    expect tab.texts(css(".sittings small")) == ["Session 1 · 1 Mar 2027", "Session 3 · 1 Mar 2027"]
    expect saved_outline(room.tess, id).sessions == [copy room.id, third]
  })
}

// Each place in which a technician reads of a session.
type Place = listing | own_screen | offer | study_list | remove_button | table_heading | csv_heading

test "wherever a technician reads of two sessions, they differ, even if their plans don't"
    with test_tabs {
  play(() => {
    room = prepared(["ann"])
    room.hold([])
    (twins, place) = (List.filled_by(2, _ => held_again(room)), each(Place.all))
    id = room.tess.send(Server.studies.start(room.id))
    if place is not :offer { room.tess.send(Server.studies.add_sessions(id, twins)) }
    tab = room.tess.open_tab(if place is :listing { "/" } else { "/studies/{id}" })
    labels = match place {
      :listing => tab.texts(css("tbody tr"))
      :own_screen => twins.flat_map(twin => {
        tab.visit("/sessions/{twin}")
        tab.texts(css("main > header hgroup"))
      })
      :offer => {
        tab.type("Sessions to add", "Bore")
        tab.texts(css("[role=option]"))
      }
      :study_list => tab.texts(css(".sittings li"))
      :remove_button =>
        List.filled_by(3, i => { tab.name_of(css(".sittings li:nth-child({i + 1}) button")) })
      :table_heading => tab.texts(css("th.sitting"))
      :csv_heading => {
        tab.click("Download CSV")
        tab.downloads()[0].text().lines()[0].split(',').list()[2..].map(it => Text(it))
      }
    }

    expect labels.size >= 2 and Set.of(labels).size == labels.size
  })
}
