import calls { Edit }
import tasks
import test_tabs { BrowserTab, css, open_blank_tab }
import server/scenarios
import server/scenarios { TestClient, becomes_true, kill, wait }
import ../share/threshold { Cup }
import ./account
import ./account { UserName, signed_in }
import ./bench { Setup }
import ./findings
import ./helpers { Room, bench_of, opened, plan_for, prepared, prepared_by, run_again, setup_of }
import ./main { play }
import ./overview
import ./people { invited }
import ./reruns
import ./sessions
import ./sheet
import ./studies

with scenarios

// A closed session whose trays have a gap, and whose sheet reached version 3. Cy had tray 1, Ann 2,
// Ed 4 and Bo 5. Di had tray 3 and was taken off, and Ed didn't finish. Their accounts are made in
// another order.
fn monday() -> Room {
  tess = invited("tess", :technician).client
  [ann, bo, cy, di, ed] = ["ann", "bo", "cy", "di", "ed"].map(name => invited(name)) else never
  var room = prepared_by(tess, [cy, ann, di, ed, bo], plan: plan_for("Monday", 1))
  room.take_off(room.panel.remove(2).id)
  for _ in 0..2 { room.reshuffle() }
  expect room.setup().sheet_version == 3
  room.hold(["++++", "-+++", "++", "+++-"])
  room
}

fn eighth_of_march() -> time.Date { time.Date.of(2027, 3, 8) else never }

fn trays_of(technician: TestClient, id: Str) -> List<Text> {
  technician.send(Server.sheet.of(id)).trays.map(it => "{it.name} {it.number}")
}

const whole_panel: List<Text> = ["cy 1", "ann 2", "ed 3", "bo 4"]

fn session_count(technician: TestClient) -> Int { technician.send(Server.sessions.list()).size }

test "the new session has the old plan and panel, takes a newcomer, and outlasts a restart" {
  play(() => {
    Room { id: old_id, tess, .. } = monday()
    Rerun { id, lost_accounts, is_runner_left_off } =
      run_again(tess, old_id, today: eighth_of_march())
    expect lost_accounts == [] and not is_runner_left_off
    expect trays_of(tess, id) == whole_panel

    _ = tess.send(Server.panel.add(id, [invited("flo").id]))
    kill()
    scenarios.start([])
    plan = plan_for("Monday", 8)
    expect setup_of(tess, id)
      == Setup { id, number: 2, stage: :preparing, plan, trays: [1, 2, 3, 4, 5], sheet_version: 1 }
    expect trays_of(tess, id) == whole_panel + ["flo 5"]
    expect bench_of(tess, id).tasters.all(it => it.rounds_done == 0)
  })
}

test "whoever ran it again runs it alone, until a colleague joins in" {
  play(() => {
    (Room { id: old_id, tess, .. }, tim) = (monday(), invited("tim", :technician).client)
    id = run_again(tim, old_id).id
    expect tess.send(Server.overview.of(id)).run_by == "tim"
    expect tess.send(Server.sheet.of(id)) fails e and e.kind is :forbidden
    tess.send(Server.sessions.join_crew(id))
    expect tess.send(Server.sheet.of(id)) == tim.send(Server.sheet.of(id))
  })
}

test "the new session can be edited and deleted, which leaves the old one alone" {
  play(() => {
    earlier = monday()
    results = earlier.tess.send(Server.overview.of(earlier.id))
    room = earlier.run_again()
    room.change_plan(plan => plan.ladder = [1, 2])
    expect room.setup().sheet_version == 2
    room.delete()
    expect session_count(room.tess) == 1
    expect room.tess.send(Server.overview.of(earlier.id)) == results
  })
}

// ## Who is left off

test "whoever is disabled is left off and named, and the other trays close up" {
  play(() => {
    Room { id: old_id, tess, panel, .. } = monday()
    tess.send(Server.people.set_disabled(panel[1].id, true))
    rerun = run_again(tess, old_id)
    expect rerun.lost_accounts == ["ann"] and not rerun.is_runner_left_off
    expect trays_of(tess, rerun.id) == ["cy 1", "ed 2", "bo 3"]

    tess.send(Server.people.set_disabled(panel[1].id, false))
    expect trays_of(tess, run_again(tess, old_id).id) == whole_panel
  })
}

test "with everyone disabled, the new session can't open until someone is added" {
  play(() => {
    earlier = monday()
    tess = copy earlier.tess
    for person in earlier.ids() { tess.send(Server.people.set_disabled(person, true)) }
    rerun = run_again(tess, earlier.id)
    expect rerun.lost_accounts == ["cy", "ann", "ed", "bo"] and trays_of(tess, rerun.id) == []

    room = Room { ..earlier, id: rerun.id }
    expect room.open() fails e and e.message == "Put someone on the panel first."
    _ = room.add([invited("flo").id])
    room.open()
    expect trays_of(tess, room.id) == ["flo 1"]
  })
}

test "someone who hasn't accepted keeps their place, unless their invitation is withdrawn" {
  play(() => {
    room = opened(["ann"])
    tess = copy room.tess
    tess.send(Server.people.invite("Zoe", "zoe@example.com", :panelist))
    zoe = tess.send(Server.panel.candidates(room.id)).first_where(it => it.name == "Zoe") else never
    _ = room.add([copy zoe.id])
    room.close()
    expect trays_of(tess, run_again(tess, room.id).id) == ["ann 1", "Zoe 2"]

    tess.send(Server.people.withdraw(zoe.id))
    rerun = run_again(tess, room.id)
    expect rerun.lost_accounts == ["Zoe"] and trays_of(tess, rerun.id) == ["ann 1"]
  })
}

test "a technician who was on the panel is left off only if they run it again themselves" {
  play(() => {
    room = monday()
    signed_in("admin").send(Server.people.set_role(room.panel[1].id, :technician))
    ann = signed_in("ann")
    rerun = run_again(ann, room.id)
    expect rerun.is_runner_left_off and rerun.lost_accounts == []
    expect trays_of(ann, rerun.id) == ["cy 1", "ed 2", "bo 3"]

    id = run_again(room.tess, room.id).id
    expect trays_of(room.tess, id) == whole_panel
    expect ann.send(Server.sheet.of(id)) fails e and e.kind is :forbidden
  })
}

// ## What must hold

test "in 50 runs, each of Cy's rounds has its odd cup in every place" {
  play(() => {
    Room { id, tess, .. } = monday()
    sheets = List.filled_by(50, _ => tess.send(Server.sheet.of(run_again(tess, id).id)).trays)
    for round in 0..4 {
      expect Cup.all.all(cup => sheets.any(trays => trays[0].odd_cups[round] == cup))
    }

    expect sheets.any(trays => trays[0].odd_cups != trays[1].odd_cups)
  })
}

test "the old results and their study stay as they were, and the study then accepts the new one" {
  play(() => {
    earlier = monday()
    tess = copy earlier.tess
    study = tess.send(Server.studies.start(earlier.id))
    (results, found) =
      (tess.send(Server.overview.of(earlier.id)), tess.send(Server.findings.of(study)))
    room = Room { ..earlier, id: run_again(tess, earlier.id, today: eighth_of_march()).id }
    room.open()
    for panelist in 0..4 { room.taste(panelist, "--++") }
    for is_closed in [false, true] {
      if is_closed { room.close() }
      expect tess.send(Server.overview.of(earlier.id)) == results
      expect tess.send(Server.findings.of(study)) == found
    }

    expect tess.send(Server.studies.candidates(study)).map(it => it.id) == [copy room.id]
    tess.send(Server.studies.add_sessions(study, [copy room.id]))
    expect tess.send(Server.findings.of(study)).sittings.map(it => it.id) == [earlier.id, room.id]
  })
}

test "a panelist is refused, and so is a session that's being prepared, open or deleted" {
  play(() => {
    room = monday()
    expect run_again(room.panel[1].client, room.id) fails e and e.kind is :forbidden

    (tess, later) = (copy room.tess, prepared_by(room.tess, room.panel))
    for is_open in [false, true] {
      if is_open { later.open() }
      expect run_again(tess, later.id) fails e
        and e.message == "That session isn't closed, so it can't be run again."
    }

    later.delete()
    expect run_again(tess, later.id) fails e and e.message == "That session has been deleted."
    expect session_count(tess) == 1
  })
}

test "one request makes one whole session or none, even if the server crashes or its disk fails" {
  set_time_limit(2m)
  play(() => {
    room = prepared(["bo", "ann"])
    room.hold([])
    same_call = room.tess.with_header("idempotency-key", "one-press")
    _ = simulate(() => same_call.post_call(Server.reruns.start(room.id, eighth_of_march())))
    made = room.tess.send(Server.sessions.list()).filter(it => it.id != room.id)
    expect made.size <= 1 and made.all(it => trays_of(room.tess, it.id) == ["bo 1", "ann 2"])

    id = run_again(same_call, room.id, today: eighth_of_march()).id
    expect session_count(room.tess) == 2 and trays_of(room.tess, id) == ["bo 1", "ann 2"]
  })
}

test "two technicians who run it again as someone is disabled each get a whole session" {
  set_time_limit(2m)
  play(() => {
    room = prepared(["bo", "ann"])
    room.hold([])
    crew = [copy room.tess, signed_in("admin")]
    simulate(only: [], () => {
      reruns = tasks.map_index(3, i => {
        if i < 2 { return some(run_again(crew[i], room.id)) }
        crew[0].send(Server.people.set_disabled(room.panel[0].id, true))
        none
      })

      expect session_count(room.tess) == 3
      for i in 0..2 {
        Rerun { id, lost_accounts, .. } = copy reruns[i] else never
        expect (lost_accounts == [] and trays_of(crew[i], id) == ["bo 1", "ann 2"])
          or (lost_accounts == ["bo"] and trays_of(crew[i], id) == ["ann 1"])
      }
    })
  })
}

test "a request that races a latecomer and the close is refused, or gets the final panel" {
  set_time_limit(2m)
  play(() => {
    (room, bo) = (opened(["ann"]), invited("bo"))
    simulate(only: [], () => {
      replies = tasks.map_index(2, i => {
        if i == 0 {
          return room.tess.post_call(Server.reruns.start(room.id, eighth_of_march()))
        }

        _ = room.add([copy bo.id])
        room.tess.post_call(Server.sessions.close(room.seen()))
      })

      made = room.tess.send(Server.sessions.list()).filter(it => it.id != room.id)
      expect (replies[0].status(), made.size) is (200, 1) | (400, 0)
      expect made.all(it => trays_of(room.tess, it.id) == ["ann 1", "bo 2"])
    })
  })
}

// ## The button

fn shown_trays(tab: BrowserTab) -> List<Text> { tab.texts(css(".tasters li > div")) }

fn notices(tab: BrowserTab) -> List<Text> {
  tab.texts(css("[data-kind=warning]")).map(it => it.replace(" ×", ""))
}

test "one press goes to the new session, which has the date of the press" with test_tabs {
  play(() => {
    room = monday()
    tab = room.tess.open_tab("/sessions/{room.id}")
    wait(168h)
    tab.click("Run it again")
    expect tab.address() == "/sessions/{room.tess.send(Server.sessions.list())[0].id}"
    expect tab.texts(css("main > header :is(h1, p, .badge)"))
      == ["Monday", "Session 2 · Monday, 8 March 2027 · Run by tess", "Preparing"]
    expect tab.texts(css(".facts dd"))
      == ["Mundaring Weir, 200 mg/L", "Leederville bore, 1,000 mg/L", "20% new source"]
    expect tab.texts(css(".ladder li")) == ["5%", "12.5%", "25%", "50%"]
    expect shown_trays(tab) == ["cy Tray 1", "ann Tray 2", "ed Tray 3", "bo Tray 4"]
    expect notices(tab) == [] and not tab.is_visible("Run it again")
  })
}

test "at 7 am in Perth, the new session has Perth's date and not UTC's" with test_tabs {
  play(() => {
    (room, tim) = (monday(), invited("tim", :technician).client)
    wait(182h)
    expect time.date(Clock.now()) == eighth_of_march()
    open_blank_tab(browser: "perth").set_time_zone("Australia/Perth")
    tab = tim.open_tab("/sessions/{room.id}", browser: "perth")
    tab.click("Run it again")
    expect tab.is_visible("Session 2 · Tuesday, 9 March 2027 · Run by tim")
  })
}

test "the technician is told who was left off, until they dismiss it" with test_tabs {
  play(() => {
    room = monday()
    room.tess.send(Server.people.set_disabled(room.panel[1].id, true))
    tab = room.tess.open_tab("/sessions/{room.id}")
    tab.click("Run it again")
    wait(5m)
    expect shown_trays(tab) == ["cy Tray 1", "ed Tray 2", "bo Tray 3"]
    expect notices(tab) == ["Left off the panel, since their account is disabled or gone: ann."]
    tab.click("Dismiss")
    expect becomes_true(2s, () => notices(tab) == [])
  })
}

test "a technician who was on the panel is told that they were left off, and who else was"
    with test_tabs {
  play(() => {
    room = monday()
    signed_in("admin").send(Server.people.set_role(room.panel[1].id, :technician))
    for i in [0, 2, 3] {
      room.tess.send(Server.people.set_disabled(room.panel[i].id, true))
    }

    tab = signed_in("ann").open_tab("/sessions/{room.id}")
    tab.click("Run it again")
    expect notices(tab) == [
      "Left off the panel, since their account is disabled or gone: cy, ed, bo.",
      "You were left off the panel, since you run this session.",
    ]
    expect shown_trays(tab) == [] and tab.is_disabled("Open session")
  })
}

test "a press that's sent twice makes one session, and a later press makes another" with test_tabs {
  play(() => {
    room = monday()
    room.tess.send(Server.people.set_disabled(room.panel[1].id, true))
    tab = room.tess.open_tab("/sessions/{room.id}")
    tab.set_network(each(:lost_reply(1), :lost_request(1), :repeat(5s)))
    tab.click("Run it again")
    wait(45s)
    expect session_count(room.tess) == 2 and shown_trays(tab).size == 3 and notices(tab).size == 1

    tab.set_network(:ok)
    tab.back()
    tab.click("Run it again")
    expect session_count(room.tess) == 3
  })
}

test "pressing again on a slow connection, while the old screen still shows, makes no more"
    with test_tabs {
  play(() => {
    room = monday()
    tab = room.tess.open_tab("/sessions/{room.id}")
    tab.set_network(:late_reply(3s), only: each("reruns/start", "overview/of"))
    for _ in 0..20 {
      if tab.is_visible("Run it again") and tab.is_enabled("Run it again") {
        tab.click("Run it again")
      }

      wait(500ms)
    }

    wait(30s)
    expect session_count(room.tess) == 2 and shown_trays(tab).size == 4
  })
}

test "a panelist has no button, and nor has a session that isn't closed" with test_tabs {
  play(() => {
    room = opened(["ann"])
    (hers, anns) = (
      room.tess.open_tab("/sessions/{room.id}"),
      room.panel[0].client.open_tab("/sessions/{room.id}"),
    )
    expect not hers.is_visible("Run it again")
    room.close()
    expect becomes_true(15s, () => hers.is_visible("Run it again") and anns.is_visible("Closed"))
    expect not anns.is_visible("Run it again")
  })
}

test "the button isn't printed, and on a phone it works and a long notice fits above the nav"
    with test_tabs {
  set_time_limit(2m)
  play(() => {
    (room, long_name) =
      (opened(["a", "b", "c", "d", "e", "f", "g"]), UserName.of("W".repeat(100)) else never)
    room.close()
    for i, person in room.panel {
      _ = person.client.send(
        Server.account.rename(Edit.of(person.client.send(Server.account.my_name()), long_name))
      )
      room.tess.send(Server.people.set_disabled(room.panel[i].id, true))
    }

    tab = room.tess.open_tab("/sessions/{room.id}")
    tab.set_printing(true)
    expect not tab.is_visible("Run it again")
    tab.set_printing(false)
    tab.resize(390, 700)
    tab.tap("Run it again")
    expect becomes_true(5s, () => tab.is_visible("Preparing"))

    (notice, nav) = (tab.bounding_box(css(".toast")), tab.bounding_box(css(".shell nav")))
    expect notice.x >= 0.0 and notice.y >= 0.0 and notice.y + notice.height <= nav.y
    expect not tab.overflows_horizontally(css(".toast"))
  })
}
