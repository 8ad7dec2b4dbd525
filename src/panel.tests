import tasks
import test_tabs { BrowserTab, css, role }
import server/scenarios { becomes_true, kill, start, wait }
import ./account { signed_in }
import ./helpers { Room, bench_of, opened, planned, prepared, prepared_by, results_for }
import ./main { play }
import ./people { invited }
import ./overview
import ./sessions

with scenarios

test "a technician puts people on the panel, and takes one off" with test_tabs {
  play(() => {
    (tess, _, _) = (invited("tess", :technician).client, invited("ann"), invited("bo"))
    tab = tess.open_tab("/sessions/{planned(tess)}")
    add_people_on_page(tab, ["bo", "ann"])
    expect tab.texts(css(".tasters .name")) == ["bo", "ann"]
    expect tab.texts(css(".tasters small")) == ["Tray 1", "Tray 2"]

    tab.click("Remove bo")
    tab.click("Take off")
    expect tab.texts(css(".tasters .name")) == ["ann"]
    expect tab.texts(css(".tasters small")) == ["Tray 2"]
  })
}

test "a tray's number isn't used again, and someone who is taken off loses sight of the session" {
  play(() => {
    room = prepared(["ann"])
    ann = room.panel[0]
    expect ann.client.send(Server.overview.of(room.id)).title == "Bore blend"
    room.take_off(ann.id)
    expect ann.client.send(Server.overview.of(room.id)) fails e and e.kind is :not_found
    _ = room.add([copy ann.id])
    expect room.setup().trays == [2]
  })
}

test "the crew, the panel and disabled people aren't offered, and can't be added" {
  play(() => {
    tess = invited("tess", :technician)
    (ann, bo) = (invited("ann"), invited("bo"))
    room = prepared_by(tess.client, [ann, ann])
    room.tess.send(Server.people.set_disabled(bo.id, true))
    expect room.tess.send(Server.panel.candidates(room.id)).map(it => it.name) == ["Admin"]
    expect room.add([tess.id]) fails e
      and e.message == "tess runs this session, so can't be on its panel."
    for person in [copy bo.id, "nobody"] {
      expect room.add([person]) fails e
        and e.message == "Someone that you chose no longer has an account."
    }

    expect room.setup().trays == [1]
  })
}

test "a technician who is on a panel is only a panelist there" {
  play(() => {
    (tess, tom) = (invited("tess", :technician).client, invited("tom", :technician))
    id = prepared_by(tess, [copy tom]).id
    expect tom.client.send(Server.sessions.join_crew(id)) fails e and e.kind is :forbidden
    expect tom.client.send(Server.panel.remove(id, tom.id, 1)) fails e and e.kind is :forbidden
    expect tom.client.send(Server.overview.of(id)).body is not :bench(_)
  })
}

test "two technicians who add the same people at once give each of them one tray" {
  play(() => {
    crew = [invited("tess", :technician).client, signed_in("admin")]
    people = [invited("ann").id, invited("bo").id]
    id = planned(crew[0])
    crew[1].send(Server.sessions.join_crew(id))
    _ = tasks.map_index(2, i => crew[i].post_call(Server.panel.add(id, people)))
    expect bench_of(crew[0], id).tasters.map(it => (it.name, it.tray)) == [("ann", 1), ("bo", 2)]
  })
}

test "someone can be given a tray before they accept, and it keeps their name if they never do" {
  play(() => {
    room = prepared([])
    tess = room.tess
    tess.send(Server.people.invite("Zoe", "zoe@example.com", :panelist))
    zoe = tess.send(Server.panel.candidates(room.id)).first_where(it => it.name == "Zoe") else never
    _ = room.add([copy zoe.id])
    tess.send(Server.people.withdraw(zoe.id))
    expect bench_of(tess, room.id).tasters.map(it => it.name) == ["Zoe"]
  })
}

test "whatever two rounds held, a guess at a third is right one time in three" {
  trays = List.filled_by(2700, _ => draw_odd_cups())
  for third in 0..max_rounds {
    for second in 0..third {
      for first in 0..second {
        var counts = [0; 27]
        for cups in trays {
          counts[9 * Int(cups[first]) + 3 * Int(cups[second]) + Int(cups[third])] += 1
        }

        // Fair draws give each pattern 100 times, give or take 10.
        expect counts.all(count => 45 <= count <= 160)
      }
    }
  }
}

test "a question about taking someone off ends if they're given another tray" with test_tabs {
  play(() => {
    room = prepared(["ann"])
    tab = room.tess.open_tab("/sessions/{room.id}")
    tab.click("Remove ann")
    tab.set_network(:offline)
    room.reseat(0)
    tab.set_network(:ok)
    expect becomes_true(1m, () => tab.texts(css(".tasters small")) == ["Tray 2"])
    expect not tab.is_visible("Take off")
  })
}

test "a late request to take someone off doesn't take away the tray that they've since been given"
    with test_tabs {
  play(() => {
    room = prepared(["ann"])
    tab = room.tess.open_tab("/sessions/{room.id}")
    tab.click("Remove ann")
    tab.set_network(:late_request(2s))
    tab.click("Take off")
    room.reseat(0)
    tab.set_network(:ok)
    wait(5s)
    expect room.setup().trays == [2]
    expect tab.has_text(css("body"), "ann now has tray 2, so wasn't taken off.")
  })
}

// ## Putting someone back

fn version_and_trays(room: Room) -> (Int, List<Int>) {
  setup = room.setup()
  (setup.sheet_version, setup.trays)
}

test "putting someone back makes a new version, but taking them off or adding a newcomer doesn't" {
  play(() => {
    room = prepared(["ann", "bo", "cy", "di"])
    room.take_off(room.panel[0].id)
    expect room.add([invited("ed").id]) == []
    expect version_and_trays(room) == (1, [2, 3, 4, 5])
    (seen, poured) = (room.seen(), room.trays())

    kill()
    start([])
    expect room.add(room.ids()[..1]) == [6]
    expect version_and_trays(room) == (2, [2, 3, 4, 5, 6])
    expect room.trays()[..4] == poured and room.trays()[4].name == "ann"
    expect room.tess.send(Server.sessions.open(seen)) fails e and e.code == "changed_elsewhere"
  })
}

test "putting two people back in an open session makes one version, and picks stand" {
  play(() => {
    room = opened(["ann", "bo", "cy", "di"])
    room.taste(3, "++++")
    for i in 0..2 { room.take_off(room.panel[i].id) }

    expect room.add(room.ids()[..2]) == [5, 6]
    expect version_and_trays(room) == (2, [3, 4, 5, 6])

    // Cy never left, and Ann is already back.
    poured = room.trays()
    for i in [2, 0] { expect room.add([copy room.panel[i].id]) == [] }

    expect room.trays() == poured and room.setup().sheet_version == 2

    room.close()
    expect results_for(room.tess, room.id).scorecards.map(it => it.outcome)
      == [:unfinished, :threshold(5), :unfinished, :unfinished]
    expect version_and_trays(room.run_again()) == (1, [1, 2, 3, 4])
  })
}

test "adding a newcomer with someone disabled seats neither, and spends no tray or version" {
  play(() => {
    room = opened(["ann", "bo", "cy"])
    (bo, ed) = (room.panel[1], invited("ed"))
    room.reseat(1)
    expect version_and_trays(room) == (2, [1, 3, 4])
    room.take_off(bo.id)
    room.tess.send(Server.people.set_disabled(bo.id, true))

    both = [copy ed.id, copy bo.id]
    expect room.add(both) fails e
      and e.message == "Someone that you chose no longer has an account."
    expect version_and_trays(room) == (2, [1, 3])

    room.tess.send(Server.people.set_disabled(bo.id, false))
    expect room.add(both) == [6] and version_and_trays(room) == (3, [1, 3, 5, 6])
    expect room.trays().map(it => it.name) == ["ann", "cy", "ed", "bo"]
  })
}

test "someone who was taken off another session, or never seated, is a newcomer" {
  play(() => {
    (earlier, bo) = (prepared(["ann"]), invited("bo"))
    earlier.take_off(earlier.panel[0].id)
    room = Room { ..earlier, id: planned(earlier.tess) }
    room.tess.send(Server.panel.remove(room.id, bo.id, 1))
    expect room.add(room.ids() + [bo.id]) == []
    expect version_and_trays(room) == (1, [1, 2])
  })
}

test "two technicians who put someone back at once make one version, and one is told to pour" {
  play(() => {
    room = opened(["ann"])
    crew = [copy room.tess, signed_in("admin")]
    crew[1].send(Server.sessions.join_crew(room.id))
    room.take_off(room.panel[0].id)
    simulate(only: [], () => {
      told = tasks.map_index(2, i => crew[i].send(Server.panel.add(room.id, room.ids())))
      expect told.sorted() == [[], [2]] and version_and_trays(room) == (2, [2])
    })
  })
}

fn add_people_on_page(tab: BrowserTab, names: [Str]) {
  for name in names {
    tab.type("People to add", name)
    tab.click(role(:option, "{name} ({name}@example.com)"))
  }

  tab.click("Add to panel")
}

test "the technician is told which trays to pour anew, even if the reply is lost" with test_tabs {
  play(() => {
    (room, _, _) = (opened(["ann", "bo", "cy"]), invited("ed"), invited("flo"))
    for i in 0..3 { room.take_off(room.panel[i].id) }

    (tab, notice) = (room.tess.open_tab("/sessions/{room.id}"), css("[data-kind=warning]"))
    add_people_on_page(tab, ["ed"])
    expect tab.count(notice) == 0

    tab.set_network(each(:ok, :lost_reply(1)), only: "panel/add")
    add_people_on_page(tab, ["ann"])
    wait(5m)
    expect tab.has_text(notice, "Session 1's pouring sheet has a new version. Pour tray 5 anew")
    tab.click("Dismiss")

    add_people_on_page(tab, ["bo", "flo", "cy"])
    expect tab.has_text(notice, "Pour trays 6 and 8 anew from it.")
    expect version_and_trays(room) == (3, [4, 5, 6, 7, 8])
  })
}

test "the technician is told which trays to pour anew, even if they've left the screen"
    with test_tabs {
  play(() => {
    room = prepared(["ann"])
    room.take_off(room.panel[0].id)
    tab = room.tess.open_tab("/sessions/{room.id}")
    tab.set_network(:late_reply(3s), only: "panel/add")
    add_people_on_page(tab, ["ann"])
    tab.click("Studies")
    wait(10s)
    expect tab.address() == "/studies"
    expect tab.has_text(css("[data-kind=warning]"), "Pour tray 2 anew from it.")
  })
}

test "a refused choice is explained in its form and stays chosen, until it's accepted"
    with test_tabs {
  play(() => {
    (room, ann) = (prepared([]), invited("ann"))
    tab = room.tess.open_tab("/sessions/{room.id}")
    tab.set_network(:late_request(2s), only: "panel/add")
    add_people_on_page(tab, ["ann"])
    room.tess.send(Server.people.set_disabled(ann.id, true))
    tab.set_network(:ok)
    wait(5s)
    expect tab.has_text(css("main form"), "Someone that you chose no longer has an account.")

    room.tess.send(Server.people.set_disabled(ann.id, false))
    tab.click("Add to panel")
    expect tab.texts(css(".tasters .name")) == ["ann"] and tab.is_disabled("Add to panel")
  })
}
