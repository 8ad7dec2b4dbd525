import tasks
import test_tabs { css }
import server/scenarios { TestClient, becomes_true, wait }
import ../share/threshold { Cup }
import ./account { joined, signed_in }
import ./bench { Bench }
import ./helpers { bench_of, opened, prepared }
import ./main { play }
import ./overview
import ./people

with scenarios

fn picks_of(panelist: TestClient, id: Str) -> List<Cup> {
  :tasting(tray) = panelist.send(Server.overview.of(id)).body else panic("they aren't tasting")
  tray.picks
}

test "a panelist's screen moves on when the session opens, and takes a pick in each round"
    with test_tabs {
  play(() => {
    room = prepared(["ann", "bo"])
    (bench, bo) = (
      room.tess.open_tab("/sessions/{room.id}"),
      room.panel[1].client.open_tab("/sessions/{room.id}"),
    )
    expect bo.is_visible("Tray 2") and bo.is_visible("The session hasn't opened yet")
    bench.click("Open session")
    bench.click("Open")
    expect becomes_true(15s, () => bo.is_visible("Round 1 of 4"))

    for letter in ["B", "C", "C", "A"] {
      expect bo.is_disabled("Choose a cup")
      bo.click("Cup A")
      bo.click("Cup {letter}")
      bo.click("Lock in cup {letter}")
    }

    expect bo.is_visible("That's every round. Thank you!")
    expect bo.texts(css(".rounds li")) == ["1B", "2C", "3C", "4A"]
  })
}

test "the technician sees how far each person has got" with test_tabs {
  play(() => {
    room = opened(["ann", "bo", "cy"])
    bench = room.tess.open_tab("/sessions/{room.id}")
    room.taste(0, "+-+")
    room.taste(2, "----")
    wait(15s)
    expect bench.texts(css(".tasters .status")) == ["3 of 4", "Not started", "Finished"]
    expect bench.is_visible("Remove bo") and not bench.is_visible("Remove ann")
    expect not bench.is_visible("Delete session")
  })
}

test "someone who is disabled partway keeps their tray and picks, and carries on once enabled"
    with test_tabs {
  play(() => {
    room = opened(["ann"])
    (ann, odd_cups) = (room.panel[0], copy room.trays()[0].odd_cups)
    room.taste(0, "++")
    room.tess.send(Server.people.set_disabled(ann.id, true))
    expect ann.client.send(Server.tasting.pick(room.id, 2, odd_cups[2], 1)) fails e
      and e.kind is :signed_out
    Bench { setup, tasters } = bench_of(room.tess, room.id)
    expect tasters.map(it => (it.name, it.tray, it.rounds_done)) == [("ann", 1, 2)]
    expect setup.sheet_version == 1

    room.tess.send(Server.people.set_disabled(ann.id, false))
    tab = signed_in("ann").open_tab("/sessions/{room.id}")
    expect tab.is_visible("Round 3 of 4")
    for cup in odd_cups[2..] {
      tab.click("Cup {cup.letter}")
      tab.click("Lock in cup {cup.letter}")
    }

    room.close()
    expect becomes_true(15s, () => tab.is_visible("Your threshold is 5%"))
  })
}

test "a pick is saved once, whatever the network does" with test_tabs {
  play(() => {
    room = opened(["ann"])
    tab = room.panel[0].client.open_tab("/sessions/{room.id}")
    tab.click("Cup C")
    tab.set_network(each(:lost_request(1), :lost_reply(1), :repeat(5s)))
    tab.click("Lock in cup C")
    wait(45s)
    expect tab.is_visible("Round 2 of 4") and picks_of(room.panel[0].client, room.id) == [:c]
  })
}

test "a pick is saved once, even if the server crashes or its disk fails" {
  play(() => {
    room = opened(["ann"])
    same_call = room.panel[0].client.with_header("idempotency-key", "first-pick")
    _ = simulate(() => same_call.post_call(Server.tasting.pick(room.id, 0, :b, 1)))
    same_call.send(Server.tasting.pick(room.id, 0, :b, 1))
    expect picks_of(room.panel[0].client, room.id) == [:b]
  })
}

test "of three picks that race for one round, just one is kept" {
  play(() => {
    room = opened(["ann"])
    replies = tasks.map_index(
      3,
      i => room.panel[0].client.post_call(Server.tasting.pick(room.id, 0, Cup.all[i], 1)),
    )
    expect replies.count(reply => reply.status() == 200) == 1
    winner = replies.find_where(reply => reply.status() == 200) else never
    expect picks_of(room.panel[0].client, room.id) == [Cup.all[winner]]
  })
}

test "a pick that's early, repeated, out of turn or off the ladder is refused with a reason" {
  play(() => {
    room = prepared(["ann"])
    expect room.panel[0].client.send(Server.tasting.pick(room.id, 0, :a, 1)) fails e
      and e.message == "This session hasn't opened yet."
    room.open()
    room.taste(0, "+")
    for (round, reason) in [
      (0, "You've already picked a cup in round 1, and that pick stands."),
      (2, "Taste the earlier rounds first."),
      (4, "There's no such round."),
      (-1, "There's no such round."),
    ] {
      expect room.panel[0].client.send(Server.tasting.pick(room.id, round, :a, 1)) fails e
        and e.message == reason
    }

    for outsider in [joined("mal"), copy room.tess] {
      expect outsider.send(Server.tasting.pick(room.id, 0, :a, 1)) fails e and e.kind is :not_found
    }
  })
}

test "a pick from a tray that has since been replaced isn't scored against the new one"
    with test_tabs {
  play(() => {
    room = opened(["ann"])
    tab = room.panel[0].client.open_tab("/sessions/{room.id}")
    tab.click("Cup A")
    tab.set_network(:late_request(2s))
    tab.click("Lock in cup A")
    room.reseat(0)
    tab.set_network(:ok)
    wait(5s)
    expect picks_of(room.panel[0].client, room.id) == []
    expect tab.has_text(css("body"), "You now have tray 2, so that pick wasn't saved.")
  })
}

test "a cup that was chosen from one tray isn't still chosen on the next" with test_tabs {
  play(() => {
    room = opened(["ann"])
    tab = room.panel[0].client.open_tab("/sessions/{room.id}")
    tab.click("Cup A")
    tab.set_network(:offline)
    room.reseat(0)
    tab.set_network(:ok)
    expect becomes_true(1m, () => tab.is_visible("Tray 2"))
    expect tab.is_disabled("Choose a cup")
    tab.click("Cup B")
    tab.click("Lock in cup B")
    expect picks_of(room.panel[0].client, room.id) == [:b]
  })
}

test "a pick that doesn't say which tray was tasted isn't scored against the new one" {
  play(() => {
    room = opened(["ann"])
    room.reseat(0)
    ann = room.panel[0].client.with_header("idempotency-key", "first-pick")
    refusal = ann.post("/_calls/tasting/pick", "\{\"id\":\"{room.id}\",\"round\":0,\"cup\":\"a\"}")
    expect picks_of(room.panel[0].client, room.id) == []
    expect refusal.status() == 400 and refusal.contains("tray")
  })
}
