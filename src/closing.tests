// Closing a session, and the picks that race with it.
import tasks
import test_tabs { css }
import server/scenarios { becomes_true }
import ./helpers { opened, prepared, results_for }
import ./main { play }
import ./panel
import ./people { invited }
import ./sessions
import ./sheet
import ./tasting

with scenarios

test "closing warns of who hasn't finished, and shows a panelist their threshold" with test_tabs {
  play(() => {
    room = opened(["ann", "bo"])
    room.taste(0, "+-++")
    room.taste(1, "+++")
    ann = room.panel[0].client.open_tab("/sessions/{room.id}")
    bench = room.tess.open_tab("/sessions/{room.id}")
    expect bench.is_visible("1 of 2 finished")
    bench.click("Close session")
    expect bench.has_text(css("dialog"), "Not finished, so left out of the share: bo.")
    bench.click("Close")
    expect becomes_true(15s, () => ann.is_visible("Your threshold is 25%"))
    expect bench.is_visible("Everyone's picks") and bench.count(css(".yours")) == 0
  })
}

test "only its crew closes a session, once it's open and they've seen who is on the panel" {
  play(() => {
    room = prepared(["ann"])
    expect room.close() fails e and e.message == "This session hasn't been opened."
    room.open()
    closing = Server.sessions.close(room.seen())
    for outsider in [copy room.panel[0].client, invited("tom", :technician).client] {
      expect outsider.send(closing) fails e and e.kind is :forbidden
    }

    _ = room.add([invited("bo").id])
    expect room.tess.send(closing) fails e and e.code == "changed_elsewhere"
  })
}

test "nothing about a closed session can be changed" {
  play(() => {
    room = opened(["ann"])
    (seen, tom) = (room.seen(), invited("tom", :technician))
    renaming = room.plan_change(_ => {})
    room.close()
    for call in [
      Server.sessions.open(seen),
      Server.sessions.delete(seen),
      Server.sheet.reshuffle(seen),
      Server.panel.remove(room.id, room.panel[0].id, 1),
    ] {
      expect room.tess.send(call) fails e and e.message == "This session has been closed."
    }

    expect room.add([copy tom.id]) fails e and e.message == "This session has been closed."
    expect room.tess.send(renaming) fails e and e.message == "This session has been closed."
    expect tom.client.send(Server.sessions.join_crew(room.id)) fails _
  })
}

test "a pick that arrives after the close isn't counted, and its maker is told" with test_tabs {
  play(() => {
    room = opened(["ann"])
    room.taste(0, "+++")
    tab = room.panel[0].client.open_tab("/sessions/{room.id}")
    tab.click("Cup A")
    tab.set_network(:late_request(2s))
    tab.click("Lock in cup A")
    room.close()
    expect becomes_true(15s, () => tab.is_visible("You didn't finish this session"))
    expect tab.has_text(css("body"), "The session has been closed, so that pick wasn't saved.")
  })
}

test "when last picks race with the close, the results have just those that were accepted" {
  play(() => {
    room = opened(["ann", "bo", "cy"])
    for panelist in 0..3 { room.taste(panelist, "+++") }
    closing = Server.sessions.close(room.seen())
    simulate(only: [], () => {
      replies = tasks.map_index(4, i => {
        if i == 3 { return room.tess.post_call(closing) }
        room.panel[i].client.post_call(Server.tasting.pick(room.id, 3, :a, i + 1))
      })

      finished =
        results_for(room.tess, room.id).scorecards.map(card => card.outcome is not :unfinished)
      expect finished == replies[..3].map(reply => reply.status() == 200)
    })
  })
}
