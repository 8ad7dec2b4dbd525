// Joining a session's crew, deleting it, and any decision about it that's made from a stale screen.
// planning.tests, opening.tests and closing.tests have the rest of sessions.stet's tests.
import test_tabs
import server/scenarios { wait }
import ./helpers { opened, prepared }
import ./main { play }
import ./overview
import ./people { invited }

with scenarios

test "another technician can't change a session until they join in running it" with test_tabs {
  play(() => {
    (room, tom) = (prepared([]), invited("tom", :technician).client)
    renaming = room.plan_change(plan => plan.title = "New")
    expect tom.send(renaming) fails e and e.kind is :forbidden
    expect tom.send(Server.sessions.delete(room.seen())) fails e and e.kind is :forbidden

    tab = tom.open_tab("/sessions/{room.id}")
    tab.click("Help run it")
    expect tab.is_visible("Session 1 · Monday, 1 March 2027 · Run by tess, tom")
    expect tom.send(renaming).title == "New"
  })
}

test "a deleted session is gone for its panel too" {
  play(() => {
    room = prepared(["ann"])
    room.delete()
    expect room.panel[0].client.send(Server.overview.of(room.id)) fails e and e.kind is :not_found
  })
}

// Each button that decides something about a session, with its screen and its dialog's answer.
table Decision | screen: Str | button: Str      | answer: Str {
  take_off     | ""          | "Remove ann"     | "Take off"
  reshuffle    | "/sheet"    | "Reshuffle cups" | "Reshuffle"
  open         | ""          | "Open session"   | "Open"
  close        | ""          | "Close session"  | "Close"
  delete       | ""          | "Delete session" | "Delete"
}

test "a decision that arrives after its trays have changed does nothing, and its maker is told"
    with test_tabs {
  play(() => {
    (decision, colleague_opens) = (each(Decision.all), each(false, true))
    room = if decision is :close { opened(["ann"]) } else { prepared(["ann"]) }
    tab = room.tess.open_tab("/sessions/{room.id}{decision.screen}")
    tab.click(decision.button)
    tab.set_network(:late_request(2s))
    tab.click(decision.answer)
    room.reseat(0)
    if colleague_opens { room.open() }
    before = (room.setup(), room.trays())

    tab.set_network(:ok)
    wait(5s)
    expect (room.setup(), room.trays()) == before
    expect tab.is_visible("Dismiss")
  })
}
