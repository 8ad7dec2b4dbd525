// Opening a session: the check that its trays were poured from the right sheet, and what's fixed
// from then on.
import test_tabs { BrowserTab, css }
import server/scenarios { wait }
import ./helpers { opened, prepared, prepared_by }
import ./main { play }
import ./people { invited }
import ./sessions
import ./sheet { heading }
import ./tasting

with scenarios

test "a session doesn't open with no panel, or after a reshuffle that the technician hasn't seen" {
  play(() => {
    room = prepared(["ann"])
    expect prepared_by(room.tess, []).open() fails e
      and e.message == "Put someone on the panel first."
    seen = room.seen()
    room.reshuffle()
    expect room.tess.send(Server.sessions.open(seen)) fails e and e.code == "changed_elsewhere"
  })
}

test "a technician who poured an old sheet is told so, even if a colleague has opened the session" {
  play(() => {
    room = prepared(["ann"])
    poured = room.seen()
    room.reshuffle()
    opening = Server.sessions.open(room.seen())
    room.tess.send(opening)
    expect room.tess.send(Server.sessions.open(poured)) fails e and e.code == "changed_elsewhere"

    // One who saw the same sheet has nothing to be told.
    room.tess.send(opening)
  })
}

test "a session isn't opened for trays that were mixed before a water was renamed" with test_tabs {
  play(() => {
    (room, tom) = (prepared(["ann"]), invited("tom", :technician).client)
    tom.send(Server.sessions.join_crew(room.id))
    tab = room.tess.open_tab("/sessions/{room.id}")
    tab.click("Open session")
    expect tab.has_text(css("dialog"), "poured from the sheet for session 1, version 1.")

    _ = tom.send(room.plan_change(plan => plan.new_source.name = "Desal plant"))

    // Her page may or may not have heard by the time that she answers.
    if each(true, false) { wait(5s) }
    tab.click("Open")
    expect room.setup().stage is :preparing and tab.is_visible("Dismiss")
    tab.click("Open session")
    expect tab.has_text(css("dialog"), "poured from the sheet for session 1, version 2.")
  })
}

fn question_before_opening(tab: BrowserTab, id: Str) -> Text {
  tab.visit("/sessions/{id}")
  tab.click("Open session")
  question = tab.texts(css("dialog p")).join(" ")
  tab.click("Cancel")
  question
}

test "a session that's run again that day has another sheet, and asks for that one" with test_tabs {
  play(() => {
    room = prepared(["ann", "bo", "cy", "di"])
    tab = room.tess.open_tab("/sessions/{room.id}/sheet")
    expect heading(tab) == "Bore blend · 1 March 2027 · Session 1 · Version 1"
    expect question_before_opening(tab, room.id).contains("the sheet for session 1, version 1.")
    room.hold([])

    id = room.run_again().id
    tab.visit("/sessions/{id}/sheet")
    expect heading(tab) == "Bore blend · 1 March 2027 · Session 2 · Version 1"
    expect question_before_opening(tab, id).contains("the sheet for session 2, version 1.")
  })
}

test "once tasting has begun, a latecomer can join, but what was served can't be rewritten" {
  play(() => {
    room = opened(["ann"])
    bo = invited("bo")
    room.taste(0, "+")
    _ = room.add([bo.id])
    bo.client.send(Server.tasting.pick(room.id, 0, :a, 2))

    expect room.change_plan(plan => plan.ladder = [1, 2]) fails e
      and e.message.contains("ladder can't change")
    expect room.reshuffle() fails e and e.message.contains("can't be reshuffled")
    expect room.take_off(bo.id) fails e and e.message.contains("bo has started tasting")
    expect room.delete() fails e and e.message.contains("can't be deleted")
  })
}
