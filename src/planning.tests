// Planning a session, and editing its plan.
import test_tabs { BrowserTab, css }
import server/scenarios { anonymous, kill, start, wait }
import ../share/plan { Plan }
import ./account { joined }
import ./helpers { opened, planned, prepared, sample_plan }
import ./main { play }
import ./people { invited }
import ./sessions

with scenarios

pub fn fill_in_plan(tab: BrowserTab) {
  tab.click("Plan a session")
  tab.type("Title", "Summer blend")
  tab.type("Usual water", "Mundaring Weir")
  tab.type("New source", "Leederville bore")
  tab.type("Proposed blend (% new source)", "20")
}

test "a technician plans a session, and it's listed" with test_tabs {
  play(() => {
    tab = invited("tess", :technician).client.open_tab("/")
    expect tab.is_visible("No sessions have been planned.")
    fill_in_plan(tab)
    tab.click("Create session")
    expect tab.texts(css(".ladder li")) == ["3%", "6%", "12.5%", "25%", "50%", "100%"]
    tab.click("Sessions")
    expect tab.texts(css("tbody td")) == ["Summer blend", "1", "1 Mar 2027", "Preparing", "tess"]
  })
}

test "a ladder that doesn't climb is explained, and what was typed stays" with test_tabs {
  play(() => {
    tab = invited("tess", :technician).client.open_tab("/")
    fill_in_plan(tab)
    tab.type("Round 2", each("3", "2", "13"))
    tab.click("Create session")
    expect tab.is_visible("List 2 to 10 blends, each stronger than the one before.")
    tab.type("Round 2", "0")
    tab.click("Create session")
    expect tab.is_visible("Enter a percentage from 0.1 to 100.")
    expect tab.value("Title") == "Summer blend"
  })
}

test "only a technician can plan a session" {
  play(() => {
    creating = Server.sessions.create(sample_plan())
    expect joined("ann").send(creating) fails e and e.kind is :forbidden
    expect anonymous().send(creating) fails e and e.kind is :signed_out
  })
}

test "a session is created once, even if it's sent again after the server is killed" {
  play(() => {
    tess = invited("tess", :technician).client
    same_call = tess.with_header("idempotency-key", "k1")
    id = same_call.send(Server.sessions.create(sample_plan()))
    kill()
    start([])
    expect same_call.send(Server.sessions.create(sample_plan())) == id
    expect tess.send(Server.sessions.list()).size == 1
  })
}

// ## Editing a plan

test "a technician changes the plan, and then deletes the session" with test_tabs {
  play(() => {
    tess = invited("tess", :technician).client
    tab = tess.open_tab("/sessions/{planned(tess)}")
    expect tab.texts(css(".facts dd"))
      == ["Mundaring Weir, 200 mg/L", "Leederville bore, 1,000 mg/L", "20% new source"]
    expect not tab.is_visible("The ladder stops short of the proposed blend.")

    tab.click("Edit the plan")
    tab.click("Remove the last")
    tab.click("Remove the last")
    tab.click("Add a round")
    tab.type("Round 3", "19.9")
    tab.click("Save")
    expect tab.texts(css(".ladder li")) == ["5%", "12.5%", "19.9%"]
    expect tab.is_visible("The ladder stops short of the proposed blend.")

    tab.click("Delete session")
    tab.click("Delete")
    expect tab.is_visible("No sessions have been planned.")
  })
}

test "a plan isn't overwritten or deleted from a screen that's out of date" {
  play(() => {
    room = prepared([])
    (seen, late_edit) = (room.seen(), room.plan_change(plan => plan.proposed = 40))
    room.change_plan(plan => plan.proposed = 30)
    expect room.tess.send(late_edit) fails e and e.code == "changed_elsewhere"
    expect room.tess.send(Server.sessions.delete(seen)) fails e and e.code == "changed_elsewhere"
  })
}

test "a new ladder makes a new version of the sheet, with a cup for each round" {
  play(() => {
    room = prepared(["ann", "bo", "cy"])
    room.reshuffle()
    room.change_plan(plan => plan.ladder = [1, 2, 3, 4, 5, 6, 7, 8, 9, 10])
    expect room.setup().sheet_version == 3 and room.trays()[0].odd_cups.size == 10
  })
}

test "a save that renames a water makes one new version, with the same cups" with test_tabs {
  play(() => {
    room = prepared(["ann", "bo"])
    (poured, tab) = (room.trays(), room.tess.open_tab("/sessions/{room.id}/plan"))
    tab.type("New source", "Desal plant")
    tab.click("Save")
    tab.click("Pouring sheet")
    expect tab.is_visible("Bore blend · 1 March 2027 · Session 1 · Version 2")
      and room.trays() == poured
    expect tab.texts(css(".recipes th")).has("Desal plant (mL)")

    room.change_plan(plan => {
      plan.usual_water.name = "Canning Dam"
      plan.ladder = [1, 2, 3, 4]
    })

    expect room.setup().sheet_version == 3 and room.trays() == poured
    room.change_plan(plan => {
      (plan.title, plan.proposed) = ("New", 30)
      (plan.usual_water.solids, plan.new_source.solids) = (250, 950)
    })

    expect room.setup().sheet_version == 3
  })
}

// ## Editing one whose session is open, or opens meanwhile

test "an open session's waters keep their names, but their TDS can be corrected" {
  play(() => {
    (room, is_usual) = (opened(["ann"]), each(true, false))
    before = room.setup()
    expect room.change_plan(plan => {
      plan.title = "New"
      if is_usual {
        plan.usual_water.name = "Canning Dam"
      } else {
        plan.new_source.name = "Desal plant"
      }
    }) fails e and e.message == "The waters' names can't change now that the session is open."

    expect room.setup() == before

    room.change_plan(plan => plan.new_source.solids = 950)
    expect room.setup().plan.new_source.solids == 950 and room.setup().sheet_version == 1
  })
}

test "whatever was done to a ladder when its session opens, the rest of the plan can be saved"
    with test_tabs {
  play(() => {
    room = prepared(["ann"])
    tab = room.tess.open_tab("/sessions/{room.id}/plan")
    tab.type("Title", "New")
    if each(true, false) {
      tab.type("Round 1", each("4", "99", "x", ""))
    } else {
      tab.click(each("Add a round", "Remove the last", "Even steps"))
    }

    served = each(sample_plan(), Plan { ..sample_plan(), ladder: [1, 2, 3] })
    room.change_plan(plan => plan.ladder = copy served.ladder)
    room.open()
    wait(5s)
    expect tab.is_visible("The ladder can't change now that the session is open.")

    // A colleague's change stops the first press.
    if served != sample_plan() { tab.click("Save") }
    tab.click("Save")
    expect room.setup().plan == Plan { ..served, title: "New" }
  })
}

test "if a session opens while a water is being renamed, the rest of the plan can be saved"
    with test_tabs {
  play(() => {
    (room, tom) = (prepared(["ann"]), invited("tom", :technician).client)
    tom.send(Server.sessions.join_crew(room.id))
    tab = room.tess.open_tab("/sessions/{room.id}/plan")
    tab.type("Title", "New")
    tab.type(each("Usual water", "New source"), each("Canning Dam", " ", ""))
    tom.send(Server.sessions.open(room.seen()))
    wait(5s)
    for (label, name) in [("Usual water", "Mundaring Weir"), ("New source", "Leederville bore")] {
      expect tab.is_disabled(label) and tab.value(label) == name
      expect not tab.is_disabled("{label} TDS (mg/L)")
    }

    expect tab.is_visible("The waters' names can't change now that the session is open.")
    tab.click("Save")
    expect room.setup().plan == Plan { ..sample_plan(), title: "New" }
  })
}

type Meanwhile = save_is_late | colleague_renames | page_reloads | goes_away_and_back

test "however a form learns that its session has opened, a typed name doesn't block it"
    with test_tabs {
  play(() => {
    (room, meanwhile) = (prepared(["ann"]), each(Meanwhile.all))
    tab = room.tess.open_tab("/sessions/{room.id}/plan")
    tab.type("Title", "New")
    tab.type("Usual water", "Canning Dam")
    match meanwhile {
      :save_is_late => {
        tab.set_network(:late_request(2s))
        tab.click("Save")
      }
      :colleague_renames => room.change_plan(plan => plan.usual_water.name = "Serpentine Dam")
      :page_reloads => tab.set_network(:offline)
      :goes_away_and_back => tab.click("Sessions")
    }

    room.open()
    served = room.setup().plan
    tab.set_network(:ok)
    if meanwhile is :page_reloads { tab.reload() }
    if meanwhile is :goes_away_and_back { tab.back() }
    wait(5s)
    expect tab.value("Usual water") == served.usual_water.name
    expect tab.value("Title") == "New"

    // A colleague's change stops the first press.
    if meanwhile is :colleague_renames { tab.click("Save") }
    tab.click("Save")
    expect room.setup().plan == Plan { ..served, title: "New" }
  })
}
