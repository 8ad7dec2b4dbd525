import test_tabs { css, open_tab }
import time
import server/scenarios { wait }
import ../share/plan { Plan }
import ./account { join_by_form }
import ./helpers { closed, opened, prepared_by, sample_plan }
import ./main { play }

with scenarios

test "someone who has just joined sees no sessions, and nothing of a technician's" with test_tabs {
  play(() => {
    _ = closed()
    tab = open_tab("/")
    join_by_form(tab, "mal")
    expect tab.has_text(css("main"), "You aren't on a panel yet.")
    expect not tab.is_visible("Plan a session") and not tab.is_visible("People")
  })
}

test "a panelist's first screen leads to the open session, and then has their threshold"
    with test_tabs {
  play(() => {
    room = opened(["ann", "bo"])
    earlier = Plan { ..sample_plan(), title: "Postponed", day: time.Date.of(2020, 1, 1) else never }
    _ = prepared_by(room.tess, room.panel[1..], plan: earlier)
    room.taste(0, "++++")
    room.taste(1, "+-+")

    tab = room.panel[1].client.open_tab("/")
    expect tab.texts(css(".current h2")) == ["Bore blend", "Postponed"]
    expect tab.texts(css(".current p"))
      == ["1 Mar 2027 · Tray 2 · 3 of 4 rounds done", "1 Jan 2020 · Tray 1 · 0 of 4 rounds done"]
    tab.click("Keep tasting")
    letter = room.trays()[1].odd_cups[3].letter
    tab.click("Cup {letter}")
    tab.click("Lock in cup {letter}")
    tab.click("Sessions")
    expect tab.is_visible("See your picks") and not tab.is_visible("Your thresholds")

    room.close()
    wait(15s)
    expect tab.texts(css(".current h2")) == ["Postponed"]
    expect tab.texts(css(".past a")) == ["Bore blend"] and tab.texts(css(".past strong")) == ["25%"]
  })
}

test "a panelist's thresholds are listed with the latest first" with test_tabs {
  play(() => {
    first = closed()
    earlier = Plan { ..sample_plan(), title: "Earlier", day: time.Date.of(2026, 6, 1) else never }
    prepared_by(first.tess, first.panel, plan: earlier).hold(["+++-"])

    tab = first.panel[0].client.open_tab("/")
    expect tab.texts(css(".past a")) == ["Bore blend", "Earlier"]
    expect tab.texts(css(".past strong")) == ["25%", "None found"]
  })
}
