import test_tabs { BrowserTab, css }
import server/scenarios { anonymous, kill, start }
import ./account { joined }
import ./helpers { sample_plan }
import ./main { play }
import ./people { invited }

with scenarios

fn fill_in_plan(tab: BrowserTab) {
  tab.click("Plan a session")
  tab.type("Title", "Summer blend")
  tab.type("Usual water", "Mundaring Weir")
  tab.type("New source", "Leederville bore")
  tab.type("Proposed blend (% new source)", "20")
}

test "a technician plans a session, and it's listed" with test_tabs {
  play(() => {
    tab = invited("tess", :technician).0.open_tab("/")
    expect tab.is_visible("No sessions have been planned.")
    fill_in_plan(tab)
    tab.click("Create session")
    expect tab.texts(css("tbody td")) == ["Summer blend", "1 Mar 2027", "Preparing", "tess"]
  })
}

test "a ladder that doesn't climb is explained, and what was typed stays" with test_tabs {
  play(() => {
    tab = invited("tess", :technician).0.open_tab("/")
    fill_in_plan(tab)
    tab.type("Round 2", each("3", "2", "13"))
    tab.click("Create session")
    expect tab.is_visible("List 2 to 10 blends, each stronger than the one before.")
    tab.type("Round 2", "0")
    tab.click("Create session")
    expect tab.is_visible("Enter a percentage from 0.1 to 100.")
    expect tab.value("Title") == "Summer blend"
  })
}

test "only a technician can plan a session" {
  play(() => {
    creating = Server.sessions.create(sample_plan())
    expect joined("ann").send(creating) fails e and e.kind is :forbidden
    expect anonymous().send(creating) fails e and e.kind is :signed_out
  })
}

test "a session is created once, even if it's sent again after the server is killed" {
  play(() => {
    (tess, _) = invited("tess", :technician)
    same_call = tess.with_header("idempotency-key", "k1")
    id = same_call.send(Server.sessions.create(sample_plan()))
    kill()
    start([])
    expect same_call.send(Server.sessions.create(sample_plan())) == id
    expect tess.send(Server.sessions.list()).size == 1
  })
}
