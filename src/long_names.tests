// The longest names fit every screen, on a phone and on paper.
import calls { Edit }
import test_tabs { BrowserTab, css }
import server/scenarios
import ../share/blend { Ladder }
import ../share/plan { Name, Plan, Water }
import ./account { UserName }
import ./helpers { Lab, closed, prepared, sample_plan }
import ./main { play }

with scenarios

// In CSS pixels. The paper is A4, less its margins.
const phone_width = 390
const paper_width = 718

fn right_edge(tab: BrowserTab, target: Str) -> F64 {
  tab.bounding_boxes(target).map(box => box.x + box.width).max() else panic("it isn't drawn")
}

test "one person's long name doesn't hide everyone's thresholds on a phone" with test_tabs {
  play(() => {
    room = closed()
    name: UserName = "Annabelle Rose Wickramasinghe-Featherstonehaugh"
    _ = room.panel[0].client.send(Server.account.rename(Edit.of("ann", name)))
    tab = room.panel[1].client.open_tab("/sessions/{room.id}")
    tab.resize(phone_width, 800)

    // The names stay put as the table scrolls, so whatever they cover can never be seen.
    expect right_edge(tab, css(".outcome")) <= F64(phone_width)
  })
}

// Returns the addresses at which something runs off a phone's screen, or off a printed page.
fn too_wide(tab: BrowserTab, addresses: [Text]) -> List<Text> {
  var found = List<Text>()
  for address in addresses {
    tab.visit(address)
    for (medium, width) in [("phone", phone_width), ("paper", paper_width)] {
      tab.resize(width, 800)
      tab.set_printing(medium == "paper")
      if tab.overflows_horizontally(css("html")) { found.push("{address} on {medium}") }
    }

    tab.set_printing(false)
  }

  found
}

test "the longest names and ladder fit a session's screens and a study's, on a phone and on paper"
    with test_tabs {
  set_time_limit(2m)
  play(() => {
    (room, piece) = (prepared(["ann"]), each("WWWWWWWWWW", "Wickrama W"))
    (person, name) = (UserName.of(piece.repeat(10)) else never, Name.of(piece.repeat(8)) else never)
    _ = room.panel[0].client.send(Server.account.rename(Edit.of("ann", person)))
    _ = room.tess.send(Server.account.rename(Edit.of("tess", person)))
    water = Water { name, solids: 35_000 }
    ladder: Ladder = [10.5, 20.5, 30.5, 40.5, 50.5, 60.5, 70.5, 80.5, 90.5, 99.5]
    plan = Plan { ..sample_plan(), title: name, usual_water: water, new_source: water, ladder }
    room.change_plan(it => it = copy plan)
    room.open()
    room.taste(0, "---------+")

    (tess, ann) = (room.tess.open_tab("/"), room.panel[0].client.open_tab("/"))
    screens: List<Text> = ["/", "/sessions/{room.id}"]
    expect too_wide(tess, screens + ["/sessions/{room.id}/sheet"]) + too_wide(ann, screens) == []

    room.close()
    expect too_wide(ann, screens) == []
    ann.resize(phone_width, 800)
    expect right_edge(ann, css(".outcome")) <= F64(phone_width)

    var lab = Lab { tess: room.tess }
    later = List.filled_by(3, _ => lab.sitting(plan, [("bo", "++")]))
    study = lab.study_of([copy room.id] + later[..2])
    expect too_wide(tess, screens + ["/studies", "/studies/{study}"]) == []
    tess.resize(phone_width, 800)
    expect right_edge(tess, css(".outcome")) <= F64(phone_width)
    tess.type("Sessions to add", "W")
    tess.click(css("[role=option]"))
    expect not tess.overflows_horizontally(css("html"))
  })
}
