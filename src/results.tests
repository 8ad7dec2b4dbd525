import calls { Edit }
import tasks
import test_tabs { BrowserTab, css }
import server/scenarios { TestClient, becomes_true, kill, start }
import ../share/blend { Ladder, Percent }
import ../share/plan { Name, Water }
import ./account { UserName, joined }
import ./helpers { Lab, closed, opened, prepared, results_for, sample_plan, tasted, wrong_cup }
import ./main { play }
import ./people { invited }
import ./overview
import ./sessions
import ./panel
import ./sheet
import ./tasting

with scenarios

test "closing warns of who hasn't finished, and shows a panelist their threshold" with test_tabs {
  play(() => {
    room = opened(["ann", "bo"])
    room.taste(0, "+-++")
    room.taste(1, "+++")
    ann = room.panel[0].client.open_tab("/sessions/{room.id}")
    bench = room.tess.open_tab("/sessions/{room.id}")
    expect bench.is_visible("1 of 2 finished")
    bench.click("Close session")
    expect bench.has_text(css("dialog"), "Not finished, so left out of the share: bo.")
    bench.click("Close")
    expect becomes_true(15s, () => ann.is_visible("Your threshold is 25%"))
    expect bench.is_visible("Everyone's picks") and bench.count(css(".yours")) == 0
  })
}

test "the table has everyone's threshold and picks, keenest first" with test_tabs {
  play(() => {
    room = closed()
    tab = room.panel[1].client.open_tab("/sessions/{room.id}")
    expect tab.is_visible("No threshold was found for you")
    rows = tab.texts(css(".scorecards td")).chunks(6).map(row => {
      "{row[0]}: {row[1]} {row[2..].map(mark => Text(mark.cut(' ').0)).join("")}"
    })

    expect rows == [
      "cy: 5% ✓✓✓✓",
      "ann: 25% ✓✗✓✓",
      "ed: 25% ✗✗✓✓",
      "flo: 50% ✗✓✗✓",
      "bo (you): None found ✓✓✓✗",
      "di: Didn't finish ✓✓––",
    ]
    expect tab.count(css(".in-run")) == 4 + 2 + 2 + 1

    // Ann's second pick is the table's first miss.
    odd_cup = results_for(room.tess, room.id).scorecards[0].odd_cups[1]
    expect tab.texts(css(".mark"))[5] == "✗ {wrong_cup(odd_cup).letter} ({odd_cup.letter})"
  })
}

test "the panel and every technician see the results, even after a restart, and nobody else does" {
  play(() => {
    room = closed()
    expected = results_for(room.tess, room.id)
    kill()
    start([])
    expect results_for(invited("tom", :technician).client, room.id) == expected
    as_di = results_for(room.panel[3].client, room.id).scorecards
    expect as_di.map(card => card.picks) == expected.scorecards.map(card => card.picks)
    expect joined("mal").send(Server.overview.of(room.id)) fails e and e.kind is :not_found
  })
}

test "only its crew closes a session, once it's open and they've seen who is on the panel" {
  play(() => {
    room = prepared(["ann"])
    expect room.close() fails e and e.message == "This session hasn't been opened."
    room.open()
    closing = Server.sessions.close(room.seen())
    for outsider in [copy room.panel[0].client, invited("tom", :technician).client] {
      expect outsider.send(closing) fails e and e.kind is :forbidden
    }

    _ = room.add([invited("bo").id])
    expect room.tess.send(closing) fails e and e.code == "changed_elsewhere"
  })
}

test "nothing about a closed session can be changed" {
  play(() => {
    room = opened(["ann"])
    (seen, tom) = (room.seen(), invited("tom", :technician))
    renaming = room.plan_change(_ => {})
    room.close()
    for call in [
      Server.sessions.open(seen),
      Server.sessions.delete(seen),
      Server.sheet.reshuffle(seen),
      Server.panel.remove(room.id, room.panel[0].id, 1),
    ] {
      expect room.tess.send(call) fails e and e.message == "This session has been closed."
    }

    expect room.add([copy tom.id]) fails e and e.message == "This session has been closed."
    expect room.tess.send(renaming) fails e and e.message == "This session has been closed."
    expect tom.client.send(Server.sessions.join_crew(room.id)) fails _
  })
}

test "a pick that arrives after the close isn't counted, and its maker is told" with test_tabs {
  play(() => {
    room = opened(["ann"])
    room.taste(0, "+++")
    tab = room.panel[0].client.open_tab("/sessions/{room.id}")
    tab.click("Cup A")
    tab.set_network(:late_request(2s))
    tab.click("Lock in cup A")
    room.close()
    expect becomes_true(15s, () => tab.is_visible("You didn't finish this session"))
    expect tab.has_text(css("body"), "The session has been closed, so that pick wasn't saved.")
  })
}

test "when last picks race with the close, the results have just those that were accepted" {
  play(() => {
    room = opened(["ann", "bo", "cy"])
    for panelist in 0..3 { room.taste(panelist, "+++") }
    closing = Server.sessions.close(room.seen())
    simulate(only: [], () => {
      replies = tasks.map_index(4, i => {
        if i == 3 { return room.tess.post_call(closing) }
        room.panel[i].client.post_call(Server.tasting.pick(room.id, 3, :a, i + 1))
      })

      finished =
        results_for(room.tess, room.id).scorecards.map(card => card.outcome is not :unfinished)
      expect finished == replies[..3].map(reply => reply.status() == 200)
    })
  })
}

test "the results can be downloaded for a spreadsheet" with test_tabs {
  play(() => {
    room = closed()
    tab = room.tess.open_tab("/sessions/{room.id}")
    tab.click("Download CSV")
    file = copy tab.downloads()[0]
    rows = file.text().lines().map(line => line.split(',').list().map(cell => Text(cell)))
    expect file.name == "tasting-2027-03-01.csv" and rows.size == 7
    expect rows[0][1..7].join("|")
      == "Panelist|Threshold|Odd cup at 5%|Pick at 5%|Odd cup at 12.5%|Pick at 12.5%"
    expect rows[1..].map(row => row[..2].join(" "))
      == ["1 ann", "2 bo", "3 cy", "4 di", "5 ed", "6 flo"]
    expect rows[1..].map(row => row[2])
      == ["25%", "None found", "5%", "Didn't finish", "25%", "50%"]

    // Ann was right in the first round and wrong in the second. Di stopped after two.
    odd_cups = copy results_for(room.tess, room.id).scorecards[0].odd_cups
    expect rows[1][..7].join(" ")
      == "1 ann 25% {odd_cups[0].letter} {odd_cups[0].letter} {odd_cups[1].letter} {wrong_cup(odd_cups[1]).letter}"
    expect rows[4][8] == "" and rows[4][10] == ""
  })
}

test "the sheet and the results have a row for everyone, however large the panel" with test_tabs {
  set_time_limit(2m)
  play(() => {
    room = opened(["ann"])
    for i in 0..1000 {
      room.tess.send(Server.people.invite("p{i}", "p{i}@example.com", :panelist))
    }

    everyone = room.tess.send(Server.panel.candidates(room.id)).map(it => it.id)
    _ = room.add(everyone)
    tab = room.tess.open_tab("/sessions/{room.id}/sheet")
    expect tab.count(css(".trays tbody tr")) == 1 + everyone.size
    room.close()
    tab.visit("/sessions/{room.id}")
    expect tab.count(css(".scorecards tbody tr")) == 1 + everyone.size
  })
}

// ## The chart
// In `closed()`, five people finish. Their thresholds are 5, 25, 25 and 50%, and one has none.

test "the chart climbs at each threshold, and starts at the proposed blend" with test_tabs {
  play(() => {
    room = closed()
    tab = room.tess.open_tab("/sessions/{room.id}")
    expect tab.attribute(css(".line"), "points")
      == "0.0,100 10.0,100 10.0,80 25.0,80 25.0,80 50.0,80 50.0,40 100.0,40 100.0,20"
    expect tab.attribute(css(".band"), "points")
      == "0.0,38 10.0,38 10.0,38 25.0,38 25.0,12 50.0,12 50.0,4 100.0,4 "
        + "100.0,77 50.0,77 50.0,96 25.0,96 25.0,96 10.0,96 10.0,100 0.0,100"
    for (x, y) in [(10, 20), (25, 20), (50, 60), (100, 80)] {
      expect tab.count(css(".dot[style='left: {x}%; bottom: {y}%;']")) == 1
    }

    expect tab.attribute(css(".cursor .dot"), "style") == "bottom: 20%;"
    expect tab.texts(css(".tick")) == ["0%", "10%", "20%", "30%", "40%", "50%"]
    expect tab.attribute(css(".cursor"), "style") == "left: 40%;"
    expect tab.texts(css(".answer p")) == [
      "20%",
      "1 of 5 panelists would notice a blend of 20% (about 360 mg/L).",
      "Among customers, that's likely to be 4% to 88%.",
      "This blend wasn't tasted, so more may notice. At the next one up, 25%, it was 3 of 5.",
    ]
    expect tab.count(css(".people span")) == 5 and tab.count(css(".notices")) == 1
    expect tab.texts(css(".stats dd:first-of-type")) == ["5%", "25%", "1", "1"]
  })
}

test "any blend can be checked, by typing or sliding" with test_tabs {
  play(() => {
    room = closed()
    tab = room.panel[0].client.open_tab("/sessions/{room.id}")
    for (typed, headline) in [("4.9", "0%"), ("24.9", "20%"), ("25", "60%"), ("50", "80%")] {
      tab.type(css(".answer input"), typed)
      expect tab.texts(css(".headline")) == [headline]
    }

    expect tab.count(css(".caveat")) == 0 and tab.count(css(".untested")) == 0
    tab.type(css(".answer input"), "90")
    expect tab.texts(css(".headline")) == ["At least 80%"] and tab.is_visible("Not tasted")
    expect tab.is_visible("That's stronger than any blend that was tasted, so more may notice.")

    tab.type("Slide to a blend", "300")
    expect tab.is_visible("3 of 5 panelists would notice a blend of 30% (about 440 mg/L).")
    tab.click("Back to the proposed 20%")
    expect tab.texts(css(".headline")) == ["20%"]
  })
}

test "the slider stays under the pointer as it's dragged down from a blend beyond the ladder"
    with test_tabs {
  play(() => {
    room = closed()
    (tab, slider) = (room.tess.open_tab("/sessions/{room.id}"), "Slide to a blend")
    tab.type(css(".answer input"), "90")
    box = tab.bounding_box(slider)
    tab.point_at(slider, box.width * 0.89, box.height / 2.0)
    tab.pointer_down()
    for part in [0.78, 0.75] { tab.point_at(slider, box.width * part, box.height / 2.0) }
    tab.pointer_up()
    expect 74.0 <= (tab.value(css(".answer input")).to_float() else never) <= 76.0
  })
}

test "whatever was typed, sliding never changes the scale, and going back restores it"
    with test_tabs {
  play(() => {
    room = closed()
    (tab, slider) = (room.tess.open_tab("/sessions/{room.id}"), "Slide to a blend")
    at_first = tab.texts(css(".tick"))
    for typed in ["0", "50", "50.1", "61", "100"] {
      tab.type(css(".answer input"), typed)
      (ticks, end) = (tab.texts(css(".tick")), tab.attribute(slider, "max")?.to_int() else never)
      for percent in reverse 0..=end / 10 by 5 {
        tab.type(slider, "{percent * 10}")
        expect tab.has_text(css(".verdict"), "a blend of {percent}% ")
        expect tab.texts(css(".tick")) == ticks and tab.attribute(slider, "max") == "{end}"
      }

      tab.click("Back to the proposed 20%")
      expect tab.texts(css(".tick")) == at_first
    }
  })
}

test "a session in which nobody finished has no chart, and one where nobody noticed says so"
    with test_tabs {
  play(() => {
    marks = each("+++", "+++-")
    room = tasted([marks])
    tab = room.tess.open_tab("/sessions/{room.id}")
    if marks == "+++" {
      expect tab.is_visible("Nobody finished this session, so there's nothing to chart.")
    } else {
      expect tab.texts(css(".stats dd:first-of-type")) == ["Not reached", "Not reached", "1", "0"]
    }
  })
}

test "exactly half of the panel counts as half" with test_tabs {
  play(() => {
    room = tasted(["-+++", "---+"])
    tab = room.tess.open_tab("/sessions/{room.id}")
    expect tab.texts(css(".stats dd:first-of-type")) == ["12.5%", "12.5%", "0", "0"]
  })
}

// ## The customers' range

// Their thresholds are 5, 5, 12.5, 25, 25, 25 and 50%. One has none, and one didn't finish.
const nine_panelists: [Str] = ["++++", "++++", "-+++", "--++", "--++", "--++", "---+", "+++-", "++"]

fn check_blend(tab: BrowserTab, typed: Str) { tab.type(css(".answer input"), typed) }

fn shows_range(tab: BrowserTab, low: Int, high: Int) -> Bool {
  tab.texts(css(".range")) == ["Among customers, that's likely to be {low}% to {high}%."]
}

test "a blend just below the one that everyone noticed doesn't look safe" with test_tabs {
  play(() => {
    room = tasted(["-+++"; 10])
    tab = room.tess.open_tab("/sessions/{room.id}")
    for (typed, low, high) in [
      ("3", 0, 28), ("5", 0, 28), ("5.1", 0, 100), ("12.5", 72, 100), ("20", 72, 100),
      ("12.4", 0, 100),
    ] {
      check_blend(tab, typed)
      expect shows_range(tab, low, high)
    }

    expect tab.has_text(css(".verdict"), "0 of 10 panelists would notice a blend of 12.4%")
  })
}

test "an untasted blend's range spans its neighbors', in words and on the chart" with test_tabs {
  play(() => {
    room = tasted(nine_panelists)
    tab = room.tess.open_tab("/sessions/{room.id}")
    for (typed, low, high) in [
      ("0.1", 0, 59), ("5", 7, 59), ("5.1", 7, 69), ("12.5", 14, 69), ("30", 41, 98),
      ("50", 53, 98), ("20", 14, 93),
    ] {
      check_blend(tab, typed)
      expect shows_range(tab, low, high)
    }

    expect tab.texts(css(".headline")) == ["38%"] and tab.has_text(css(".verdict"), "3 of 8 ")
    expect band_at(tab, 40.0) == [14, 93]
    expect tab.has_text(css(".method"), "the bottom of the weaker one's to the top of the stronger")
  })
}

test "for any panel, the chart's band has the range that's given in words" with test_tabs {
  play(() => {
    kinds: [Str] = ["++++", "-+++", "--++", "---+", "----"]
    room = tasted([each(kinds), each(kinds), "++"])
    tab = room.tess.open_tab("/sessions/{room.id}")
    for blend in [0.1, 4.9, 5.1, 12.4, 12.6, 24.9, 25.1, 49.9] {
      check_blend(tab, blend.to_fixed(1))
      [low, high] = band_at(tab, blend * 2.0) else panic("a band has two edges")
      expect shows_range(tab, low, high)
    }
  })
}

// The percentages at which the band's edges pass over `x`, which is from 0 to 100 across the chart.
fn band_at(tab: BrowserTab, x: F64) -> List<Int> {
  points = tab.attribute(css(".band"), "points") else panic("there's no band")
  corners = points.words().list().map(corner => {
    (across, down) = corner.cut(',')
    (across.to_float() else never, 100 - (down?.to_int() else never))
  })

  var heights = List<Int>()
  for i, from in corners {
    to = corners[(i + 1) % corners.size]
    if (from.0 < x) == (to.0 < x) { continue }
    expect from.1 == to.1
    heights.push(from.1)
  }

  heights.sorted()
}

test "there's no range for the usual water, or beyond the ladder" with test_tabs {
  play(() => {
    room = tasted(nine_panelists)
    tab = room.tess.open_tab("/sessions/{room.id}")
    check_blend(tab, "0")
    expect tab.texts(css(".answer p")) == [
      "0%",
      "0 of 8 panelists would notice a blend of 0% (about 200 mg/L).",
      "That's the usual water, so there's nothing to notice.",
    ]

    check_blend(tab, "50.1")
    expect tab.texts(css(".answer p")) == [
      "At least 88%",
      "7 of 8 panelists would notice a blend of 50.1% (about 601 mg/L).",
      "That's stronger than any blend that was tasted, so more may notice.",
    ]
  })
}

test "the person icons are left out once more than 40 have finished" with test_tabs {
  set_time_limit(2m)
  play(() => {
    last = each("++", "----")
    room = tasted(List<Str>.filled(40, "++++") + [last])
    tab = room.tess.open_tab("/sessions/{room.id}")
    if last == "++" {
      expect tab.count(css(".people span")) == 40 and shows_range(tab, 91, 100)
    } else {
      expect tab.count(css(".people")) == 0 and shows_range(tab, 87, 100)
    }
  })
}

// ## The box for a blend

const entry_problem = "Enter a percentage from 0 to 100, to one decimal place."

// The chart's cursor gives a share too.
fn answers_nothing(tab: BrowserTab) -> Bool {
  tab.texts(css(".answer .field-error")) == [entry_problem]
    and tab.count(css(".headline, .verdict, .people, .range, .caveat, .cursor")) == 0
}

test "an entry that isn't a blend gets a message, and no other blend's answer" with test_tabs {
  play(() => {
    room = tasted(nine_panelists)
    tab = room.tess.open_tab("/sessions/{room.id}")
    for typed in ["12.55", "101", "30%", "abc", ""] {
      check_blend(tab, typed)
      expect answers_nothing(tab)
    }

    check_blend(tab, "25")
    expect tab.texts(css(".headline")) == ["75%"] and tab.has_text(css(".verdict"), "6 of 8 ")
    expect shows_range(tab, 41, 93) and not tab.is_visible(entry_problem)
  })
}

type Tenths = Int where 0 <= it <= 1000
type Spoiler = extra_digit | percent_sign | minus | too_large | blank
type Move = enter(Tenths) | mistype(Tenths, Spoiler) | slide(Tenths) | go_back | leave_the_box

fn mistyped(percent: Percent, spoiler: Spoiler) -> Text {
  match spoiler {
    :extra_digit => "{percent}5"
    :percent_sign => "{percent}%"
    :minus => "-{percent + 0.1}"
    :too_large => "{percent + 100.1}"
    :blank => " "
  }
}

test "whatever is typed, slid or pressed, the answer is for the blend in the box, or there's none" (
  moves: List<Move>,
) with test_tabs {
  set_time_limit(2m)
  play(() => {
    room = tasted(["--++"])
    tab = room.tess.open_tab("/sessions/{room.id}")
    var in_box: Text = "20.0", chosen: Percent? = 20
    for move in moves {
      match move {
        :enter(tenths) => {
          (in_box, chosen) = ("{Percent.units(tenths)}", Percent.units(tenths))
          check_blend(tab, in_box)
        }
        :mistype(tenths, spoiler) => {
          (in_box, chosen) = (mistyped(Percent.units(tenths), spoiler), none)
          check_blend(tab, in_box)
        }
        :slide(tenths) => {
          // The slider always reaches 50%, in steps of 0.5%.
          units = tenths / 10 * 5
          if tab.value("Slide to a blend") == "{units}" { continue }
          (in_box, chosen) = ("{Percent.units(units)}", Percent.units(units))
          tab.type("Slide to a blend", "{units}")
        }
        :go_back => if chosen != 20 {
          (in_box, chosen) = ("20.0", 20)
          tab.click("Back to the proposed 20%")
        }
        :leave_the_box => tab.click(css(".figure h2"))
      }

      if chosen is some(percent) {
        expect tab.has_text(css(".verdict"), "a blend of {blend.label(percent)} ")
        expect tab.has_text(css(".headline"), "100%") == (percent >= 25)
        expect tab.count(css(".field-error")) == 0 and tab.count(css(".cursor")) == 1
      } else {
        expect answers_nothing(tab)
      }

      expect tab.value(css(".answer input")) == in_box
    }
  })
}

// ## Long names

// In CSS pixels. The paper is A4, less its margins.
const phone_width = 390
const paper_width = 718

fn right_edge(tab: BrowserTab, target: Str) -> F64 {
  tab.bounding_boxes(target).map(box => box.x + box.width).max() else panic("it isn't drawn")
}

test "one person's long name doesn't hide everyone's thresholds on a phone" with test_tabs {
  play(() => {
    room = closed()
    name: UserName = "Annabelle Rose Wickramasinghe-Featherstonehaugh"
    _ = room.panel[0].client.send(Server.account.rename(Edit.of("ann", name)))
    tab = room.panel[1].client.open_tab("/sessions/{room.id}")
    tab.resize(phone_width, 800)

    // The names stay put as the table scrolls, so whatever they cover can never be seen.
    expect right_edge(tab, css(".outcome")) <= F64(phone_width)
  })
}

// Returns the addresses at which something runs off a phone's screen, or off a printed page.
fn too_wide(tab: BrowserTab, addresses: [Text]) -> List<Text> {
  var found = List<Text>()
  for address in addresses {
    tab.visit(address)
    for (medium, width) in [("phone", phone_width), ("paper", paper_width)] {
      tab.resize(width, 800)
      tab.set_printing(medium == "paper")
      if tab.overflows_horizontally(css("html")) { found.push("{address} on {medium}") }
    }

    tab.set_printing(false)
  }

  found
}

test "the longest names and ladder fit a session's screens and a study's, on a phone and on paper"
    with test_tabs {
  set_time_limit(2m)
  play(() => {
    (room, piece) = (prepared(["ann"]), each("WWWWWWWWWW", "Wickrama W"))
    (person, name) = (UserName.of(piece.repeat(10)) else never, Name.of(piece.repeat(8)) else never)
    _ = room.panel[0].client.send(Server.account.rename(Edit.of("ann", person)))
    _ = room.tess.send(Server.account.rename(Edit.of("tess", person)))
    water = Water { name, solids: 35_000 }
    ladder: Ladder = [10.5, 20.5, 30.5, 40.5, 50.5, 60.5, 70.5, 80.5, 90.5, 99.5]
    plan = Plan { ..sample_plan(), title: name, usual_water: water, new_source: water, ladder }
    room.change_plan(it => it = copy plan)
    room.open()
    room.taste(0, "---------+")

    (tess, ann) = (room.tess.open_tab("/"), room.panel[0].client.open_tab("/"))
    screens: List<Text> = ["/", "/sessions/{room.id}"]
    expect too_wide(tess, screens + ["/sessions/{room.id}/sheet"]) + too_wide(ann, screens) == []

    room.close()
    expect too_wide(ann, screens) == []
    ann.resize(phone_width, 800)
    expect right_edge(ann, css(".outcome")) <= F64(phone_width)

    var lab = Lab { tess: room.tess }
    later = List.filled_by(3, _ => lab.sitting(plan, [("bo", "++")]))
    study = lab.study_of([copy room.id] + later[..2])
    expect too_wide(tess, screens + ["/studies", "/studies/{study}"]) == []
    tess.resize(phone_width, 800)
    expect right_edge(tess, css(".outcome")) <= F64(phone_width)
    tess.type("Sessions to add", "W")
    tess.click(css("[role=option]"))
    expect not tess.overflows_horizontally(css("html"))
  })
}
