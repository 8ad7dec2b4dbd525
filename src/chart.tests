// A closed session's chart and totals, and the customers' range.
import test_tabs { BrowserTab, css }
import server/scenarios
import ./helpers { Room, closed, tasted }
import ./main { play }
import ./people { invited }
import ./planning { fill_in_plan }
import ./sessions

with scenarios

// In `closed()`, five people finish. Their thresholds are 5, 25, 25 and 50%, and one has none.
test "the chart climbs at each threshold, and starts at the proposed blend" with test_tabs {
  play(() => {
    room = closed()
    tab = room.tess.open_tab("/sessions/{room.id}")
    expect tab.attribute(css(".line"), "points")
      == "0.0,100 10.0,100 10.0,80 25.0,80 25.0,80 50.0,80 50.0,40 100.0,40 100.0,20"
    expect tab.attribute(css(".band"), "points")
      == "0.0,38 10.0,38 10.0,38 25.0,38 25.0,12 50.0,12 50.0,4 100.0,4 "
        + "100.0,77 50.0,77 50.0,96 25.0,96 25.0,96 10.0,96 10.0,100 0.0,100"
    for (x, y) in [(10, 20), (25, 20), (50, 60), (100, 80)] {
      expect tab.count(css(".dot[style='left: {x}%; bottom: {y}%;']")) == 1
    }

    expect tab.attribute(css(".cursor .dot"), "style") == "bottom: 20%;"
    expect tab.texts(css(".tick")) == ["0%", "10%", "20%", "30%", "40%", "50%"]
    expect tab.attribute(css(".cursor"), "style") == "left: 40%;"
    expect tab.texts(css(".answer p")) == [
      "20%",
      "1 of 5 panelists would notice a blend of 20% (about 360 mg/L).",
      "Among customers, that's likely to be 4% to 88%.",
      "This blend wasn't tasted, so more may notice. At the next one up, 25%, it was 3 of 5.",
    ]
    expect tab.count(css(".people span")) == 5 and tab.count(css(".notices")) == 1
    expect tab.texts(css(".stats dd:first-of-type")) == ["5%", "25%", "1", "1"]
  })
}

test "a ladder that stops short of the proposed blend is warned of, and gives only a least share"
    with test_tabs {
  play(() => {
    tess = invited("tess", :technician).client
    tab = tess.open_tab("/")
    fill_in_plan(tab)
    tab.type("Usual water TDS (mg/L)", "200")
    tab.type("New source TDS (mg/L)", "1000")
    tab.click("Faint blends")
    tab.click("Create session")
    expect tab.texts(css(".ladder li")) == ["1%", "2%", "4%", "8%", "16%"]
    expect tab.is_visible("The ladder stops short of the proposed blend.")

    panel = ["ann", "bo", "cy"].map(name => invited(name))
    room = Room { id: tess.send(Server.sessions.list())[0].id, tess, panel }
    _ = room.add(room.ids())
    room.hold(["--+++", "+++-+", "++++-"])
    tab.reload()
    expect tab.texts(css(".answer p")) == [
      "At least 67%",
      "2 of 3 panelists would notice a blend of 20% (about 360 mg/L).",
      "That's stronger than any blend that was tasted, so more may notice.",
    ]
    expect tab.texts(css(".tick")).last() == "20%"
    expect tab.texts(css(".untested")) == ["Not tasted"]
    expect tab.attribute(css(".untested"), "style") == "left: 80%;"
    expect tab.texts(css(".stats dd:first-of-type")) == ["4%", "16%", "1", "0"]
  })
}

test "a session in which nobody finished has no chart, and one where nobody noticed says so"
    with test_tabs {
  play(() => {
    marks = each("+++", "+++-")
    room = tasted([marks])
    tab = room.tess.open_tab("/sessions/{room.id}")
    if marks == "+++" {
      expect tab.is_visible("Nobody finished this session, so there's nothing to chart.")
    } else {
      expect tab.texts(css(".stats dd:first-of-type")) == ["Not reached", "Not reached", "1", "0"]
    }
  })
}

test "exactly half of the panel counts as half" with test_tabs {
  play(() => {
    room = tasted(["-+++", "---+"])
    tab = room.tess.open_tab("/sessions/{room.id}")
    expect tab.texts(css(".stats dd:first-of-type")) == ["12.5%", "12.5%", "0", "0"]
  })
}

// ## The customers' range

// Their thresholds are 5, 5, 12.5, 25, 25, 25 and 50%. One has none, and one didn't finish.
pub const nine_panelists: [Str] = [
  "++++", "++++", "-+++", "--++", "--++", "--++", "---+", "+++-", "++",
]

pub fn check_blend(tab: BrowserTab, typed: Str) { tab.type(css(".answer input"), typed) }

pub fn shows_range(tab: BrowserTab, low: Int, high: Int) -> Bool {
  tab.texts(css(".range")) == ["Among customers, that's likely to be {low}% to {high}%."]
}

test "a blend just below the one that everyone noticed doesn't look safe" with test_tabs {
  play(() => {
    room = tasted(["-+++"; 10])
    tab = room.tess.open_tab("/sessions/{room.id}")
    for (typed, low, high) in [
      ("3", 0, 28), ("5", 0, 28), ("5.1", 0, 100), ("12.5", 72, 100), ("20", 72, 100),
      ("12.4", 0, 100),
    ] {
      check_blend(tab, typed)
      expect shows_range(tab, low, high)
    }

    expect tab.has_text(css(".verdict"), "0 of 10 panelists would notice a blend of 12.4%")
  })
}

test "an untasted blend's range spans its neighbors', in words and on the chart" with test_tabs {
  play(() => {
    room = tasted(nine_panelists)
    tab = room.tess.open_tab("/sessions/{room.id}")
    for (typed, low, high) in [
      ("0.1", 0, 59), ("5", 7, 59), ("5.1", 7, 69), ("12.5", 14, 69), ("30", 41, 98),
      ("50", 53, 98), ("20", 14, 93),
    ] {
      check_blend(tab, typed)
      expect shows_range(tab, low, high)
    }

    expect tab.texts(css(".headline")) == ["38%"] and tab.has_text(css(".verdict"), "3 of 8 ")
    expect band_at(tab, 40.0) == [14, 93]
    expect tab.has_text(css(".method"), "the bottom of the weaker one's to the top of the stronger")
  })
}

test "for any panel, the chart's band has the range that's given in words" with test_tabs {
  play(() => {
    kinds: [Str] = ["++++", "-+++", "--++", "---+", "----"]
    room = tasted([each(kinds), each(kinds), "++"])
    tab = room.tess.open_tab("/sessions/{room.id}")
    for blend in [0.1, 4.9, 5.1, 12.4, 12.6, 24.9, 25.1, 49.9] {
      check_blend(tab, blend.to_fixed(1))
      [low, high] = band_at(tab, blend * 2.0) else panic("a band has two edges")
      expect shows_range(tab, low, high)
    }
  })
}

// The percentages at which the band's edges pass over `x`, which is from 0 to 100 across the chart.
fn band_at(tab: BrowserTab, x: F64) -> List<Int> {
  points = tab.attribute(css(".band"), "points") else panic("there's no band")
  corners = points.words().list().map(corner => {
    (across, down) = corner.cut(',')
    (across.to_float() else never, 100 - (down?.to_int() else never))
  })

  var heights = List<Int>()
  for i, from in corners {
    to = corners[(i + 1) % corners.size]
    if (from.0 < x) == (to.0 < x) { continue }
    expect from.1 == to.1
    heights.push(from.1)
  }

  heights.sorted()
}

test "there's no range for the usual water, or beyond the ladder" with test_tabs {
  play(() => {
    room = tasted(nine_panelists)
    tab = room.tess.open_tab("/sessions/{room.id}")
    check_blend(tab, "0")
    expect tab.texts(css(".answer p")) == [
      "0%",
      "0 of 8 panelists would notice a blend of 0% (about 200 mg/L).",
      "That's the usual water, so there's nothing to notice.",
    ]

    check_blend(tab, "50.1")
    expect tab.texts(css(".answer p")) == [
      "At least 88%",
      "7 of 8 panelists would notice a blend of 50.1% (about 601 mg/L).",
      "That's stronger than any blend that was tasted, so more may notice.",
    ]
  })
}

test "the person icons are left out once more than 40 have finished" with test_tabs {
  set_time_limit(2m)
  play(() => {
    last = each("++", "----")
    room = tasted(List<Str>.filled(40, "++++") + [last])
    tab = room.tess.open_tab("/sessions/{room.id}")
    if last == "++" {
      expect tab.count(css(".people span")) == 40 and shows_range(tab, 91, 100)
    } else {
      expect tab.count(css(".people")) == 0 and shows_range(tab, 87, 100)
    }
  })
}
