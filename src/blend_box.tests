// The box and the slider that choose a blend to check.
import test_tabs { BrowserTab, css }
import server/scenarios
import ../share/blend { Percent }
import ./chart { check_blend, nine_panelists, shows_range }
import ./helpers { closed, tasted }
import ./main { play }

with scenarios

test "any blend can be checked, by typing or sliding" with test_tabs {
  play(() => {
    room = closed()
    tab = room.panel[0].client.open_tab("/sessions/{room.id}")
    for (typed, headline) in [("4.9", "0%"), ("24.9", "20%"), ("25", "60%"), ("50", "80%")] {
      tab.type(css(".answer input"), typed)
      expect tab.texts(css(".headline")) == [headline]
    }

    expect tab.count(css(".caveat")) == 0 and tab.count(css(".untested")) == 0
    tab.type(css(".answer input"), "90")
    expect tab.texts(css(".headline")) == ["At least 80%"] and tab.is_visible("Not tasted")
    expect tab.is_visible("That's stronger than any blend that was tasted, so more may notice.")

    tab.type("Slide to a blend", "300")
    expect tab.is_visible("3 of 5 panelists would notice a blend of 30% (about 440 mg/L).")
    tab.click("Back to the proposed 20%")
    expect tab.texts(css(".headline")) == ["20%"]
  })
}

test "the slider stays under the pointer as it's dragged down from a blend beyond the ladder"
    with test_tabs {
  play(() => {
    room = closed()
    (tab, slider) = (room.tess.open_tab("/sessions/{room.id}"), "Slide to a blend")
    tab.type(css(".answer input"), "90")
    box = tab.bounding_box(slider)
    tab.point_at(slider, box.width * 0.89, box.height / 2.0)
    tab.pointer_down()
    for part in [0.78, 0.75] { tab.point_at(slider, box.width * part, box.height / 2.0) }
    tab.pointer_up()
    expect 74.0 <= (tab.value(css(".answer input")).to_float() else never) <= 76.0
  })
}

test "whatever was typed, sliding never changes the scale, and going back restores it"
    with test_tabs {
  play(() => {
    room = closed()
    (tab, slider) = (room.tess.open_tab("/sessions/{room.id}"), "Slide to a blend")
    at_first = tab.texts(css(".tick"))
    for typed in ["0", "50", "50.1", "61", "100"] {
      tab.type(css(".answer input"), typed)
      (ticks, end) = (tab.texts(css(".tick")), tab.attribute(slider, "max")?.to_int() else never)
      for percent in reverse 0..=end / 10 by 5 {
        tab.type(slider, "{percent * 10}")
        expect tab.has_text(css(".verdict"), "a blend of {percent}% ")
        expect tab.texts(css(".tick")) == ticks and tab.attribute(slider, "max") == "{end}"
      }

      tab.click("Back to the proposed 20%")
      expect tab.texts(css(".tick")) == at_first
    }
  })
}

// ## An entry that isn't a blend

const entry_problem = "Enter a percentage from 0 to 100, to one decimal place."

// The chart's cursor gives a share too.
fn answers_nothing(tab: BrowserTab) -> Bool {
  tab.texts(css(".answer .field-error")) == [entry_problem]
    and tab.count(css(".headline, .verdict, .people, .range, .caveat, .cursor")) == 0
}

test "an entry that isn't a blend gets a message, and no other blend's answer" with test_tabs {
  play(() => {
    room = tasted(nine_panelists)
    tab = room.tess.open_tab("/sessions/{room.id}")
    for typed in ["12.55", "101", "30%", "abc", ""] {
      check_blend(tab, typed)
      expect answers_nothing(tab)
    }

    check_blend(tab, "25")
    expect tab.texts(css(".headline")) == ["75%"] and tab.has_text(css(".verdict"), "6 of 8 ")
    expect shows_range(tab, 41, 93) and not tab.is_visible(entry_problem)
  })
}

type Tenths = Int where 0 <= it <= 1000
type Spoiler = extra_digit | percent_sign | minus | too_large | blank
type Move = enter(Tenths) | mistype(Tenths, Spoiler) | slide(Tenths) | go_back | leave_the_box

fn mistyped(percent: Percent, spoiler: Spoiler) -> Text {
  match spoiler {
    :extra_digit => "{percent}5"
    :percent_sign => "{percent}%"
    :minus => "-{percent + 0.1}"
    :too_large => "{percent + 100.1}"
    :blank => " "
  }
}

test "whatever is typed, slid or pressed, the answer is for the blend in the box, or there's none" (
  moves: List<Move>,
) with test_tabs {
  set_time_limit(2m)
  play(() => {
    room = tasted(["--++"])
    tab = room.tess.open_tab("/sessions/{room.id}")
    var in_box: Text = "20.0", chosen: Percent? = 20
    for move in moves {
      match move {
        :enter(tenths) => {
          (in_box, chosen) = ("{Percent.units(tenths)}", Percent.units(tenths))
          check_blend(tab, in_box)
        }
        :mistype(tenths, spoiler) => {
          (in_box, chosen) = (mistyped(Percent.units(tenths), spoiler), none)
          check_blend(tab, in_box)
        }
        :slide(tenths) => {
          // The slider always reaches 50%, in steps of 0.5%.
          units = tenths / 10 * 5
          if tab.value("Slide to a blend") == "{units}" { continue }
          (in_box, chosen) = ("{Percent.units(units)}", Percent.units(units))
          tab.type("Slide to a blend", "{units}")
        }
        :go_back => if chosen != 20 {
          (in_box, chosen) = ("20.0", 20)
          tab.click("Back to the proposed 20%")
        }
        :leave_the_box => tab.click(css(".figure h2"))
      }

      if chosen is some(percent) {
        expect tab.has_text(css(".verdict"), "a blend of {blend.label(percent)} ")
        expect tab.has_text(css(".headline"), "100%") == (percent >= 25)
        expect tab.count(css(".field-error")) == 0 and tab.count(css(".cursor")) == 1
      } else {
        expect answers_nothing(tab)
      }

      expect tab.value(css(".answer input")) == in_box
    }
  })
}
