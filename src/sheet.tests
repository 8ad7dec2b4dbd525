import test_tabs { BrowserTab, css }
import server/scenarios { kill, start }
import ./bench { Bench }
import ./helpers { Room, bench_of, prepared, prepared_by }
import ./main { play }
import ./people { invited }

with scenarios

test "the sheet says how to mix each blend, and which cup it goes in" with test_tabs {
  play(() => {
    room = prepared(["ann", "bo"])
    tab = room.tess.open_tab("/sessions/{room.id}")
    tab.click("Pouring sheet")
    expect tab.texts(css(".recipes th"))
      == ["Round", "Blend", "Leederville bore (mL)", "Mundaring Weir (mL)", "TDS (mg/L)"]
    expect tab.texts(css(".recipes td")).chunks(5).map(row => row.join(" ")) == [
      "Round 1 5% 50 950 240",
      "Round 2 12.5% 125 875 300",
      "Round 3 25% 250 750 400",
      "Round 4 50% 500 500 600",
    ]
    expect tab.texts(css(".trays th"))
      == ["Tray", "Panelist", "1 · 5%", "2 · 12.5%", "3 · 25%", "4 · 50%"]
    expect tab.texts(css(".trays .odd"))
      == room.trays().flat_map(tray => tray.odd_cups.map(cup => Text(cup.letter)))
  })
}

test "a fresher source lowers each recipe's TDS, and clearing its figure drops that column"
    with test_tabs {
  play(() => {
    room = prepared(["ann"])
    room.change_plan(plan => {
      (plan.usual_water.solids, plan.new_source.solids) = (800, 50)
    })

    tab = room.tess.open_tab("/sessions/{room.id}/sheet")
    expect tab.texts(css(".recipes td:nth-child(5)")) == ["763", "706", "613", "425"]

    tab.visit("/sessions/{room.id}/plan")
    tab.type("New source TDS (mg/L)", "")
    tab.click("Save")
    tab.click("Pouring sheet")
    expect tab.texts(css(".recipes th"))
      == ["Round", "Blend", "Leederville bore (mL)", "Mundaring Weir (mL)"]
    expect tab.texts(css(".recipes td")).size == 4 * 4
    expect heading(tab) == "Bore blend · 1 March 2027 · Session 1 · Version 1"
  })
}

// Ann is put back last, so the trays' numbers match neither their rows nor the order of the names.
test "each row of the sheet has the number that its panelist is told, and their cups"
    with test_tabs {
  play(() => {
    room = prepared(["ann", "bo"])
    room.reseat(0)
    tab = room.tess.open_tab("/sessions/{room.id}/sheet")
    expect tab.texts(css(".trays td")).chunks(6).map(row => row[..2].join(" ")) == ["2 bo", "3 ann"]
    expect room.panel[0].client.open_tab("/sessions/{room.id}").is_visible("Tray 3")
    for row, tray in room.trays() {
      for round, cup in tray.odd_cups {
        cell = css(".trays tbody tr:nth-child({row + 1}) td:nth-child({round + 3}) .cups")
        expect tab.attribute(cell, "aria-label") == "Blend in cup {cup.letter}"
      }
    }
  })
}

// This follows the draws all the way to the sheet, which their claims don't.
test "no tray repeats another, whether it's a newcomer's or has been reshuffled" {
  play(() => {
    (room, is_reshuffled) = (prepared(["ann", "bo", "cy"]), each(false, true))
    room.change_plan(plan => plan.ladder = [1, 2, 3, 4, 5, 6, 7, 8, 9, 10])
    var trays = List<List<Cup>>()
    for _ in 0..20 {
      if is_reshuffled {
        room.reshuffle()
      } else {
        for person in room.panel { room.take_off(person.id) }
        _ = room.add(room.ids())
      }

      trays.append(room.trays().map(tray => tray.odd_cups))
    }

    // There are 59,049 possible trays, so a pair of these 60 might match by chance.
    expect Set.of(trays).size >= 57
    for round in 0..10 { expect Set.of(trays.map(cups => cups[round])).size == 3 }
  })
}

test "poured trays stay right when the panel changes, or the server restarts" {
  play(() => {
    room = prepared(["ann", "bo"])
    poured = room.trays()
    _ = room.add([copy room.panel[0].id, invited("cy").id])
    kill()
    start([])
    expect room.trays()[..2] == poured and room.setup().sheet_version == 1
  })
}

test "reshuffling makes a new version of the sheet" with test_tabs {
  play(() => {
    room = prepared(["ann", "bo", "cy"])
    (poured, tab) = (room.trays(), room.tess.open_tab("/sessions/{room.id}/sheet"))
    tab.click("Reshuffle cups")
    tab.click("Reshuffle")
    expect tab.is_visible("Bore blend · 1 March 2027 · Session 1 · Version 2")
      and room.trays() != poured
  })
}

test "only the technicians who run a session see its sheet, or reshuffle it" {
  play(() => {
    room = prepared(["ann"])
    (tom, tim) = (invited("tom", :technician), invited("tim", :technician).client)
    _ = room.add([tom.id])
    for outsider in [copy room.panel[0].client, tom.client, tim] {
      expect outsider.send(Server.sheet.of(room.id)) fails e and e.kind is :forbidden
      expect outsider.send(Server.sheet.reshuffle(room.seen())) fails e and e.kind is :forbidden
    }
  })
}

// ## Telling sheets apart

pub fn heading(tab: BrowserTab) -> Text { tab.texts(css("main > header p")).join(" ") }

type Person = ann | bo | cy

type Step =
  | plan_another
  | run_again
  | delete_and_plan
  | reshuffle
  | open
  | add(Person)
  | take_off(Person)
  | restart

type Steps = List<Step> where it.size <= 12

// Every session has the same plan, so only what's meant to tell sheets apart can do so.
fn take_step(edit room: Room, step: Step) {
  Bench { setup, tasters } = bench_of(room.tess, room.id)
  match step {
    :plan_another | :delete_and_plan => {
      if step is :delete_and_plan { room.delete() }
      room.id = prepared_by(room.tess, room.panel[..2]).id
    }
    :run_again => if not tasters.is_empty() {
      room.hold([])
      room = room.run_again()
    }
    :reshuffle => if setup.stage is :preparing { room.reshuffle() }
    :open => if not tasters.is_empty() { room.open() }
    :add(person) => _ = room.add([copy room.panel[Int(person)].id])
    :take_off(person) => {
      id = room.panel[Int(person)].id
      if tasters.any(it => it.id == id) { room.take_off(id) }
    }
    :restart => {
      kill()
      start([])
    }
  }
}

test "sheets that are headed alike never give a person or a tray different cups" (steps: Steps)
    with test_tabs {
  set_time_limit(3m)
  play(() => {
    var room = prepared(["ann", "bo"])
    room.panel.push(invited("cy"))
    tab = room.tess.open_tab("/")

    // The first row that was seen under each heading for each name, and for each tray's number.
    var printed = Map<(Text, Text), List<Text>>()
    for done in 0..=steps.size {
      tab.visit("/sessions/{room.id}/sheet")
      for row in 1..=room.trays().size {
        line = ".trays tbody tr:nth-child({row})"
        cells = tab.texts(css("{line} :is(td:nth-child(-n + 2), .odd)"))
        expect cells.size == 6
        for label in cells[..2] {
          expect printed.get_or_insert((heading(tab), copy label), cells) == cells
        }
      }

      if steps.get(done) is some(step) { take_step(edit room, step) }
    }
  })
}
