// Who sees a closed session's results, and its table of everyone's picks.
import test_tabs { css }
import server/scenarios { kill, start }
import ./account { joined }
import ./helpers { closed, opened, results_for, wrong_cup }
import ./main { play }
import ./people { invited }
import ./overview
import ./panel

with scenarios

test "the table has everyone's threshold and picks, keenest first" with test_tabs {
  play(() => {
    room = closed()
    tab = room.panel[1].client.open_tab("/sessions/{room.id}")
    expect tab.is_visible("No threshold was found for you")
    rows = tab.texts(css(".scorecards td")).chunks(6).map(row => {
      "{row[0]}: {row[1]} {row[2..].map(mark => Text(mark.cut(' ').0)).join("")}"
    })

    expect rows == [
      "cy: 5% ✓✓✓✓",
      "ann: 25% ✓✗✓✓",
      "ed: 25% ✗✗✓✓",
      "flo: 50% ✗✓✗✓",
      "bo (you): None found ✓✓✓✗",
      "di: Didn't finish ✓✓––",
    ]
    expect tab.count(css(".in-run")) == 4 + 2 + 2 + 1

    // Ann's second pick is the table's first miss.
    odd_cup = results_for(room.tess, room.id).scorecards[0].odd_cups[1]
    expect tab.texts(css(".mark"))[5] == "✗ {wrong_cup(odd_cup).letter} ({odd_cup.letter})"
  })
}

test "the panel and every technician see the results, even after a restart, and nobody else does" {
  play(() => {
    room = closed()
    expected = results_for(room.tess, room.id)
    kill()
    start([])
    expect results_for(invited("tom", :technician).client, room.id) == expected
    as_di = results_for(room.panel[3].client, room.id).scorecards
    expect as_di.map(card => card.picks) == expected.scorecards.map(card => card.picks)
    expect joined("mal").send(Server.overview.of(room.id)) fails e and e.kind is :not_found
  })
}

test "the sheet and the results have a row for everyone, however large the panel" with test_tabs {
  set_time_limit(2m)
  play(() => {
    room = opened(["ann"])
    for i in 0..1000 {
      room.tess.send(Server.people.invite("p{i}", "p{i}@example.com", :panelist))
    }

    everyone = room.tess.send(Server.panel.candidates(room.id)).map(it => it.id)
    _ = room.add(everyone)
    tab = room.tess.open_tab("/sessions/{room.id}/sheet")
    expect tab.count(css(".trays tbody tr")) == 1 + everyone.size
    room.close()
    tab.visit("/sessions/{room.id}")
    expect tab.count(css(".scorecards tbody tr")) == 1 + everyone.size
  })
}
