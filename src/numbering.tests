import tasks
import test_tabs { css }
import server/scenarios
import server/scenarios { TestClient, kill, start, wait }
import ./account { signed_in }
import ./findings
import ./helpers { Room, opened, planned, prepared, results_for, run_again, setup_of }
import ./main { play, play_on }
import ./overview
import ./people { invited }
import ./sessions
import ./studies

with scenarios

test "numbers count up across technicians, and a deleted session's isn't used again" {
  play(() => {
    (room, tim) = (opened(["ann"]), invited("tim", :technician).client)
    tess = copy room.tess
    expect room.setup().number == 1
    room.close()
    second = room.run_again()
    expect second.setup().number == 2
    second.delete()
    kill()
    start([])
    expect setup_of(tim, planned(tim)).number == 3

    one_press = tess.with_header("idempotency-key", "one-press")
    for _ in 0..2 {
      expect setup_of(tess, run_again(one_press, room.id).id).number == 4
    }

    expect setup_of(tess, planned(tess)).number == 5
  })
}

test "sessions that are planned and run again at the same moment each get the next number" {
  play(() => {
    room = prepared(["ann"])
    room.hold([])
    crew = [copy room.tess, signed_in("admin"), copy room.tess]
    simulate(only: [], () => {
      numbers = tasks.map_index(3, i => {
        if i < 2 { return setup_of(crew[i], planned(crew[i])).number }
        setup_of(crew[i], run_again(crew[i], room.id).id).number
      })

      expect numbers.sorted() == [2, 3, 4]
    })
  })
}

test "a panelist isn't shown a session's number, or sent it" with test_tabs {
  play(() => {
    room = opened(["ann"])
    if each(true, false) { room.close() }
    expect room.panel[0].client.send(Server.overview.of(room.id)).number is none
    tab = room.panel[0].client.open_tab("/")
    expect not tab.screen().contains("Session 1") and not tab.is_visible("Number")
    tab.visit("/sessions/{room.id}")
    expect tab.texts(css("main > header p")) == ["Monday, 1 March 2027 · Run by tess"]
  })
}

test "a technician who is tasting is told the session's number, but not its ladder" with test_tabs {
  play(() => {
    (room, tom) = (opened(["ann"]), invited("tom", :technician))
    _ = room.add([copy tom.id])
    tab = tom.client.open_tab("/sessions/{room.id}")
    expect tab.texts(css("main > header p")) == ["Session 1 · Monday, 1 March 2027 · Run by tess"]
    expect tab.is_visible("Round 1 of 4") and not tab.screen().contains("%")

    reply = tom.client.post_call(Server.overview.of(room.id))
    expect reply.int_at("number") == 1 and not reply.contains("12.5")
  })
}

test "the sessions of one day are listed newest first, and their numbers sort as numbers"
    with test_tabs {
  play(() => {
    tess = invited("tess", :technician).client
    for _ in 0..11 { _ = planned(tess) }
    (tab, numbers) = (tess.open_tab("/"), List.filled_by(11, i => "{i + 1}"))
    expect tab.texts(css("tbody td:nth-child(2)")) == numbers.reversed()
    tab.click("Number")
    expect tab.texts(css("tbody td:nth-child(2)")) == numbers
  })
}

// ## Sessions that were saved before there were numbers

// The last release that had no numbers wrote these in a scene. Tess planned Tuesday and reshuffled
// it. Then she held Wednesday and Monday, in that order, and made a study of those two.
const earlier_data = embed "data_before_numbers/"

fn play_on_earlier_data(scene: fn()) {
  paths = earlier_data.map(file => "data/{file.0}")
  play_on(List.filled_by(paths.size, i => (paths[i][..], earlier_data[i].1)), () => {
    wait(25h)  // Every scene uses the same idempotency keys, so that one's have to expire.
    scene()
  })
}

fn numbered(technician: TestClient) -> List<Text> {
  technician.send(Server.sessions.list()).map(it => "{it.number} {it.title}").sorted()
}

fn session_titled(technician: TestClient, title: Str) -> Text {
  technician.send(Server.sessions.list()).first_where(it => it.title == title)?.id else never
}

test "earlier sessions are numbered in the order that they were made, for good" {
  play_on_earlier_data(() => {
    tess = signed_in("tess")
    expect numbered(tess) == ["1 Tuesday", "2 Wednesday", "3 Monday"]
    first = Room { id: session_titled(tess, "Tuesday"), tess, panel: [] }
    first.change_plan(plan => {
      (plan.title, plan.day) = ("Friday", plan.day.plus_days(3) else never)
    })

    _ = planned(tess)
    kill()
    start([])
    expect numbered(tess) == ["1 Friday", "2 Wednesday", "3 Monday", "4 Bore blend"]
  })
}

// What's expected here is what that release answered.
test "numbering them leaves their cups, versions, picks and results, and their study's" {
  play_on_earlier_data(() => {
    tess = signed_in("tess")
    tuesday = Room { id: session_titled(tess, "Tuesday"), tess, panel: [] }
    expect tuesday.setup().sheet_version == 2
    expect tuesday.trays().map(it => (it.number, it.name, it.odd_cups))
      == [(1, "ann", [:a, :a, :b, :a]), (2, "bo", [:c, :c, :a, :a])]

    cards = ["Wednesday", "Monday"].flat_map(title => {
      results = results_for(tess, session_titled(tess, title))
      results.scorecards.map(it => (it.name, it.odd_cups, it.picks, it.outcome))
    })

    expect cards == [
      ("ann", [:a, :b, :b, :c], [:b, :b, :b, :c], :threshold(12.5)),
      ("bo", [:a, :c, :a, :a], [:a, :c, :a, :b], :not_found),
      ("ann", [:b, :a, :a, :b], [:b, :a, :a, :b], :threshold(5)),
      ("bo", [:a, :a, :b, :c], [:a, :a], :unfinished),
    ]

    study = tess.send(Server.findings.of(tess.send(Server.studies.list())[0].id))
    expect study.people.map(it => (it.name, it.outcome))
      == [("ann", :threshold(12.5)), ("bo", :not_found)]
  })
}
