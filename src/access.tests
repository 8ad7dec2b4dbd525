import calls { Edit }
import server/access_test { Customer }
import server/scenarios { Reply, TestClient, anonymous }
import server/two_worlds
import ../share/blend { Ladder }
import ../share/plan { Plan }
import ../share/threshold { Cup }
import ./account { joined, signed_in }
import ./helpers { Room, opened, prepared, prepared_by, sample_plan, wrong_cup }
import ./main { play }
import ./people { invited }
import ./reruns
import ./sessions
import ./panel
import ./tasting
import ./sheet
import ./overview
import ./findings
import ./studies

// This fails if a user can see or change what's another's, or use what's only for staff. It finds
// each export by itself, including any that's added later.
test "each route keeps users apart" with scenarios {
  set_time_limit(5m)
  access_test.run(play, set_up_users, [
    :shared("/_calls/account/join"),
    :shared("/_calls/reset/*"),
  ])
}

// The test above lets a `:shared` route send anything. This one plays a scene twice, changing only
// a secret, and fails if any route then sends an outsider something different. So do the next five.
test "only technicians can tell what someone's email address is" with scenarios {
  set_time_limit(5m)
  two_worlds.run(play, worlds => {
    (admin, room) = (signed_in("admin"), opened(["bo"]))
    bo = copy room.panel[0].client
    _ = worlds.secretly_either(
      owner: admin,
      outsiders: [bo, anonymous()],
      () => admin.post_call(Server.people.invite("Ann", "ann@example.com", :panelist)),
      () => admin.post_call(Server.people.invite("Ann", "amy@example.com", :panelist)),
    )

    try_running(bo, room)
    bo.send(Server.tasting.pick(room.id, 0, :a, 1))
  })
}

// Tom is a technician, but here he's on the panel. Tim is one who has no part in the session.
test "until it's closed, only a session's crew can tell which cups are correct" with scenarios {
  set_time_limit(5m)
  two_worlds.run(play, except: ["POST /_calls/sessions/join_crew"], worlds => {
    room = prepared(["ann"])
    (tom, tim) = (invited("tom", :technician), invited("tim", :technician).client)
    _ = room.add([tom.id])

    // Both worlds reshuffle once, so their sheets have the same version but not the same cups.
    seen = room.seen()
    _ = worlds.secretly_either(
      owner: room.tess,
      outsiders: [copy room.panel[0].client, copy tom.client, tim, anonymous()],
      () => room.tess.post_call(Server.sheet.reshuffle(seen)),
      () => {
        _ = room.tess.post_call(Server.panel.add(room.id, [copy room.panel[0].id]))
        room.tess.post_call(Server.sheet.reshuffle(seen))
      },
    )

    room.open()
    for round in 0..4 {
      room.panel[0].client.send(Server.tasting.pick(room.id, round, :a, 1))
    }

    tom.client.send(Server.tasting.pick(room.id, 0, :b, 2))
    for outsider in [copy room.panel[0].client, tom.client, tim] { try_running(outsider, room) }
  })
}

test "until it's closed, nobody can tell which cup someone else picked" with scenarios {
  set_time_limit(5m)
  two_worlds.run(play, except: ["POST /_calls/sessions/close"], worlds => {
    room = opened(["ann", "bo"])
    (ann, odd_cup) = (copy room.panel[0].client, room.trays()[0].odd_cups[3])
    room.taste(0, "+++")
    outsiders = [copy room.panel[1].client, copy room.tess, signed_in("admin"), anonymous()]
    _ = worlds.secretly_either(
      owner: ann,
      outsiders: outsiders,
      () => ann.post_call(Server.tasting.pick(room.id, 3, odd_cup, 1)),
      () => ann.post_call(Server.tasting.pick(room.id, 3, wrong_cup(odd_cup), 1)),
    )

    room.taste(1, "++++")
    _ = room.panel[1].client.post_call(Server.account.rename(Edit.of("bo", "Bo")))
    for outsider in outsiders { try_running_again(outsider, room) }
  })
}

// Any code can compare two of a person's picks with `==`, and those of a closed session are known.
test "until it's closed, nobody can tell whether someone has repeated a pick" with scenarios {
  set_time_limit(5m)
  two_worlds.run(play, except: ["POST /_calls/sessions/close"], worlds => {
    earlier = opened(["ann"])
    ann = copy earlier.panel[0].client
    _ = pick_each(ann, earlier.id, [:a, :a, :a])
    earlier.close()
    study = earlier.tess.send(Server.studies.start(earlier.id))

    room = prepared_by(earlier.tess, earlier.panel)
    room.open()
    _ = worlds.secretly_either(
      owner: ann,
      outsiders: [copy room.tess],
      () => pick_each(ann, room.id, [:a, :a, :a]),
      () => pick_each(ann, room.id, [:b, :c, :a]),
    )

    _ = room.tess.post_call(Server.account.rename(Edit.of("tess", "Tess")))
    _ = room.tess.post_call(Server.people.withdraw(room.panel[0].id))
    _ = room.tess.post_call(Server.studies.add_sessions(study, [copy room.id]))
    _ = room.tess.post_call(Server.findings.of(study))
  })
}

// Picks from tray 1, and returns the last reply.
fn pick_each(panelist: TestClient, id: Str, cups: [Cup]) -> Reply {
  last = cups.size - 1
  for round in 0..last {
    panelist.send(Server.tasting.pick(id, round, cups[round], 1))
  }

  panelist.post_call(Server.tasting.pick(id, last, cups[last], 1))
}

// Tom is a technician, but here he's on the panel.
test "until it's closed, a panelist can't tell how strong the blends are" with scenarios {
  set_time_limit(5m)
  two_worlds.run(play, worlds => {
    room = prepared(["ann"])
    tom = invited("tom", :technician)
    _ = room.add([tom.id])
    _ = worlds.secretly_either(
      owner: room.tess,
      outsiders: [copy room.panel[0].client, copy tom.client],
      () => change_blends(room, [1, 2, 3, 4]),
      () => change_blends(room, [10, 20, 30, 40]),
    )

    room.open()
    for round in 0..4 {
      room.panel[0].client.send(Server.tasting.pick(room.id, round, :a, 1))
    }

    tom.client.send(Server.tasting.pick(room.id, 0, :b, 2))
    for outsider in [copy room.panel[0].client, tom.client] { try_running(outsider, room) }
  })
}

// The open session's ladder matches the study's in just one of the worlds.
test "a study doesn't tell a technician the ladder of an open session that they're tasting"
    with scenarios {
  set_time_limit(5m)
  two_worlds.run(play, worlds => {
    (earlier, tom) = (opened(["ann"]), invited("tom", :technician))
    earlier.close()
    study = tom.client.send(Server.studies.start(earlier.id))
    room = prepared_by(earlier.tess, [copy tom])
    _ = worlds.secretly_either(
      owner: room.tess,
      outsiders: [copy tom.client],
      () => change_blends(room, [5, 12.5, 25, 50]),
      () => change_blends(room, [5, 12.5, 25, 60]),
    )

    room.open()
    tom.client.send(Server.tasting.pick(room.id, 0, :a, 1))
    _ = tom.client.post_call(Server.studies.start(room.id))
    _ = tom.client.post_call(Server.studies.add_sessions(study, [copy room.id]))
    _ = tom.client.post_call(Server.studies.candidates(study))
    _ = tom.client.post_call(Server.findings.of(study))
    _ = tom.client.post_call(Server.account.rename(Edit.of("tom", "Tom")))
    _ = tom.client.post_call(Server.people.withdraw(earlier.panel[0].id))
    try_running(tom.client, room)
  })
}

fn change_blends(room: Room, ladder: Ladder) -> Reply {
  room.tess.post_call(room.plan_change(plan => {
    (plan.proposed, plan.ladder) = (ladder[1], copy ladder)
  }))
}

test "a technician who is demoted loses the sheet, and still can't be on that panel"
    with scenarios {
  play(() => {
    room = prepared(["ann"])
    tom = invited("tom", :technician)
    tom.client.send(Server.sessions.join_crew(room.id))
    signed_in("admin").send(Server.people.set_role(tom.id, :panelist))
    expect tom.client.send(Server.sheet.of(room.id)) fails e and e.kind is :forbidden
    expect tom.client.send(Server.overview.of(room.id)) fails e and e.kind is :not_found
    expect room.add([tom.id]) fails e and e.message.contains("runs this session")
  })
}

// Sends the calls that two_worlds can't make up by itself, so that their replies are compared too.
fn try_running(outsider: TestClient, room: Room) {
  seen = room.seen()
  _ = outsider.post_call(Server.sessions.create(sample_plan()))
  _ = outsider.post_call(room.plan_change(_ => {}))
  try_running_again(outsider, room)
  for call in [
    Server.sessions.open(seen),
    Server.sessions.close(seen),
    Server.sessions.delete(seen),
    Server.sheet.reshuffle(seen),
  ] {
    _ = outsider.post_call(call)
  }
}

// two_worlds takes the refusal of an unclosed session for a bad date, so it needs another reply
// too.
fn try_running_again(outsider: TestClient, room: Room) {
  for id in [copy room.id, "unknown"] {
    _ = outsider.post_call(Server.reruns.start(id, sample_plan().day))
  }
}

// List what a lower role may use after `except`, so that a route that's added later is refused too.
const only_for_admins = """
  /_calls/people/* except /_calls/people/list /_calls/people/invite /_calls/people/withdraw
  /_calls/people/set_disabled
  """

// This is called for each of two users, on one server. If the test can't make an export work, it
// prints a line to add here, and a release waits for that.
fn set_up_users(name: Str) -> Customer {
  (user, signed_out, admin) = (invited(name), joined("old-{name}"), signed_in("admin"))
  expect signed_out.post("/_calls/sign_out", "").status() == 204
  (clerk, leaver) =
    (invited("clerk-{name}", :technician).client, invited("left-{name}", :technician))
  plan = Plan { ..sample_plan(), title: "{name}'s session" }
  room = prepared_by(admin, [copy user, copy leaver], plan: plan)
  room.open()
  user.client.send(Server.tasting.pick(room.id, 0, :a, 1))
  Customer {
    people: [user.client],
    staff: [copy admin, copy clerk],  // They may see every user's data.
    staff_only: [
      "/_calls/people/*", "/_calls/sessions/*", "/_calls/panel/*", "/_calls/sheet/*",
      "/_calls/studies/*", "/_calls/findings/*", "/_calls/reruns/*",
    ],
    refused: [(signed_out, "/_calls/account/my_name"), (clerk, only_for_admins)],
    leavers: [(leaver.client, admin.new_call(Server.people.set_disabled(leaver.id, true)))],
  }
}
