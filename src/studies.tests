import tasks
import server/scenarios
import server/scenarios { kill }
import ./helpers { Room, closed, opened, prepared }
import ./main { play }
import ./overview
import ./people { invited }
import ./studies

with scenarios

fn new_outline(id: Str, room: Room) -> Outline {
  Outline { id, title: "Bore blend", proposed: 20, limit: 25, sessions: [copy room.id] }
}

test "any technician starts a study from a closed session, and it's listed after a restart" {
  play(() => {
    (room, (tom, _)) = (closed(), invited("tom", :technician))
    expect tom.send(Server.studies.list()) == []
    id = tom.send(Server.studies.start(room.id))
    kill()
    scenarios.start([])
    expect room.tess.send(Server.studies.list())
      == [StudyListing { id, title: "Bore blend", new_source: "Leederville bore", sessions: 1 }]
  })
}

test "a study can't be started from a session that isn't closed, or doesn't exist" {
  play(() => {
    room = if each(true, false) { opened(["ann"]) } else { prepared(["ann"]) }
    expect room.tess.send(Server.studies.start(room.id)) fails e
      and e.message == "That session isn't closed, so it can't be in a study."
    expect room.tess.send(Server.studies.start("unknown")) fails e and e.kind is :not_found
    expect room.tess.send(Server.studies.list()) == []
  })
}

test "changes to a study's title, proposed blend and limit at the same moment are all kept" {
  play(() => {
    (room, (tom, _)) = (closed(), invited("tom", :technician))
    id = tom.send(Server.studies.start(room.id))
    simulate(only: [], () => {
      replies = tasks.map_index(3, i => match i {
        0 => room.tess.post_call(Server.studies.rename(id, Edit.of("Bore blend", "Summer")))
        1 => tom.post_call(Server.studies.set_proposed(id, Edit.of(20, 12.5)))
        else => tom.post_call(Server.studies.set_limit(id, Edit.of(25, 10)))
      })

      expect replies.all(reply => reply.status() == 200)
      changed = Outline { ..new_outline(id, room), title: "Summer", proposed: 12.5, limit: 10 }
      expect tom.send(Server.studies.delete(Seen.of(changed))) succeeds
    })
  })
}

test "a change to something that a colleague has just changed is refused" {
  play(() => {
    (room, (tom, _)) = (closed(), invited("tom", :technician))
    id = tom.send(Server.studies.start(room.id))
    _ = tom.send(Server.studies.rename(id, Edit.of("Bore blend", "Summer")))
    _ = tom.send(Server.studies.set_proposed(id, Edit.of(20, 12.5)))
    _ = tom.send(Server.studies.set_limit(id, Edit.of(25, 10)))
    tess = room.tess
    expect tess.send(Server.studies.rename(id, Edit.of("Bore blend", "Winter"))) fails e
      and e.code == "changed_elsewhere"
    expect tess.send(Server.studies.set_proposed(id, Edit.of(20, 30))) fails e
      and e.code == "changed_elsewhere"
    expect tess.send(Server.studies.set_limit(id, Edit.of(25, 30))) fails e
      and e.code == "changed_elsewhere"
    expect tess.send(Server.studies.delete(Seen.of(new_outline(id, room)))) fails e
      and e.code == "changed_elsewhere"
  })
}

test "deleting a study leaves its session, and any other study of it" {
  play(() => {
    room = closed()
    (tess, results) = (copy room.tess, room.tess.send(Server.overview.of(room.id)))
    (id, other) =
      (tess.send(Server.studies.start(room.id)), tess.send(Server.studies.start(room.id)))
    tess.send(Server.studies.delete(Seen.of(new_outline(id, room))))
    expect tess.send(Server.studies.list()).map(it => it.id) == [other]
    expect tess.send(Server.overview.of(room.id)) == results
    expect tess.send(Server.studies.set_limit(id, Edit.of(25, 30))) fails e
      and e.message == "That study has been deleted."
  })
}
