// The rules about saved data. Each compares the State before a change with the State after it, and
// `State.rules` applies them all to every change.
import ./state { Session, State }

// Whoever is making a change.
pub data Actor { id: Text, is_technician: Bool }

pub fn only_crew_changes_sessions(before: State, after: State, actor: Actor) -> Bool {
  after.sessions.all_changes(before.sessions, (_, old_session, new_session) => {
    actor.is_technician and match (old_session, new_session) {
      (some(was), some(now)) => was.crew.has(actor.id) or is_just_joining(was, now, actor)
      (some(was), none) => was.crew.has(actor.id)
      (none, some(now)) => now.crew.size == 1 and now.crew.has(actor.id)
      (none, none) => true
    }
  })
}

fn is_just_joining(was: Session, now: Session, actor: Actor) -> Bool {
  now == Session { ..was, crew: now.crew }
    and now.crew.all(member => member == actor.id or was.crew.has(member))
}

pub fn nobody_leaves_a_crew(before: State, after: State) -> Bool {
  after.sessions.all_changes(before.sessions, (_, old_session, new_session) => {
    (some(was), some(now)) = (old_session, new_session) else return true
    was.crew.all(member => now.crew.has(member))
  })
}

pub fn open_ladders_are_fixed(before: State, after: State) -> Bool {
  after.sessions.all_changes(before.sessions, (_, old_session, new_session) => {
    (some(was), some(now)) = (old_session, new_session) else return true
    was.stage is :preparing or now.plan.ladder == was.plan.ladder
  })
}
