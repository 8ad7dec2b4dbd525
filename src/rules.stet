// The rules about saved data. Each compares the State before a change with the State after it, and
// `State.rules` applies them all to every change.
import ./state { State }

// Whoever is making a change.
pub data Actor { id: Text, is_technician: Bool }

pub fn only_crew_changes_sessions(before: State, after: State, actor: Actor) -> Bool {
  after.sessions.all_changes(before.sessions, (_, old_session, new_session) => {
    actor.is_technician and match (old_session, new_session) {
      (some(was), _) => was.crew.has(actor.id)
      (none, some(now)) => now.crew.size == 1 and now.crew.has(actor.id)
      (none, none) => true
    }
  })
}
