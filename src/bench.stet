// What the technicians who run a session see of it until it's closed.
import ../share/plan { Plan, Stage }
import ./state { Session }

// What a technician's decision about a session rests on. If a colleague changes any of it first,
// the decision is refused.
pub data Setup { key id: Text, stage: Stage, plan: Plan }

pub data Bench { setup: Setup }

pub fn of(id: Str, session: Session) -> Bench { Bench { setup: setup_of(id, session) } }

pub fn setup_of(id: Str, session: Session) -> Setup {
  Setup { id, stage: session.stage, plan: session.plan }
}
