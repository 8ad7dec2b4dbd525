// What the server saves, and the rules that it follows. Rows are held in memory, and each change is
// synced to a log on disk before the reply is sent.
import server/members
import server/saved_state
import server/store
import ../share/plan { Plan, Stage }
import ./roles { Role }
import ./rules

// A form shows the message that follows each `where`.
pub type UserName = Text
  where not it.is_blank() and it.char_count() <= 100, "Enter a name of up to 100 characters."

pub data Session {
  plan: Plan,
  stage: Stage = :preparing,
  crew: List<Text>,  // the ids of the technicians who run it
}

pub type State {
  // By user id. Show these to others, and not email addresses.
  pub names: store.Table<Text, UserName> = store.Table(),
  pub sessions: store.Table<Text, Session> = store.Table(),  // by id
}

pub State is store.Tables

pub const database = saved_state.Database<State>.new()

// Users sign in with an email address that they've shown is theirs. Their session is in a cookie.
pub const store_options: saved_state.Options = saved_state.Options {
  members: members.Options {
    token_transport: :cookie,
    names: :confirmed_emails,
    // So that an admin who leaves can be removed by another. Any admin can then demote or disable
    // the rest, so say that in your README.
    top_role: Role.admin.rank(),
  },
}

pub State is saved_state.Stored {
  keeps_members = true
  keeps_jobs = true
  staff_role = Role.technician.rank()  // The lowest rank for an export that takes `Staff`.

  // This runs after every change, whichever mutation, job or sign-up made it. If a rule is broken,
  // nothing is saved. `stet prove` shows that no mutation breaks one that has a `proved require`.
  fn rules(before: State, after: State, edit tx: saved_state.Tx) {
    // A new table won't compile until it's listed here.
    State { names, sessions: _ } = after
    actor = rules.Actor { id: tx.user_id, is_technician: tx.role >= Role.technician.rank() }

    only_own_name = names.all_changes(before.names, (id, _, _) => id == actor.id)
    tx.guard_rule(
      "only a technician can set someone else's name",
      only_own_name or actor.is_technician,
    )

    kept_crew = tx.keeps_rule(
      "only the technicians who run a session change it",
      rules.only_crew_changes_sessions(before, after, actor),
    )
    proved require kept_crew

    kept_in_crew =
      tx.keeps_rule("nobody leaves a session's crew", rules.nobody_leaves_a_crew(before, after))
    proved require kept_in_crew

    kept_ladders = tx.keeps_rule(
      "a ladder doesn't change once its session is open",
      rules.open_ladders_are_fixed(before, after),
    )
    proved require kept_ladders
  }
}
