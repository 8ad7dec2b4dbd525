// What the server saves, and the rules that it follows. Rows are held in memory, and each change is
// synced to a log on disk before the reply is sent.
import server/members
import server/private_rows { Private }
import server/saved_state
import server/store
import ../share/advice { Limit }
import ../share/blend { Blend, max_rounds }
import ../share/plan { Name, Plan, Stage }
import ../share/threshold { Cup }
import ./invariants
import ./numbering
import ./printouts
import ./roles { Role }
import ./rules

// A form shows the message that follows each `where`.
pub type UserName = Text
  where not it.is_blank() and it.char_count() <= 100, "Enter a name of up to 100 characters."

pub data Session {
  plan: Plan,
  stage: Stage = :preparing,
  crew: List<Text>,  // the ids of the technicians who run it
  // A number is never given out twice, since its first tray may already have been poured.
  last_tray: Int = 0,
  // This goes up whenever trays that have been poured would have to be poured again.
  sheet_version: Int = 1,
}

pub data NumberIndexes { number: store.Index<Int> }

pub NumberIndexes is store.Indexes<Text, Int> {
  fn add_keys(edit self, _id: Text, number: Int) { @number.add_unique(number) }
}

// A session's id, and the id of someone on its panel.
pub type SeatKey = (Text, Text)

pub data Seat { tray: Int }

pub data SeatIndexes { person: store.Index<Text> }

pub SeatIndexes is store.Indexes<SeatKey, Seat> {
  fn add_keys(edit self, key: SeatKey, _seat: Seat) { @person.add(key.1) }
}

// Which cup holds the blend in each round. There are enough for the longest ladder, so that a
// ladder can be edited after its panel is chosen.
pub type OddCups = List<Cup> where it.size == max_rounds

// Its ladder and its waters are those of its sessions.
pub data Study { title: Name, proposed: Blend, limit: Limit, sessions: SessionIds }

// They're sorted, so that none is there twice, and nothing can tell which was added first.
pub type SessionIds = List<Text> where not it.is_empty() and are_ascending(it)

pub proof fn order_of_adding_is_not_saved(one: SessionIds, other: SessionIds) {
  require every id: Text { one.has(id) == other.has(id) }
  claim identical(one, other)

  same_members_sorted(one, other, (a, b) => a < b)
}

fn are_ascending(ids: [Text]) -> Bool {
  claim result == (every i in 0..ids.size {
    every j in 0..i { ids[j] < ids[i] }
  })

  for i in 1..ids.size {
    if ids[i] <= ids[i - 1] { return false }
  }

  true
}

// Only access.stet can look inside a Private row.
pub type State {
  // By user id. Show these to others, and not email addresses.
  pub names: store.Table<Text, UserName> = store.Table(),
  pub sessions: store.Table<Text, Session> = store.Table(),  // by id

  // Each session's number, by its id. A deleted session's stays, so that it's never used again.
  pub numbers: store.Table<Text, Int, store.InMemory, NumberIndexes> = store.Table(),
  pub seats: store.Table<SeatKey, Seat, store.InMemory, SeatIndexes> = store.Table(),
  pub odd_cups: store.Table<SeatKey, Private<OddCups>> = store.Table(),  // owned by the session

  // Everyone who has ever been taken off a panel. A printed sheet may still have their old cups.
  pub taken_off: store.Table<SeatKey, ()> = store.Table(),

  // By session, panelist and round, which counts from 0. Each is owned by its panelist.
  pub picks: store.Table<(Text, Text, Int), Private<Cup>> = store.Table(),
  pub studies: store.Table<Text, Study> = store.Table(),  // by id
}

pub State is store.Tables

// This says how far someone has got, and nothing about what they picked.
pub fn State.rounds_done(self, id: Str, person: Str) -> Int { @picks.count_under((id, person)) }

pub const database = saved_state.Database<State>.new()

// Users sign in with an email address that they've shown is theirs. Their session is in a cookie.
pub const store_options: saved_state.Options = saved_state.Options {
  members: members.Options {
    token_transport: :cookie,
    names: :confirmed_emails,
    // So that an admin who leaves can be removed by another. Any admin can then demote or disable
    // the rest.
    top_role: Role.admin.rank(),
  },
}

pub State is saved_state.Stored {
  keeps_members = true
  keeps_jobs = true
  staff_role = Role.technician.rank()  // The lowest rank for an export that takes `Staff`.

  // This runs after every change, whichever mutation, job or sign-up made it. If a rule is broken,
  // nothing is saved. `stet prove` shows that no mutation breaks one that has a `proved require`.
  // The rules themselves are in rules.stet, under the same headings and names.
  fn rules(before: State, after: State, edit tx: saved_state.Tx) {
    // A new table won't compile until it's listed here.
    State {
      names: _,
      sessions: _,
      numbers: _,
      seats: _,
      odd_cups: _,
      taken_off: _,
      picks: _,
      studies: _,
    } = after

    actor = rules.Actor { id: tx.user_id, is_technician: tx.role >= Role.technician.rank() }

    // ## People's names
    only_technicians_name_others = tx.keeps_rule(
      "only a technician can set someone else's name",
      rules.only_technicians_name_others(before, after, actor),
    )
    proved require only_technicians_name_others

    only_you_change_your_name = tx.keeps_rule(
      "only you change your name",
      rules.only_you_change_your_name(before, after, actor),
    )
    proved require only_you_change_your_name

    // ## A session's crew
    only_crew_changes_sessions = tx.keeps_rule(
      "only the technicians who run a session change it",
      rules.only_crew_changes_sessions(before, after, actor),
    )
    proved require only_crew_changes_sessions

    nobody_leaves_a_crew =
      tx.keeps_rule("nobody leaves a session's crew", rules.nobody_leaves_a_crew(before, after))
    proved require nobody_leaves_a_crew

    // ## A session's number
    sessions_are_numbered_in_turn = tx.keeps_rule(
      "a new session takes the next number",
      rules.sessions_are_numbered_in_turn(before, after),
    )
    proved require sessions_are_numbered_in_turn

    session_numbers_are_final = tx.keeps_rule(
      "a session's number never changes, and outlasts it",
      rules.session_numbers_are_final(before, after),
    )
    proved require session_numbers_are_final

    // ## Its stages, and what opening it fixes
    stages_only_advance = tx.keeps_rule(
      "a session is prepared, then open, then closed, and then never changes",
      rules.stages_only_advance(before, after),
    )
    proved require stages_only_advance

    open_ladders_are_fixed = tx.keeps_rule(
      "a ladder doesn't change once its session is open",
      rules.open_ladders_are_fixed(before, after),
    )
    proved require open_ladders_are_fixed

    open_waters_keep_their_names = tx.keeps_rule(
      "a session's waters keep their names once it's open",
      rules.open_waters_keep_their_names(before, after),
    )
    proved require open_waters_keep_their_names

    open_trays_are_fixed = tx.keeps_rule(
      "a tray's cups don't change once its session is open",
      rules.open_trays_are_fixed(before, after),
    )
    proved require open_trays_are_fixed

    // ## Its panel and their trays
    only_crew_changes_trays = tx.keeps_rule(
      "only the technicians who run a session choose its panel and its cups, until it's closed",
      rules.only_crew_changes_trays(before, after, actor),
    )
    proved require only_crew_changes_trays

    crew_is_not_on_panel = tx.keeps_rule(
      "nobody who runs a session is on its panel",
      rules.crew_is_not_on_panel(before, after),
    )
    proved require crew_is_not_on_panel

    tray_numbers_are_never_reused = tx.keeps_rule(
      "a tray keeps its number, and a newcomer's has never been used",
      rules.tray_numbers_are_never_reused(before, after),
    )
    proved require tray_numbers_are_never_reused

    // ## Its sheet's version
    sheet_changes_make_a_new_version = tx.keeps_rule(
      "new cups, a new ladder or a renamed water make a later version of the sheet, and it never goes back",
      rules.sheet_changes_make_a_new_version(before, after),
    )
    proved require sheet_changes_make_a_new_version

    putting_back_makes_a_new_version = tx.keeps_rule(
      "whoever is taken off is remembered, and putting them back makes a later version of the sheet",
      rules.putting_back_makes_a_new_version(before, after),
    )
    proved require putting_back_makes_a_new_version

    // ## Picks
    picks_are_made_in_turn = tx.keeps_rule(
      "only you make your picks, in order, while you're on the panel of an open session",
      rules.picks_are_made_in_turn(before, after, actor),
    )
    proved require picks_are_made_in_turn

    picks_are_final = tx.keeps_rule(
      "a pick is never changed or removed, and its maker stays on the panel",
      rules.picks_are_final(before, after),
    )
    proved require picks_are_final

    // ## Studies
    only_technicians_change_studies = tx.keeps_rule(
      "only technicians change a study",
      rules.only_technicians_change_studies(before, after, actor),
    )
    proved require only_technicians_change_studies

    studies_change_no_session = tx.keeps_rule(
      "a change to a study changes no session",
      rules.studies_change_no_session(before, after),
    )
    proved require studies_change_no_session

    // ## What follows from them
    if not tx.skips_proof {
      // `invariants` guards this. Its proof rests on the rows that a change doesn't read.
      proved require if invariants.is_sound(before) { invariants.has_no_shared_trays(after) }

      // The table's unique index guards this.
      proved require if numbering.are_distinct(before) { numbering.are_distinct(after) }

      // This is what the rules about numbers, versions and trays are for.
      proved require if invariants.is_sound(before) { printouts.stay_accounted_for(before, after) }
    }
  }

  // This runs after `rules`, and a new release also runs it on all the rows that it starts with.
  fn invariants(before: State, after: State, edit checks: saved_state.Checks) {
    has_cups = invariants.seats_and_cups_go_together(before, after)
    kept_cups =
      checks.keeps_rule("every seat has its cups, and no cups are left without a seat", has_cups)
    proved require kept_cups

    has_owners = invariants.secrets_have_their_owners(before, after)
    kept_owners =
      checks.keeps_rule("cups belong to their session, and a pick to its maker", has_owners)
    proved require kept_owners

    is_counted = invariants.trays_are_counted(before, after)
    kept_count =
      checks.keeps_rule("every seat has a session, which has counted its tray", is_counted)
    proved require kept_count

    is_unshared = invariants.trays_are_not_shared(before, after)
    checks.guard_rule("no two people share a tray", is_unshared)

    have_sessions = invariants.taken_off_have_sessions(before, after)
    kept_tidy = checks.keeps_rule("a deleted session forgets who was taken off it", have_sessions)
    proved require kept_tidy

    // So the rows are always sound. The prover doesn't get these answers from `have_passed` alone.
    all_hold = has_cups and has_owners and is_counted and is_unshared and have_sessions
    proved require if invariants.is_sound(before) and checks.have_passed() and all_hold {
      invariants.is_sound(after)
    }

    are_matched = invariants.studies_hold_matching_sessions(before, after)
    checks.guard_rule("a study holds only closed sessions that match", are_matched)
  }
}
