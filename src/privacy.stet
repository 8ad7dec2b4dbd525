// Proves that no reply depends on a cup or a pick that its caller may not know. Each function here
// makes a call, changes one such secret, and makes the call again. Nothing runs them.
//
// They cover each query for the secrets that main.stet lets it read, and the mutation that saves a
// pick.
import server/backend { Staff, Tx, User }
import server/private_rows { Private }
import ../share/threshold { Cup, Outcome }
import ./access
import ./findings { Findings, is_own_cell, is_own_row }
import ./invariants
import ./overview
import ./own_sessions
import ./seats
import ./sheet
import ./state { OddCups, State }
import ./tasting

// A refusal could give a secret away too, so it's compared like an answer.
type Reply<T, E> = answered(T) | refused(E)

fn reply<T, E>(call: fn() -> T fails E) -> Reply<T, E> {
  :answered(call() catch refusal { return :refused(refusal) })
}

type Proof = ProofOnly<Bool>

// ## The correct cups

// What the cups on someone's tray might have been instead.
pub data OtherCups { id: Text, person: Text, cups: OddCups }

spec fn OtherCups.are_hidden_from(self, user: User, db: State) -> Bool {
  invariants.is_sound(db)
    and db.seats.row((@id, @person)) is not none
    and not access.is_run_by(db, user, @id)
    and not access.is_revealed_to(db, user, @id)
}

fn OtherCups.swap_in(self, edit db: State) { db.odd_cups.put((@id, @person), Private(@id, @cups)) }

pub fn overview_hides_cups(edit db: State, user: User, id: Text, other: OtherCups) -> Proof
    fails nothing {
  proved require other.are_hidden_from(user, db)
  claim result

  before = reply(() => overview.of(user, db, id))
  other.swap_in(edit db)
  after = reply(() => overview.of(user, db, id))
  proof_only(identical(before, after))
}

pub fn own_list_hides_cups(edit db: State, user: User, other: OtherCups) -> Proof fails nothing {
  proved require other.are_hidden_from(user, db)
  claim result

  before = reply(() => own_sessions.list(user, db))
  other.swap_in(edit db)
  after = reply(() => own_sessions.list(user, db))
  if (before, after) is (:answered(was), :answered(now)) {
    prove was.size == now.size and every i in 0..was.size { was[i].id == now[i].id }
    prove every i in 0..was.size { identical(was[i], now[i]) }
  }

  proof_only(identical(before, after))
}

pub fn sheet_hides_cups(edit db: State, staff: Staff, id: Text, other: OtherCups) -> Proof
    fails nothing {
  proved require other.are_hidden_from(User.of_staff(staff), db)
  claim result

  before = reply(() => sheet.of(staff, db, id))
  other.swap_in(edit db)
  after = reply(() => sheet.of(staff, db, id))
  proof_only(identical(before, after))
}

pub fn study_hides_cups(edit db: State, staff: Staff, id: Text, other: OtherCups) -> Proof
    fails nothing {
  proved require db.sessions.row(other.id)?.stage != :closed
  claim result

  before = reply(() => findings.of(staff, db, id))
  other.swap_in(edit db)
  after = reply(() => findings.of(staff, db, id))
  if (before, after) is (:answered(was), :answered(now)) {
    proof same_findings(was, old db, now, db)
  }

  proof_only(identical(before, after))
}

// ## Other people's picks

// What someone might have picked instead. That they've picked isn't a secret.
pub data OtherPick { id: Text, person: Text, round: Int, cup: Cup }

spec fn OtherPick.is_hidden_from(self, user: User, db: State) -> Bool {
  invariants.is_sound(db)
    and db.picks.row((@id, @person, @round)) is not none
    and @person != user.id
    and not access.is_revealed_to(db, user, @id)
}

fn OtherPick.swap_in(self, edit db: State) {
  db.picks.put((@id, @person, @round), Private(@person, @cup))
}

pub fn overview_hides_picks(edit db: State, user: User, id: Text, other: OtherPick) -> Proof
    fails nothing {
  proved require other.is_hidden_from(user, db)
  claim result

  before = reply(() => overview.of(user, db, id))
  other.swap_in(edit db)
  after = reply(() => overview.of(user, db, id))
  if (before, after) is (:answered(one), :answered(two))
      and (one.body, two.body) is (:results(a), :results(b)) {
    (was, now) = (a.scorecards, b.scorecards)
    prove id != other.id and was.size == now.size
    spec panel = seats.in_order(db, id)
    prove identical(panel, seats.in_order(old db, id))
    prove every i in 0..was.size { was[i].picks == now[i].picks } by {
      same_picks(was[i].picks, old db, now[i].picks, db, id, panel[i].person)
    }

    prove every i in 0..was.size { identical(was[i], now[i]) }
  }

  proof_only(identical(before, after))
}

pub fn own_list_hides_picks(edit db: State, user: User, other: OtherPick) -> Proof fails nothing {
  proved require other.is_hidden_from(user, db)
  claim result

  before = reply(() => own_sessions.list(user, db))
  other.swap_in(edit db)
  after = reply(() => own_sessions.list(user, db))
  if (before, after) is (:answered(was), :answered(now)) {
    prove was.size == now.size and every i in 0..was.size { was[i].id == now[i].id }
    prove every i in 0..was.size { identical(was[i], now[i]) }
  }

  proof_only(identical(before, after))
}

pub fn study_hides_picks(edit db: State, staff: Staff, id: Text, other: OtherPick) -> Proof
    fails nothing {
  proved require db.sessions.row(other.id)?.stage != :closed
  claim result

  before = reply(() => findings.of(staff, db, id))
  other.swap_in(edit db)
  after = reply(() => findings.of(staff, db, id))
  if (before, after) is (:answered(was), :answered(now)) {
    proof same_findings(was, old db, now, db)
  }

  proof_only(identical(before, after))
}

proof fn same_picks(was: [Cup], before: State, now: [Cup], after: State, id: Str, person: Str) {
  require access.are_saved_picks(was, before, id, person)
  require access.are_saved_picks(now, after, id, person)
  require every round: Int {
    identical(before.picks.row((id, person, round)), after.picks.row((id, person, round)))
  }

  claim was == now
}

// ## Studies

// Whether a session has the same plan, panel, cups and picks in two States.
spec fn is_same_session(before: State, after: State, id: Str) -> Bool {
  identical(before.sessions.row(id), after.sessions.row(id)) and every person: Text {
    identical(before.seats.row((id, person)), after.seats.row((id, person)))
      and identical(before.odd_cups.row((id, person)), after.odd_cups.row((id, person)))
      and every round: Int {
        identical(before.picks.row((id, person, round)), after.picks.row((id, person, round)))
      }
  }
}

proof fn same_findings(was: Findings, before: State, now: Findings, after: State) {
  require identical(was.sittings, now.sittings) and was.people.size == now.people.size
  require every sitting in was.sittings { is_same_session(before, after, sitting.id) }
  require every i in 0..was.people.size {
    (one, other) = (was.people[i], now.people[i])
    (one.id, one.name) == (other.id, other.name)
      and is_own_row(one, before, was.sittings)
      and is_own_row(other, after, now.sittings)
  }

  claim identical(was.people, now.people)

  prove every i in 0..was.people.size {
    identical(was.people[i].by_sitting, now.people[i].by_sitting)
  } by {
    (one, other) = (was.people[i].by_sitting, now.people[i].by_sitting)
    prove every j in 0..one.size { identical(one[j], other[j]) } by {
      same_cell(one[j], before, other[j], after, was.sittings[j].id, was.people[i].id)
    }
  }

  prove every i in 0..was.people.size { identical(was.people[i], now.people[i]) }
}

proof fn same_cell(
  was: Outcome?,
  before: State,
  now: Outcome?,
  after: State,
  id: Str,
  person: Str,
) {
  require is_own_cell(was, before, id, person) and is_own_cell(now, after, id, person)
  require is_same_session(before, after, id)
  claim identical(was, now)

  prove every one: List<Cup> {
    every other: List<Cup> {
      if access.are_saved_picks(one, before, id, person)
          and access.are_saved_picks(other, after, id, person) {
        one == other
      }
    }
  }
}

// ## Picking

// The reply to a pick says nothing about the correct cups, or about what anyone has picked.
pub fn picking_hides_both(
  db: State,
  user: User,
  edit tx: Tx,
  id: Text,
  round: Int,
  cup: Cup,
  tray: Int,
  other_cups: OtherCups,
  other_pick: OtherPick,
) -> Proof fails nothing {
  claim result

  var one = copy db, two = copy db
  other_cups.swap_in(edit two)  // allow(lost-edit): only the replies are compared
  if db.picks.has((other_pick.id, other_pick.person, other_pick.round)) {
    other_pick.swap_in(edit two)
  }

  // allow(lost-edit): only the replies are compared
  before = reply(() => tasting.pick(user, edit one, edit tx, id, round, cup, tray))
  after = reply(() => tasting.pick(user, edit two, edit tx, id, round, cup, tray))
  proof_only(identical(before, after))
}
