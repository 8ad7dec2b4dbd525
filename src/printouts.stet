// Proves that two sheets with the same session number and version never give a person, or a tray,
// different cups, however many changes come between them. Nothing runs this.
import ./access
import ./invariants
import ./numbering
import ./state { OddCups, State }

// One tray on a printout, with the number and the version at the top of its page.
pub data Line { id: Text, number: Int, version: Int, person: Text, tray: Int, cups: OddCups }

// Whether a sheet that was printed now would have this line.
spec fn Line.is_current(self, db: State) -> Bool {
  db.numbers.row(@id) == @number
    and db.sessions.row(@id)?.sheet_version == @version
    and db.seats.row((@id, @person))?.tray == @tray
    and access.saved_cups(db, @id, @person) == @cups
}

// Whether it's out of date for good, or else its person and its tray are spoken for.
spec fn Line.is_accounted_for(self, db: State) -> Bool {
  if db.numbers.row(@id) != @number { return false }
  session = db.sessions.row(@id) else return true
  if session.sheet_version != @version { return session.sheet_version > @version }
  is_taken_off =
    db.seats.row((@id, @person)) is none and db.taken_off.row((@id, @person)) is not none
  (@is_current(db) or is_taken_off) and @tray <= session.last_tray and every other: Text {
    if db.seats.row((@id, other))?.tray == @tray { other == @person }
  }
}

pub proof fn a_line_is_accounted_for_when_printed(line: Line, db: State) {
  require invariants.is_sound(db) and line.is_current(db)
  claim line.is_accounted_for(db)
}

// `State.rules` has this proved of every change.
pub spec fn stay_accounted_for(before: State, after: State) -> Bool {
  every line: Line {
    if line.is_accounted_for(before) { line.is_accounted_for(after) }
  }
}

pub proof fn no_later_sheet_contradicts_it(line: Line, later: Line, db: State) {
  require numbering.are_distinct(db) and line.is_accounted_for(db) and later.is_current(db)
  require later.number == line.number and later.version == line.version
  require later.person == line.person or later.tray == line.tray
  claim later == line
}
