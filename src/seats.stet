// Who is on a session's panel, and which tray each of them has.
import ./state { State }

pub data Seated { person: Text, tray: Int }

// A session's panel, in the order of their trays.
pub fn in_order(db: State, id: Str) -> List<Seated> {
  // It has everyone on the panel just once, with their own tray.
  claim result.size == db.seats.count_in(:under(id))
  claim every person: Text {
    if db.seats.row((id, person)) is not none {
      any it in result { it.person == person }
    }
  }

  claim every it in result { db.seats.row((id, it.person))?.tray == it.tray }
  claim result.all_distinct(it => it.person)
  claim every i in 1..result.size { result[i - 1].tray <= result[i].tray }

  keys = db.seats.keys_in(:under(id))
  panel = keys.map(key => Seated { person: key.1, tray: db.seats.get(key)?.tray else never })
  prove every person: Text {
    if db.seats.row((id, person)) is not none { keys.has((id, person)) }
  }

  prove every key in keys {
    any it in panel { it.person == key.1 }
  }

  prove panel.all_distinct(it => it.person)
  proof permutation_distinct(panel.sorted_by(it => it.tray), panel, it => it.person)
  panel.sorted_by(it => it.tray)
}
