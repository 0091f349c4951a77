// Who is marked inside. This goes by the marks and not by the timetable, since a crew that's
// overdue is still underground after its times have ended.
import ../share/trips { Member, Trip }
import ./schedule
import ./state { State }

// Finds a caver who is inside with this trip, and with a crew other than the one saved as `id`.
pub fn first_elsewhere(db: State, id: Str, trip: Trip) -> (Member, Trip)? {
  claim (result is none) == has_nobody_elsewhere(db, id, trip)

  inside = schedule.trips_inside(db)
  for done, (other_id, other) in inside {
    invariant every i in 0..done { inside[i].0 == id or share_nobody(trip, inside[i].1.trip) }

    if other_id != id
        and trip.cavers_inside().first_where(it => other.trip.has_inside(it.id)) is some(member) {
      return (member, other.trip)
    }
  }

  none
}

pub fn counts_crew_once(db: State, id: Str) -> Bool {
  claim result
    == if db.reservations.row(id) is some(row) and row.trip.status is :inside(_) {
      has_nobody_elsewhere(db, id, row.trip)
    } else {
      true
    }

  saved = db.reservations.get(id) else return true
  saved.trip.status is not :inside(_) or first_elsewhere(db, id, saved.trip) is none
}

pub spec fn counts_everyone_once(db: State) -> Bool {
  every id: Text {
    if db.reservations.row(id) is some(saved) and saved.trip.status is :inside(_) {
      has_nobody_elsewhere(db, id, saved.trip)
    }
  }
}

pub spec fn has_nobody_elsewhere(db: State, id: Str, trip: Trip) -> Bool {
  every other_id: Text {
    if other_id != id
        and db.reservations.row(other_id) is some(other)
        and other.trip.status is :inside(_) {
      share_nobody(trip, other.trip)
    }
  }
}

pub spec fn share_nobody(a: Trip, b: Trip) -> Bool {
  every one in a.plan.crew { not (a.has_inside(one.id) and b.has_inside(one.id)) }
}
