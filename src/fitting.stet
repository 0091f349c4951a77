// Whether a trip or a crossing fits on the saved timetable, and what's in its way if it doesn't.
// Each function leaves out the trip that's saved as `id`, since a trip isn't in its own way.
import ../share/clashes { are_apart, is_clear_of }
import ../share/passage { Crossing }
import ../share/trips { Trip }
import ./schedule { trips_near }
import ./state { State }

// Another trip that's in the way, and why, in words for whoever asked.
pub data Blocker { trip_id: Text, reason: Text }

// The trips that this one can't share the timetable with, in the order that `trips_near` has them.
pub fn blockers(db: State, id: Str, trip: Trip, stops_at_first: Bool = false) -> List<Blocker> {
  claim result.is_empty() == fits(db, id, trip)

  var found = List<Blocker>()
  near = trips_near(db, trip.plan.entry_at, trip.last_end())
  for done, (other_id, other) in near {
    invariant found.is_empty()
      == every i in 0..done { near[i].0 == id or are_apart(trip, near[i].1.trip) }

    if other_id != id and clashes.between(trip, other.trip) is some(clash) {
      found.push(Blocker { trip_id: other_id, reason: clash.explain(other.trip) })
      if stops_at_first { return found }
    }
  }

  // The loop only looked at the trips near this one, and the rest are too far away to clash.
  prove every other_id: Text {
    if found.is_empty() and other_id != id and db.reservations.row(other_id) is some(other) {
      are_apart(trip, other.trip)
    }
  } by {
    if db.reservations.row(other_id) is some(other) {
      clashes.distant_trips_are_apart(trip, other.trip)
    }
  }

  found
}

pub fn first_blocker(db: State, id: Str, trip: Trip) -> Blocker? {
  claim (result is none) == fits(db, id, trip)

  blockers(db, id, trip, stops_at_first: true).first()
}

// The same, for one crossing.
pub fn first_in_way(db: State, id: Str, crossing: Crossing) -> Blocker? {
  claim (result is none) == has_room_for(db, id, crossing)

  near = trips_near(db, crossing.start, crossing.end)
  for done, (other_id, other) in near {
    invariant every i in 0..done { near[i].0 == id or is_clear_of(crossing, near[i].1.trip) }

    if other_id != id and clashes.in_way_of(crossing, other.trip) is some(clash) {
      return Blocker { trip_id: other_id, reason: clash.explain(other.trip) }
    }
  }

  none
}

// Whether this trip meets no other head on, and needs none of their cavers. It may still pass one,
// as an earlier release allowed, so this is the test for the rows that a server starts on.
pub fn meets_nobody(db: State, id: Str, trip: Trip) -> Bool {
  near = trips_near(db, trip.plan.entry_at, trip.last_end())
  near.all(((other_id, other)) => other_id == id or clashes.never_meet(trip, other.trip))
}

// ## What the claims go by, which is every saved trip and not just those nearby

pub spec fn fits(db: State, id: Str, trip: Trip) -> Bool {
  every other_id: Text {
    if other_id != id and db.reservations.row(other_id) is some(other) {
      are_apart(trip, other.trip)
    }
  }
}

pub spec fn has_room_for(db: State, id: Str, crossing: Crossing) -> Bool {
  every other_id: Text {
    if other_id != id and db.reservations.row(other_id) is some(other) {
      is_clear_of(crossing, other.trip)
    }
  }
}

pub spec fn has_no_clashes(db: State) -> Bool {
  every id: Text {
    if db.reservations.row(id) is some(saved) { fits(db, id, saved.trip) }
  }
}
