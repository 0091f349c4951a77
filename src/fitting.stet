// Whether a trip or a crossing fits on the saved timetable, and what's in its way if it doesn't.
// Each function leaves out the trip that's saved as `id`, since a trip isn't in its own way.
import ../share/clashes { Clash, are_apart, is_clear_of }
import ../share/passage { Crossing }
import ../share/trips { Trip }
import ./schedule { trips_near }
import ./state { State }

// Finds a trip that this one can't share the timetable with, other than the one saved as `id`.
pub fn first_clash(db: State, id: Str, trip: Trip) -> (Clash, Trip)? {
  claim (result is none) == fits(db, id, trip)

  near = trips_near(db, trip.plan.entry_at, trip.last_end())
  for done, (other_id, other) in near {
    invariant every i in 0..done { near[i].0 == id or are_apart(trip, near[i].1.trip) }

    if other_id != id and clashes.between(trip, other.trip) is some(clash) {
      return (clash, other.trip)
    }
  }

  // The loop only looked at the trips near this one, and the rest are too far away to clash.
  prove every other_id: Text {
    if other_id != id and db.reservations.row(other_id) is some(other) {
      are_apart(trip, other.trip)
    }
  } by {
    if db.reservations.row(other_id) is some(other) {
      clashes.distant_trips_are_apart(trip, other.trip)
    }
  }

  none
}

// Gives the id of every such trip, and why it's in the way.
pub fn all_clashes(db: State, id: Str, trip: Trip) -> List<(Text, Text)> {
  claim result.is_empty() == fits(db, id, trip)

  var found = List<(Text, Text)>()
  near = trips_near(db, trip.plan.entry_at, trip.last_end())
  for done, (other_id, other) in near {
    invariant found.is_empty()
      == every i in 0..done { near[i].0 == id or are_apart(trip, near[i].1.trip) }

    if other_id != id and clashes.between(trip, other.trip) is some(clash) {
      found.push((copy other_id, clash.explain(other.trip)))
    }
  }

  prove every other_id: Text {
    if found.is_empty() and other_id != id and db.reservations.row(other_id) is some(other) {
      are_apart(trip, other.trip)
    }
  } by {
    if db.reservations.row(other_id) is some(other) {
      clashes.distant_trips_are_apart(trip, other.trip)
    }
  }

  found
}

// The same as `first_clash`, for one crossing of the trip that's saved as `id`.
pub fn first_in_way(db: State, id: Str, crossing: Crossing) -> (Clash, Trip)? {
  claim (result is none) == has_room_for(db, id, crossing)

  near = trips_near(db, crossing.start, crossing.end)
  for done, (other_id, other) in near {
    invariant every i in 0..done { near[i].0 == id or is_clear_of(crossing, near[i].1.trip) }

    if other_id != id and clashes.in_way_of(crossing, other.trip) is some(clash) {
      return (clash, other.trip)
    }
  }

  none
}

pub spec fn has_room_for(db: State, id: Str, crossing: Crossing) -> Bool {
  every other_id: Text {
    if other_id != id and db.reservations.row(other_id) is some(other) {
      is_clear_of(crossing, other.trip)
    }
  }
}

pub fn meets_nobody(db: State, id: Str, trip: Trip) -> Bool {
  near = trips_near(db, trip.plan.entry_at, trip.last_end())
  near.all(((other_id, other)) => other_id == id or clashes.never_meet(trip, other.trip))
}

pub spec fn fits(db: State, id: Str, trip: Trip) -> Bool {
  every other_id: Text {
    if other_id != id and db.reservations.row(other_id) is some(other) {
      are_apart(trip, other.trip)
    }
  }
}

pub spec fn has_no_clashes(db: State) -> Bool {
  every id: Text {
    if db.reservations.row(id) is some(saved) { fits(db, id, saved.trip) }
  }
}
