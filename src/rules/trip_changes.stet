// The ways in which a rule goes through the trips that a change touched.
import ../../share/trips { Trip }
import ../state { State }

// Whether `holds(id, was, trip)` is true of each trip that was edited. This leaves out one that was
// added or deleted, since other rules only let a trip be added as booked, and never deleted.
pub fn all_edited(before: State, after: State, holds: fn(Str, Trip, Trip) -> Bool) -> Bool {
  after.reservations.all_changes(before.reservations, (id, old_row, new_row) => {
    (some(was), some(saved)) = (old_row, new_row) else return true
    holds(id, was.trip, saved.trip)
  })
}

// The same, for each crew that the change marks inside. Undoing a mark out sends nobody in.
pub fn all_sent_in(before: State, after: State, holds: fn(Str, Trip, Trip) -> Bool) -> Bool {
  all_edited(before, after, (id, was, trip) => {
    was.status is not :booked or trip.status is not :inside(_) or holds(id, was, trip)
  })
}
