// Every change to a saved trip goes through here.
import ../share/trips { Trip }
import ./state { Reservation, State }

pub fn revise(edit db: State, id: Str, saved: Reservation, trip: Trip) {
  db.reservations.put(id, Reservation { ..saved, trip, revision: saved.revision + 1 })
}
