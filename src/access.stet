// Who may do what with a trip. Everyone who has an account may read the timetable, and the exports
// that are only for safety officers take `Staff`.
import calls { Seen }
import server/backend { User }
import ../share/marks { Question }
import ../share/roles { Role }
import ../share/traffic { Version }
import ./state { Reservation, State }

pub fn may_reserve(user: User) -> Bool { user.role >= Role.leader.rank }

pub fn check_may_reserve(user: User) {
  if not may_reserve(user) {
    fail calls.forbidden("Only a team leader can reserve a trip.")
  }
}

pub fn is_officer(user: User) -> Bool { user.role >= Role.officer.rank }

// Someone who is no longer a team leader can't manage the trips that they reserved.
pub fn may_manage(user: User, saved: Reservation) -> Bool {
  is_officer(user) or (may_reserve(user) and saved.leader_id == user.id)
}

pub fn trip_to_read(db: State, _: User, id: Str) -> Reservation {
  db.reservations.get(id) else fail calls.not_found("There's no such trip.")
}

pub fn trip_to_manage(db: State, user: User, id: Str) -> Reservation {
  saved = trip_to_read(db, user, id)
  if not may_manage(user, saved) {
    fail calls.forbidden("Only this crew's team leader or a safety officer can do that.")
  }

  saved
}

// Also refuses if the trip has changed since the person saw it.
pub fn trip_to_decide_on(db: State, user: User, seen: Seen<Version>) -> Reservation {
  saved = trip_to_manage(db, user, seen.value.id)
  seen.check_unchanged(Version { id: seen.value.id, revision: saved.revision })
  saved
}

// The same, but only if the change has made a mark's question untrue.
pub fn trip_to_mark(db: State, user: User, seen: Seen<Question>) -> Reservation {
  saved = trip_to_manage(db, user, seen.value.id)
  seen.check_unchanged(Question(seen.value.id, saved.trip))
  saved
}
