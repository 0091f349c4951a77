// Who may do what with a trip. Everyone who has an account may read the timetable, and the exports
// that are only for safety officers take `Staff`.
import calls
import server/backend { User }
import ../share/roles { Role }
import ./state { Reservation }

pub fn may_reserve(user: User) -> Bool { user.role >= Role.leader.rank }

pub fn check_may_reserve(user: User) {
  if not may_reserve(user) {
    fail calls.forbidden("Only a team leader can reserve a trip.")
  }
}

pub fn is_officer(user: User) -> Bool { user.role >= Role.officer.rank }

// Someone who is no longer a team leader can't manage the trips that they reserved.
pub fn may_manage(user: User, saved: Reservation) -> Bool {
  is_officer(user) or (may_reserve(user) and saved.leader_id == user.id)
}
