// Who may do what with a trip. Everyone who has an account may read the timetable, and the exports
// that are only for safety officers take `Staff`.
import calls
import server/backend { User }
import ../share/roles { Role }

pub fn may_reserve(user: User) -> Bool { user.role >= Role.leader.rank }

pub fn check_may_reserve(user: User) {
  if not may_reserve(user) {
    fail calls.forbidden("Only a team leader can reserve a trip.")
  }
}
