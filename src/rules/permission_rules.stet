// Who may change what.
import server/saved_state { Tx }
import ../../share/roles { Role }
import ../state { State }

pub fn enforce(before: State, after: State, edit tx: Tx, is_officer: Bool) {
  tx.guard_rule(
    "only a safety officer can set someone else's name",
    is_officer or only_changes_name_of(tx.user_id, before, after),
  )

  var kept = tx.keeps_rule(
    "only a safety officer sets the limits and keeps the roster",
    is_officer or keeps_limits_and_roster(before, after),
  )
  proved require kept

  kept = tx.keeps_rule(
    "only its team leader or a safety officer changes a trip",
    is_officer
      or keeps_trips(before, after)
      or (tx.role >= Role.leader.rank and only_changes_trips_of(tx.user_id, before, after)),
  )
  proved require kept
}

fn only_changes_name_of(user_id: Str, before: State, after: State) -> Bool {
  after.names.all_changes(before.names, (id, _, _) => id == user_id)
}

pub fn keeps_limits_and_roster(before: State, after: State) -> Bool {
  after.usual_pace == before.usual_pace
    and after.longest_stay == before.longest_stay
    and after.cavers.all_changes(before.cavers, (_, _, _) => false)
}

fn keeps_trips(before: State, after: State) -> Bool {
  after.reservations.all_changes(before.reservations, (_, _, _) => false)
}

fn only_changes_trips_of(leader_id: Str, before: State, after: State) -> Bool {
  after.reservations.all_old_rows(before.reservations, saved => saved.leader_id == leader_id)
    and after.reservations.all_new_values(
      before.reservations,
      saved => saved.leader_id,
      id => id == leader_id,
    )
}
