// What may become of a trip that was never marked, once its way out has ended. The mutations and
// the warnings go by `is_unaccounted_for`, so these compare the times themselves, to catch a slip
// there.
import server/saved_state { Tx }
import ../../share/site_time { Minute }
import ../../share/trips { Trip }
import ../state { State }
import ./trip_changes { all_edited }

pub fn enforce(before: State, after: State, edit tx: Tx, now: Minute) {
  var kept = tx.keeps_rule(
    "a trip is only accounted for after its way out, and as it was booked",
    only_accounts_for_missed_trips(before, after, now),
  )
  proved require kept

  kept = tx.keeps_rule(
    "a missed trip is only cancelled, given new times or accounted for",
    missed_trips_wait_to_be_settled(before, after, now),
  )
  proved require kept
}

fn only_accounts_for_missed_trips(before: State, after: State, now: Minute) -> Bool {
  all_edited(before, after, (_, was, trip) => {
    if trip.status is not :accounted_for { return true }
    trip == Trip { ..was, status: :accounted_for }
      and (was.status is :accounted_for or now >= was.plan.exit().end)
  })
}

// Otherwise a warning could go with nobody deciding that it should, as by new limits.
fn missed_trips_wait_to_be_settled(before: State, after: State, now: Minute) -> Bool {
  all_edited(before, after, (_, was, trip) => {
    if was.status is not :booked or now < was.plan.exit().end { return true }
    trip.status is :cancelled | :accounted_for or trip.plan.entry_at >= now
  })
}
