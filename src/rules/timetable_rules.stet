// Which times a trip may have.
import server/saved_state { Tx }
import ../../share/site_time { Minute }
import ../../share/trips { Trip }
import ../schedule
import ../state { State }
import ./permission_rules { keeps_limits_and_roster }
import ../timing
import ../fitting

pub fn enforce(before: State, after: State, edit tx: Tx, now: Minute) {
  var kept = tx.keeps_rule(
    "a trip that can still go in is timed by the current limits",
    trips_follow_limits(before, after, now),
  )
  proved require kept

  kept =
    tx.keeps_rule("nobody reserves a time that has passed", new_times_are_ahead(before, after, now))
  proved require kept

  kept = tx.keeps_rule("no two trips clash", changed_trips_fit(before, after))
  proved require kept
}

fn trips_follow_limits(before: State, after: State, now: Minute) -> Bool {
  if not keeps_limits_and_roster(before, after) {
    waiting = schedule.trips_still_to_go(after, now)
    return waiting.all(((_, saved)) => timing.is_timed_by_current_limits(after, saved.trip, now))
  }

  after.reservations.all_changes(before.reservations, (_, _, new_row) => {
    saved = new_row else return true
    timing.is_timed_by_current_limits(after, saved.trip, now)
  })
}

// A new way out needs a way in that's still ahead too. So it can't be put in the past, or be taken
// from a crew that may have gone in unmarked, unless that crew is given a new way in.
fn new_times_are_ahead(before: State, after: State, now: Minute) -> Bool {
  after.reservations.all_changes(before.reservations, (_, old_row, new_row) => {
    plan = new_row?.trip.plan else return true
    if plan.entry_at >= now { return true }
    was = old_row?.trip.plan else return false
    plan.entry_at == was.entry_at and plan.exit_at == was.exit_at
  })
}

// Marking cavers out, cancelling a trip or accounting for it takes no more of the squeeze, so no
// clash stands in their way. Extra ways out have a rule of their own.
fn changed_trips_fit(before: State, after: State) -> Bool {
  after.reservations.all_changes(before.reservations, (id, old_row, new_row) => {
    saved = new_row else return true
    saved.trip.status is :out(_, _) | :cancelled | :accounted_for
      or (old_row is some(was) and puts_nobody_inside(was.trip, saved.trip))
      or fitting.first_blocker(after, id, saved.trip) is none
  })
}

fn puts_nobody_inside(was: Trip, trip: Trip) -> Bool {
  was.status is :inside(_)
    and trip.plan.crew.all(it => was.has_inside(it.id) or not trip.has_inside(it.id))
}
