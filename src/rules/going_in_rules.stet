// What a crew goes in with, and when only a safety officer may send it.
import server/saved_state { Tx }
import ../../share/site_time { Minute }
import ../../share/trips
import ../schedule
import ../state { State }
import ./trip_changes { all_sent_in }
import ../timing

pub fn enforce(before: State, after: State, edit tx: Tx, now: Minute, is_officer: Bool) {
  var kept = tx.keeps_rule(
    "a crew goes in as it was booked, timed by the current limits",
    crews_go_in_as_booked(before, after),
  )
  proved require kept

  kept = tx.keeps_rule(
    "only a safety officer sends a crew in while another is overdue",
    is_officer or sends_nobody_at_an_overdue_crew(before, after, now),
  )
  proved require kept

  kept = tx.keeps_rule(
    "only a safety officer sends a crew in while an extra way out is missed",
    is_officer or sends_nobody_at_a_missing_caver(before, after, now),
  )
  proved require kept

  kept = tx.keeps_rule(
    "only a safety officer marks a late crew that would meet another",
    is_officer or sends_no_late_crew_head_on(before, after, now),
  )
  proved require kept
}

// A trip stops following the limits once it's inside, so this is the last chance to tie it to them.
fn crews_go_in_as_booked(before: State, after: State) -> Bool {
  all_sent_in(before, after, (_, was, trip) => {
    trip.plan == was.plan and timing.has_current_limits(after, trip.plan)
  })
}

// The mutation goes by `is_overdue`. This compares the times itself, so it would catch a slip
// there.
fn sends_nobody_at_an_overdue_crew(before: State, after: State, now: Minute) -> Bool {
  all_sent_in(before, after, (_, _, _) => {
    schedule.trips_inside(before).all(((_, other)) => now < other.trip.plan.exit().end)
  })
}

fn sends_nobody_at_a_missing_caver(before: State, after: State, now: Minute) -> Bool {
  all_sent_in(before, after, (_, _, _) => {
    schedule.trips_inside(before).all(((_, other)) => other.trip.missed_extras(now).is_empty())
  })
}

// A crew that has missed its way in has no slot, so its mark may send it through from this minute.
fn sends_no_late_crew_head_on(before: State, after: State, now: Minute) -> Bool {
  all_sent_in(before, after, (id, _, trip) => {
    if now < trip.plan.entry().end { return true }
    through_at = now + trips.crossing_minutes(trip.plan.crew)
    schedule.trips_near(after, now, through_at).all(((other_id, other)) => {
      other_id == id or other.trip.ways_out_during(now, through_at).is_empty()
    })
  })
}
