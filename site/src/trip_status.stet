// Where a trip has got to, in a word or two.
import ../../share/site_time { Minute, clock, length_text }
import ../../share/trips { Trip }
import ./dig_clock

pub view StatusBadge(trip: Trip) {
  live status = describe(trip, dig_clock.now)

  <span class="badge {@status.1}">{@status.0}</span>
}

// Gives the words, and the class for their color.
fn describe(trip: Trip, now: Minute) -> (Text, Literal) {
  match trip.status {
    :booked if now < trip.plan.entry_at => ("Booked", "")
    :booked if now < trip.plan.entry().end => ("Due in now", "primary")
    :booked if trip.can_still_go(now) => ("Not marked in", "warning")
    :booked if trip.is_unaccounted_for(now) => ("Unaccounted for", "warning")
    :booked => ("Never marked in", "warning")
    :inside(_) if now == trip.plan.exit().end => ("Overdue", "danger")
    :inside(_) if trip.is_overdue(now) =>
      ("Overdue by {length_text(now - trip.plan.exit().end)}", "danger")
    :inside(_) => ("Inside", "inside")
    :out(_, until) => ("Out at {clock(until)}", "success")
    :cancelled => ("Cancelled", "")
    :accounted_for => ("Accounted for", "success")
  }
}
