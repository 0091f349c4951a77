// What keeps the marks, and so the roll call, true.
import server/saved_state { Tx }
import ../../share/site_time { Minute, minutes_per_day }
import ../state { State }
import ./trip_changes { all_edited }

pub fn enforce(before: State, after: State, edit tx: Tx, now: Minute) {
  var kept = tx.keeps_rule(
    "a crew is only marked when it may be, and with the true time",
    marks_are_on_time(before, after, now),
  )
  proved require kept

  kept = tx.keeps_rule(
    "a trip is out when its last caver is",
    trips_inside_have_someone_inside(before, after),
  )
  proved require kept

  kept = tx.keeps_rule(
    "a caver who may be inside stays on the roster",
    keeps_cavers_who_may_be_inside(before, after, now),
  )
  proved require kept
}

// This works out the times for itself. If it called `earliest_marking` or `can_undo_mark_out`, as
// the mutations do, a slip in one of those would get past both.
fn marks_are_on_time(before: State, after: State, now: Minute) -> Bool {
  all_edited(before, after, (_, was, trip) => {
    trip.plan.crew.all(it => is_true_mark(was.out_at(it.id), trip.out_at(it.id), now))
      and match (was.status, trip.status) {
        (:booked, :inside(since)) => since == now
          and trip.plan.entry_at - 15 <= now < trip.plan.exit_at
          and trip.plan.exit().end - now <= after.longest_stay
        (:inside(since), :out(_, _)) => trip.status == :out(since, now)
        (:out(since, _), :inside(still_since)) => still_since == since
        (:inside(_) | :out(_, _), status) => status == was.status
        else => true
      }
  })
}

// A caver's mark out has the minute that it was made, and can only be undone for a day.
fn is_true_mark(was: Minute?, mark: Minute?, now: Minute) -> Bool {
  match (was, mark) {
    (none, some(minute)) => minute == now
    (some(minute), none) => now - minutes_per_day <= minute
    else => mark == was
  }
}

// Otherwise a crew could be overdue with nobody in it.
fn trips_inside_have_someone_inside(before: State, after: State) -> Bool {
  after.reservations.all_changes(before.reservations, (_, _, new_row) => {
    saved = new_row else return true
    saved.trip.status is not :inside(_)
      or saved.trip.plan.crew.any(it => saved.trip.has_inside(it.id))
  })
}

// Someone who is added again gets a new id, so the roll call could otherwise count them twice.
fn keeps_cavers_who_may_be_inside(before: State, after: State, now: Minute) -> Bool {
  after.cavers.all_changes(before.cavers, (caver_id, _, new_row) => {
    new_row is not none or after.reservations.all().values().all(saved => {
      not (saved.trip.has_inside(caver_id) or saved.trip.can_undo_mark_out(caver_id, now))
    })
  })
}
