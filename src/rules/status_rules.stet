// The course that a trip takes, and what can no longer change once its crew has gone in.
import server/saved_state { Tx }
import ../../share/trips { Status }
import ../state { State }

pub fn enforce(before: State, after: State, edit tx: Tx) {
  var kept = tx.keeps_rule(
    "a crew that's inside keeps its exit until it's out",
    crews_inside_keep_their_exits(before, after),
  )
  proved require kept

  kept = tx.keeps_rule(
    "a trip that has come out keeps its cavers and its times",
    trips_out_keep_their_plans(before, after),
  )
  proved require kept

  kept = tx.keeps_rule("no trip is deleted", deletes_no_trip(before, after))
  proved require kept

  kept = tx.keeps_rule(
    "a trip is booked, and then is cancelled, is accounted for, or goes in and out",
    statuses_go_in_order(before, after),
  )
  proved require kept
}

fn crews_inside_keep_their_exits(before: State, after: State) -> Bool {
  plans_are_fixed(before, after, status => status is :inside(_))
}

// Otherwise, marking a crew out and undoing that would be a way to move its exit.
fn trips_out_keep_their_plans(before: State, after: State) -> Bool {
  plans_are_fixed(before, after, status => status is :out(_, _))
}

// Whether each trip that had such a status is still there, with the same plan, and is inside or
// out.
fn plans_are_fixed(before: State, after: State, applies_to: fn(Status) -> Bool) -> Bool {
  after.reservations.all_changes(before.reservations, (_, old_row, new_row) => {
    was = old_row else return true
    if not applies_to(was.trip.status) { return true }
    kept = new_row else return false
    kept.trip.plan == was.trip.plan and kept.trip.status is :inside(_) | :out(_, _)
  })
}

fn deletes_no_trip(before: State, after: State) -> Bool {
  after.reservations.all_changes(before.reservations, (_, _, new_row) => new_row is not none)
}

fn statuses_go_in_order(before: State, after: State) -> Bool {
  after.reservations.all_changes(before.reservations, (_, old_row, new_row) => {
    saved = new_row else return true
    was = old_row else return saved.trip.status is :booked
    may_become(was.trip.status, saved.trip.status)
  })
}

table may_become(was: Status, next: Status) -> Bool {
  :booked                   | :booked or :inside(_) or :cancelled => true
  :booked or :accounted_for | :accounted_for                      => true
  :inside(_) or :out(_, _)  | :inside(_) or :out(_, _)            => true
  :cancelled                | :cancelled                          => true
  _                         | _                                   => false
}
